#!/usr/bin/env python3
"""Surveys large and hostile pictures on a real disk. The gaps in them take no room."""
import os
import subprocess
from struct import pack

COPIED = 1_426_161_600  # 12 March 2015
FAR = 20_000_000
HUGE = 100_000_000_000


def save(path, head, at=0, tail=b"", size=None):
    os.makedirs(os.path.dirname(path), exist_ok=True)
    with open(path, "wb") as file:
        file.write(head)
        file.seek(at)
        file.write(tail)
        if size:
            file.truncate(size)
    os.utime(path, (COPIED, COPIED))


def survey(folder, zone="UTC"):
    return subprocess.run(
        [os.environ["PROGRAM"], folder, "--crowd", "2"],
        env={"TZ": zone}, capture_output=True, text=True, check=True, timeout=30,
    ).stdout


def directories(at, model=b"PowerShot A70\0"):
    """Returns the part of a TIFF that follows its header, laid out to begin at this offset."""
    def directory(*fields):
        return pack(">H", 2) + b"".join(pack(">HHII", *field) for field in fields) + bytes(4)

    return (
        directory((0x0110, 2, len(model), at + 88), (0x8769, 4, 1, at + 30))
        + directory((0x829A, 5, 1, at + 60), (0x9003, 2, 20, at + 68))
        + pack(">II", 1, 60) + b"2004:06:14 23:30:00\0" + model
    )


def tiff_header(at):
    return b"MM\0*" + pack(">I", at)


def box(name, body):
    return pack(">I", len(body) + 8) + name + body


def heic_start(iloc):
    """Both "meta" and "iloc" run to the end of the file."""
    iinf = box(b"iinf", pack(">IH", 0, 1) + box(b"infe", pack(">B3xHH", 2, 1, 0) + b"Exif\0"))
    return box(b"ftyp", b"heic") + b"\0\0\0\0meta\0\0\0\0" + iinf + b"\0\0\0\0iloc" + iloc


def state(path):
    with open(path, "rb") as file:
        return file.read(), os.stat(path).st_mtime_ns, os.stat(path).st_ctime_ns


tiff = tiff_header(8) + directories(8)
jpeg = b"\xff\xd8\xff\xe1" + pack(">H", len(tiff) + 8) + b"Exif\0\0" + tiff
heic = heic_start(pack(">IBBHHHHII", 0, 0x44, 0, 1, 1, 0, 1, FAR, len(tiff) + 4))

# Reading these whole, or up to their EXIF, would take far too long.
save("large/a.jpg", jpeg)
save("large/a.png", jpeg, size=HUGE)
for number in range(3000):
    save(f"large/b IMG_{number}.tif", tiff_header(FAR), FAR, directories(FAR))
    save(f"large/c IMG_{number}.heic", heic, FAR, bytes(4) + tiff)

before = state("large/a.jpg")
for zone in ["UTC", "JST-9"]:
    report = survey("large", zone)
    assert "  PowerShot A70: 6,002 pictures, 14 June 2004\n" in report
    assert "\n14 June 2004\n  a.jpg\n  a.png\n" in report
assert state("large/a.jpg") == before

save("hostile/padding.jpg", b"\xff\xd8" + b"\xff" * FAR)
save("hostile/segments.jpg", b"\xff\xd8" + b"\xff\xe1\0\2" * (FAR // 4))
save("hostile/boxes.heic", box(b"ftyp", b"heic") + box(b"free", b"") * (FAR // 8))
save("hostile/items.heic", heic_start(pack(">B3xBBI", 2, 0, 0, 2**32 - 1)), size=HUGE)
save("hostile/circle.tif", tiff_header(8) + pack(">HHHIII", 1, 0x8769, 4, 1, 8, 8))
save("hostile/fields.tif", tiff_header(8) + pack(">HHHII", 65535, 0x9003, 2, 2**32 - 1, 0), size=HUGE)
assert survey("hostile").startswith("6 pictures: 0 on the timeline, 6 not yet placed, 0 with")

save("odd/a.tif", tiff_header(8) + directories(8, b"caf\xe9\x1b[2J\\ \0"))
with open("odd/dates.txt", "w") as file:
    file.write(r"camera: CAF\xE9\x1b[2J\x5c = wrong")
report = survey("odd")
assert r"  caf\xe9\x1b[2J\x5c: 1 picture" in report and "line 1 of your list" in report
