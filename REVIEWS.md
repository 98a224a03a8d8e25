# Reviews

Bugs 1, 5, 7 and 8 below have since been fixed, and so has the label that was after its file's time. Of bug 2, `119-1975_IMG` and `IMG_1975-2-2.jpg` remain. Bug 3 remains where a dash joins the ends. Bugs 4, 6, 9, 10 and 11 still stand.

## 8 January 2027, at 383cf54

I read the code, and ran the built program on:
- about 200 handwritten names, odd lists, links, pipes, time zones and a full disk
- the report's questions, answered and piped back in as the list
- the labels ticket's cases 1 to 5, and names with a tab, a line feed or bytes that aren't UTF-8
- 120,000 random names, with random file times and sound or damaged EXIF
- folders of up to 200,000 pictures

Nothing crashed or hung. The random folders' labels had every picture once, in the report's order. The heaviest survey was 50,000 pictures under two yearly occasions and a 70-year folder, at 7 seconds and 690 MB. I didn't try a real camera's files, or a picture that can't be opened.

### Bugs, worst first

Every file here was saved on a copying day, 12 March 2015. Each wrong answer came with no `!`, no "(probably)" and exit code 0.

1. **The short end of a day-first stretch is read month first.**
   - Input: the list has `canoe.jpg = 14/5/1998 to 6/8` and `Lake trip = 14/5/1998 to 6/8`. The name `fair 14.05.1998 to 06.08.jpg` does the same.
   - Right: a range that reaches 6 August 1998, or a refused line. Her date always wins, and a date that could be day first or month first keeps both readings (SPEC.md). Here the start can only be day first.
   - Got: "14 May 1998 to 8 June 1998" for all three, and `Lake trip/tent.jpg` is labeled "about 26 May 1998". `fair 14.05.1998 to 21.08.jpg` is just "14 May 1998".

2. **A camera's count is taken for a year, and beats the camera's own date.**
   - Input: a folder of `DSCI1950.JPG` to `DSCI1953.JPG`, each with an exposure time and 14 June 2008 inside.
   - Right: 14 June 2008, as `IMG_1950.JPG` gets, or at least a conflict. Every clue is true, so the range has to hold the real day (NOTES.md, rule 6).
   - Got: "1950", "1951", "1952" and "1953", each as a photograph of an old print. Canon's `CRW_1950` and `119-1975_IMG` go the same way, and the edited copy `IMG_1975-2-2.jpg` is "2 February 1975".

3. **In a stretch whose start leaves out the year, the start's month is taken for its day.**
   - Input: `fair 02.08.-21.08.1998.jpg` and `fair 28.06-15.07.1998.jpg`.
   - Right: ranges that hold 2 to 21 August 1998, and 28 June to 15 July 1998. NOTES.md says that either end may leave out what they share.
   - Got: "8 August 1998 to 21 August 1998" and "6 July 1998 to 15 July 1998".

4. **A second date is dropped without a word.**
   - Input: `trip 2004-06-14_2004-06-20/a.jpg`, the time and day `10-11-12_2004-06-14.jpg`, and the line `cake.jpg = 13.06.05 & 20.07.05`.
   - Right: a range that holds the second date, a conflict, or a refused line (NOTES.md, rules 1, 3 and 6).
   - Got: "14 June 2004" for the trip, "12 November 2010 or 11 October 2012 or 10 November 2012" for the picture from 2004, and "13 June 2005 or 5 June 2013" for the cake.

5. **The day of a scan becomes the picture's day if a word stands between.**
   - Input: `Scanned Image 2009-06-14.jpg` and `Scanned by Tom 14 June 2009/Gran.jpg`.
   - Right: "2015 or earlier". NOTES.md says that a date isn't used after "scanned" or the like.
   - Got: "14 June 2009" for both.

6. **One person's wedding dates another's, where their names differ only in vowel signs.**
   - Input: the list has `राम की शादी = 12 June 1976` (Ram's wedding), and the picture is `रीमा की शादी.jpg` (Rima's wedding).
   - Right: "2015 or earlier", since the name doesn't mention the occasion (NOTES.md, rule 8).
   - Got: "12 June 1976".

### For the owner to decide

These may be deliberate, but each could put a wrong date in the scrapbook. I saw them all.

Labels:
- **`--labels` never says what was left out.** The mistyped lines `scan14.jgp = 1975` and `Ruths weding = 1976` date nothing, and there's no message. Nor is there one for a picture that's a link, or a `dates.txt` that's a broken link. Only the report's LEFT OUT names these. The ticket asks for the same messages as before, but rule 10 says that she's told.
- **An "about" day may fit neither reading.** `trip 01-06-2005 to 03-06-2005.jpg` is 1 to 3 June, or 6 January to 6 March. Its label is "about 21 March 2005".
- An "about" day may be months after the file was saved. `IMG_0002.jpg`, numbered after a picture of 1 March 2015 and copied on the 12th, is "about 31 July 2015". That's NOTES.md's second open question.

Names, none of which gets a warning unless one is shown here:
- **Two digits of year never reach back over a century.** `Gran 14-06-25.jpg` is "25 June 2014", since the file time rules out 2025, and 1925 isn't considered.
- Some stretches are read in part. `30 June, 1 July 1998` is 1 July, `Sat 13 to Sun 21 June 1998` and `14 -21 June 1998` are 21 June, and `1974 or 76` and `1974-5` are 1974.
- Other words are passed over, so `roughly 1975` is "1975", and `not before 1980` is "1980 or earlier".
- `14 June 98.jpg` gives no clue. Saved alone on 6 May 2009, it's "6 May 2009 (probably)".
- `Ruth at the wedding of Bob.jpg` gets the day of Ruth's wedding.
- `Scans 2009/Gran.jpg` and `Scans/2009/Gran.jpg` are "2009", and files that an import named for its own day get that day.

Cameras, as README.md warns:
- A photographed print with no other clue gets the day it was photographed, a new `Our 1965 Mustang.jpg` is "1965", and a reset clock's "2 January 2000" is believed.

The list:
- `#1.jpg = 1975` is taken for a comment, even when there's such a picture.
- A `dates.txt` that links to a file in the folder is used, though the report says that it "wasn't followed". One that links out of the folder stops the survey, with advice about package.stet that she can't act on.

## 8 January 2027, a second look, at 58c7ade

The code is unchanged, so the six bugs above still stand. I read it, and ran the built program on:
- names with a time of day in them, backups' folders, and occasions that overlap
- raw and JPEG pairs under a wrong clock, two cameras in one folder, and file times from 1601 to far in the future
- 3,000 random numbered runs with true clues. All 21,188 ranges held the real day, with no conflict. Another 3,000 had a fifth of their clues shifted at random, to look for a crash.
- a picture that can't be opened, a JPEG cut at every length, and 500 surveys while pictures were being cut short or replaced by pipes and links
- folders 1,500 deep, lists that aren't UTF-8, and 50,000 pictures with 5,000 occasions or 50,000 dates, each in under 2 seconds

Nothing crashed or hung. I had no real camera's files either.

### Bugs, worst first

Unless it says otherwise, each file was saved on a copying day, 12 March 2015, and the exit code was 0.

7. **A time from 18:26 to 20:27 is taken for a year.**
   - Input: `Backup 2015-03-12 1945/IMG_0001.jpg`, `061409_1945.jpg` and `IMG00012-20090614-1945.jpg`, each with an exposure time and 14 June 2009 inside. Also `Scan 2009-06-14 1945.jpg`, with nothing inside.
   - Right: 14 June 2009 with no conflict, and "2015 or earlier" for the scan. Every clue is true (NOTES.md, rule 6). With 1745 for 1945, the first two and the scan come out right.
   - Got: "1945" for the first two and the scan, with no `!` or "(probably)". The camera's date is dropped as a photograph of an old print, so one such folder misdates a whole backup. The third is marked `!`, since "Its name says 1945".

8. **A backup's date becomes its pictures' date if it's spelled "Back up".**
   - Input: `Back up 2015/Gran.jpg`, `BackUp 2015/Gran.jpg` and `Back-up March 2015/Gran.jpg`.
   - Right: "2015 or earlier", as `Backup 2015/Gran.jpg` gets. A date isn't used beside "backup" (NOTES.md, under Names, and rules 5 and 6).
   - Got: "2015", "2015" and the label "about 16 March 2015", with no `!`. With 14 June 2009 inside, a picture in `Back up 2015` is "2015 (probably)", and its camera is set aside. `Backup of old PC 2015` and `2015 PC backup` also give "2015", much as in bug 5.

9. **A clock that she called wrong still dates her pictures, through their raw twins.**
   - Input: the list has `camera: EOS R6 = wrong`. `IMG_0001.JPG` to `IMG_0003.JPG` have that camera and 3, 3 and 4 January 2000 inside. Each has a `.CR3` of the same number (empty files here, since that kind isn't read). Each pair was saved on its clock's day, an hour or more from the other pairs.
   - Right: none of the JPEGs is placed in January 2000. README.md says that where a clock is wrong or moved, a file time on the very day that it showed isn't used.
   - Got: `IMG_0001.JPG` is "3 January 2000 (probably)", the very day that its own reasons say "isn't used". The other five are placed by that clock too. With `= 3 January 2000 was 14 June 2021`, `IMG_0001.JPG` is "14 June 2021" and `IMG_0001.CR3` stays "3 January 2000 (probably)", with no `!` on either.

10. **An occasion with a name like McKay is missed in any other letter case.**
    - Input: the list has `McKay wedding = 12 June 1976`, and the pictures are in `mckay wedding`, `Mckay wedding` and `MCKAY WEDDING`.
    - Right: 12 June 1976, since each folder has the occasion's words in order. `RUTH WEDDING` does match `Ruth wedding`.
    - Got: "2015 or earlier". If the list also has her own `Wedding = 3 May 1952`, then `mckay wedding/a.jpg` is "3 May 1952", with no `!` or "(probably)".

11. **A picture that can't be opened gets the day that it came to this disk.**
    - Input: `box/Gran.jpg`, made today with no older time, on a disk that keeps births, and in no crowd. Permissions don't stop root, so I made the opening fail with a limit of 5 open files.
    - Right: "2027 or earlier", as it gets when it opens. A file time only becomes the date if the file brought it from another disk (NOTES.md, under File times, and rule 5).
    - Got: "8 January 2027 (probably)", "which may be the day it was taken". It does say that the picture couldn't be opened, and exits with 1.

### For the owner to decide

These may be deliberate, but each could put a wrong date in the scrapbook, or lose a good one. I saw them all.

The list:
- **A stretch or a pair that falls is moved back a year, and isn't refused.** `a.jpg = June 28-3, 1998` is "28 June 1997 to 3 June 1998", which has none of the days that she meant. In a name, that's labeled "about 15 December 1997". `August & July 1998` is August 1997 to July 1998.
- **A `dates.txt` in a subfolder is ignored without a word,** and so is `Dates.txt`. If she dates `Shoebox` and later surveys the folder above it, her dates no longer win.

Occasions:
- **A folder's longer occasion silences the one in the picture's own name.** With both in the list, `Ruth's wedding anniversary/Ruth's wedding.jpg` is the anniversary's "12 June 2001", with no `!`. The report says that no picture was matched to the wedding.
- Since numbers may come between an occasion's words, `Ruth's 2nd wedding.jpg` gets the day of the first, though its camera says 2004. `scan1 = 1968`, written with no extension, also dates `scan14 (1).jpg`.
- Since a last "s" is dropped, `France` dates `Frances.jpg`, and `Luca's baptism` dates `Lucas's baptism.jpg`.

Runs:
- **One copy under another name breaks up a run.** `scan2.jpg` and `scan3.jpg`, between `1968 scan1.jpg` and `1970 scan4.jpg`, are "1968 to 1970 (probably)". Add `Copy of scan2.jpg`, and they're "2015 or earlier".
- Two cameras that both count `IMG_` in one folder are one run. Six such pictures with true dates were all marked `!`, though their models differ.
- Under one heading, pictures with no camera's time go by name and not by number, so `Beach IMG_0002.jpg` comes before `Zoo IMG_0001.jpg`.

File times:
- Only pictures count toward a crowd. Four that were copied in the same second as 40 videos are "12 March 2015 (probably)".
- A file time of midnight on 1 January 2000 is believed, though a camera's 1 January isn't. A crowd of those is "2000 or earlier", and one with a true 2009 inside is marked `!`.

Names, none of which gets a warning:
- `beach_1920_1080.jpg` and `beach-1920w.jpg` are "1920", and a memory card's folder named `1975-A301` makes its pictures "1975". Each beats a camera's 2009.
- `Cape May 1975` is May, and `Del Mar 1975` is March.
- `until 1980` and `1980-present` are "1980". `14 till 21 June 1998`, and `14—21 June 1998` with a long dash, are 21 June.
