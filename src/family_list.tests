import ./samples { on, year }

const paths: List<Text> = [
  "#1.jpg", "a=b.jpg", "box/cat.jpg", "box/dog.jpg", "tin/dog.jpg", "x\ny.jpg",
]

fn parsed(text: Str) -> FamilyList { parse(text, paths, samples.today) }

test "a picture is named by its path, or by a name of its own" {
  list =
    parsed("\u{feff}# Mine\r\n\r\n cat.jpg=1998 \r\ntin/dog.jpg = 3/4/2005\r\nbox/dog.jpg =\r\n")
  expect list.told == Map.of_pairs([
    ("box/cat.jpg", Told { line: 3, readings: [year(1998)] }),
    ("tin/dog.jpg", Told { line: 4, readings: [on("2005-03-04"), on("2005-04-03")] }),
  ])
}

test "awkward names" {
  expect parsed("./#1.jpg = 1998\na=b.jpg = 1998\nx\\x0ay.jpg = 1998").told.keys()
    == ["#1.jpg", "a=b.jpg", "x\ny.jpg"]
}

test "every mistake is reported" {
  text = "cat.jpg = 1998\ncat.jpg 1998\ncat.jpg = 2998\ncow.jpg = 1998\ndog.jpg = 1998\n"
    + "box/cat.jpg = 1999\nbox/cat.jpg = 1998"
  problems = {
    _ = parsed(text)
    List<(Int, Problem)>()
  } catch e {
    e.all.map(mistake => (mistake.line, mistake.problem))
  }

  expect problems == [
    (2, :no_equals),
    (3, :not_a_date("2998")),
    (4, :no_such_picture("cow.jpg")),
    (5, :several_pictures("dog.jpg", "box/dog.jpg")),
    (6, :told_twice(1)),
  ]
}

test "an occasion needs a name and a date" {
  expect parsed(
    each("the = 1998", "Fair = soon", "Fair = about", "Fair = 30 February")
  ) fails Mistakes { .. }
  expect parsed("Leap day = 29 February").occasions[0].readings.last() == on("2024-02-29")
}

test "a sign that changes a date's meaning isn't passed over" {
  expect parsed(each("cat.jpg = <1980", "Lake trip = July '08")) fails Mistakes { .. }
}

test "a picture's line that's mistyped isn't taken for an occasion, or skipped" {
  line = each("cat.jpg = = 1975", `"cat.jpg" = 1975`, "cat.jpg 1975 =")
  expect parsed(line) fails Mistakes { .. }
}

const signs = `!"#$%&'()*+,-./:;<=>?@[\]^_{|}~±≈…`

fn accepted(text: Str) -> FamilyList? {
  parsed(text) catch _ { return none }
}

test "a date is accepted with the punctuation of a sentence around it, and with no other sign" {
  (name, date) =
    each(("cat.jpg", "1980"), ("cat.jpg", "3/4/05"), ("Fair", "May 1980"), ("Fair", "3 May"))
  for sign in signs.replace("=", "").chars {
    for written in ["{sign}{date}", "{sign} {date}", "{date}{sign}", "{date} {sign}"] {
      expect (accepted("{name} = {written}") is not none) == `!"'(),.;?`.contains("{sign}")
    }
  }

  expect accepted("{name} = {each("...{date}", "{date}..")}") is none
}

test "with any stray sign, a picture's line either dates it or stops the survey" {
  for sign in signs.chars {
    for line in [
      "cat.jpg{sign} = 1975",
      "cat.jpg {sign}= 1975",
      "cat.jpg = {sign} 1975",
      "cat.jpg = 1975 {sign}",
      "cat.jpg {sign} 1975 =",
    ] {
      if accepted(line) is some(list) {
        expect list.told.get("box/cat.jpg")?.readings == [year(1975)]
      }
    }
  }
}

test "any picture can be named by its spelling" (stem: Text) {
  path = "{stem.replace("/", "")}.jpg"
  expect parse("# Mine\n  {spelling(path)} = 1998", [path], samples.today).told.has(path)
}

table Ending      | text: Str {
  line_feed       | "\n"
  carriage_return | "\r"
  pair            | "\r\n"
}

type Kind = comment | blank | unanswered | picture | occasion | mistake

test "each line is kept or reported by its number, whatever ends it" (
  lines: List<(Kind, Ending)>,
  is_last_ended: Bool,
) {
  for kinds in [lines, lines.filter(((kind, _)) => kind is not :mistake)] {
    var text = "", pictures = List<(Text, Int)>(), fairs = List<Text>(), wrong = List<Int>()
    for at, (kind, ending) in kinds {
      text.add(match kind {
        :comment => "# mine"
        // not a pair
        :blank => if text.ends_with("\r") and ending is :line_feed { " " } else { "" }
        :unanswered => "Fair ="
        :picture => "{at}.jpg = 1975"
        :occasion => "Fair {at} = 1975"
        :mistake => "Fair = soon"
      })

      if at < kinds.size - 1 or is_last_ended { text.add(ending.text) }
      if kind is :picture { pictures.push(("{at}.jpg", at + 1)) }
      if kind is :occasion { fairs.push("Fair {at}") }
      if kind is :mistake { wrong.push(at + 1) }
    }

    list = parse(text, pictures.map(picture => picture.0), samples.today) catch e {
      expect e.all.map(mistake => mistake.line) == wrong
      continue
    }

    expect wrong.is_empty() and list.occasions.map(occasion => occasion.name) == fairs
    expect list.told.map((path, told) => (path, told.line)) == pictures
  }
}

fn with_camera(text: Str) -> FamilyList {
  camera = Camera { name: "PowerShot A70", picture_count: 1, days: on("2000-01-03") }
  parse(text, ["camera: old.jpg"], samples.today, [camera])
}

fn camera_mistakes(text: Str) -> List<(Int, Problem)> {
  _ = with_camera(text) catch e { return e.all.map(mistake => (mistake.line, mistake.problem)) }
  []
}

test "a camera's line has to name a camera, once, and say what was wrong" {
  text = "camera: Brownie = wrong\ncamera: = wrong\ncamera: PowerShot A70 = 2004\n"
    + "camera: PowerShot A70 = wrong\nCamera:POWERSHOT A70=Wrong"
  expect camera_mistakes(text) == [
    (1, :no_such_camera("Brownie")),
    (2, :no_such_camera("")),
    (3, :not_a_clock("2004")),
    (5, :camera_twice(4)),
  ]
}

test "a camera's line with no value is skipped" {
  expect with_camera("camera: Brownie =\ncamera: PowerShot A70 =") == FamilyList {}
}

test "an occasion or a picture may still begin with camera" {
  list = with_camera("camera club outing = 3 May 1998\ncamera = 1999\ncamera: old.jpg = 1974")
  expect list.occasions.map(occasion => occasion.name) == ["camera club outing", "camera"]
  expect list.told.keys() == ["camera: old.jpg"] and list.clocks.is_empty()
}

test "a clock is moved by the days between the two sides of was" {
  (value, on_clock, real) = each(
    ("3 January 2000 was 14 June 2004", "2000-01-03", "2004-06-14"),
    ("31 December 2099 WAS 2004-06-14.", "2099-12-31", "2004-06-14"),
    ("14/6/98 was 14/6/04", "1998-06-14", "2004-06-14"),
    ("01-01-1980 was 8 January 2027", "1980-01-01", "2027-01-08"),
  )
  expect with_camera("camera: PowerShot A70 = {value}").clocks.values()
    == [Correction { line: 1, fault: :behind_by(samples.day(real) - samples.day(on_clock)) }]
}

test "each side of was has to be one day with one reading" {
  side = each(
    "",
    "2000",
    "June 2000",
    "03-04-2000",
    "about 3 May 2000",
    "~3 May 2000",
    "<3 May 2000",
    "3-4 May 2000",
    "3 May",
    "30 February 2000",
    "1 January 2100",
    "wrong",
    "3 May 2000 was 4 May 2000",
  )
  value = each("{side} was 14 June 2004", "14 June 2004 was {side}")
  expect camera_mistakes("camera: PowerShot A70 = {value}") == [(1, :not_a_clock(value.trim()))]
}

test "the real day can't be after tomorrow" {
  value = "3 January 2000 was {each("9 January 2027", "14 June 2030")}"
  expect camera_mistakes("camera: PowerShot A70 = {value}") == [(1, :not_a_clock(value))]
}
