import ./sample_surveys { dates_of, entries_with_crowd, marked_date, plain, reason_texts }

test "one picture settles its folder's date, unless another disagrees" {
  paths: List<Text> = [
    "03-04-2005/a.jpg", "03-04-2005/b.jpg", "03-04-2005/more/c.jpg", "x/03-04-2005/d.jpg",
  ]
  both = "4 March 2005 or 3 April 2005"
  expect dates_of(paths, "a.jpg = 3 April 2005")
    == ["3 April 2005", "3 April 2005?", "3 April 2005?", both]
  expect dates_of(paths, "a.jpg = 3 April 2005\nb.jpg = March 2005")[2] == both
  expect dates_of(paths, "a.jpg = 1974")[1] == both
}

test "a reason names the picture that settled it" {
  pictures = [plain("03-04-2005/a.jpg"), plain("03-04-2005/b.jpg")]
  entry = entries_with_crowd(pictures, "03-04-2005/a.jpg = 3 April 2005")[1]
  expect marked_date(entry) == "3 April 2005?"
  expect reason_texts(entry).has("a.jpg shows that the folder's date means 3 April 2005.")
}

test "pictures that read their folder's date in opposite ways are shown as a conflict" {
  expect dates_of(["03-04-2005/a March 2005.jpg", "03-04-2005/b April 2005.jpg"])
    == ["4 March 2005!", "3 April 2005!"]
}

type Evidence = name | folder | her_date | name_under_her_year | neighbor | yearly_occasion

// Returns pictures, and lines for her list, that put the first picture in this month of 2005.
fn Evidence.of_month(self, folder: Str, who: Str, month: Str) -> (List<Text>, Text) {
  (plain, named) = ("{folder}/{who}.jpg", "{folder}/{who} {month} 2005.jpg")
  match self {
    :name => ([named], "")
    :folder => (["{folder}/{month} 2005/{who}.jpg"], "")
    :her_date => ([plain], "{plain} = {month} 2005\n")
    :name_under_her_year => ([named], "{named} = 2005\n")
    :neighbor => (["{folder}/{who} 01.jpg", "{folder}/{who} 02 in {month} 2005.jpg"], "")
    :yearly_occasion => ([plain], "{who} = {month}\n")
  }
}

test "a date that pictures share is in conflict exactly when they need different readings of it" {
  (tom_folder, ann_folder, line, is_one_day) = each(
    ("03-04-2005", "03-04-2005", "", true),
    ("03-04-05/x", "03-04-05/y", "", true),
    ("x/Fair", "y/Fair", "Fair = 3/4/2005", true),
    ("x/03-04-2005", "y/03-04-2005", "", false),
    ("Fair", "Fair", "Fair = 4 March 2005\nFair = 3 April 2005", false),
  )

  (tom_month, ann_month) = (each("March", "April"), each("March", "April"))
  (toms, tom_lines) = each(Evidence.all).of_month(tom_folder, "Tom", tom_month)
  (anns, ann_lines) = each(Evidence.all).of_month(ann_folder, "Ann", ann_month)
  paths = toms + anns
  marked = dates_of(paths, tom_lines + ann_lines + line).count(date => date.ends_with("!"))
  expect marked == if is_one_day and tom_month != ann_month { 2 } else { 0 }
}
