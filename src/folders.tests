import ./sample_surveys { date_alone, dates_of, family }

test "folders date their pictures, and the nearest name counts most" {
  expect date_alone("1970s/Summer 1974/a.jpg") == "1974"
  expect date_alone("March 2005/03-04-2005.jpg") == "4 March 2005"
  expect date_alone("2005/03-04-2005.jpg") == "4 March 2005 or 3 April 2005"
  expect date_alone("2003/beach 1998.jpg") == "1998?!"
  expect date_alone("2003/1998/beach.jpg") == "1998?!"
  expect date_alone("Backup 2015/1998/beach.jpg") == "1998"
}

test "a date may be spread over folders" {
  expect date_alone(each("1998/06/a.jpg", "1998/June/a.jpg", "1998/06/77/a.jpg")) == "June 1998"
  expect date_alone("1998/06/14/a.jpg") == "14 June 1998"
  expect date_alone(each("1998/99/a.jpg", "1998/6/a.jpg", "1998/03-04/a.jpg")) == "1998"
}

test "the top folder's name is a clue" {
  expect dates_of(["06/a.jpg"], top_name: "1998") == ["June 1998"]
}

test "a folder's pictures get the same dates, whether it or its parent is surveyed" {
  top = each("Scans", "Old slides", "Backup 2009", "2005", "03-04-2005", "Christmas", "Lake trip")
  (below, name) = (each("", "06/", "1970s/", "scanned/"), each("", "2009", "03-04-2005", "wedding"))
  saved = each("2005-04-03", "2009-12-25")
  paths = ["{below}IMG_1 {name}.jpg@{saved}", "{below}IMG_2.jpg@2010-01-01", "a {name}.jpg@{saved}"]
  expect dates_of(paths, family, top) == dates_of(paths.map(path => "{top}/{path}"), family)
}
