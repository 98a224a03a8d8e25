# When Was This Picture

This program helps you put family pictures in order when their files have the wrong dates, as they often do after a move to a new computer. It surveys a folder on Linux, and gives each picture an honest range of dates. It weighs the names of files and folders, the dates that cameras put inside pictures, numbered neighbors, your own list of dates and occasions, and file times.

You get a timeline with plain reasons, and the few pictures that are most worth dating by hand. When you've answered what you can, you get a label to write under each picture. The program never changes a file, though Linux may note when each picture was last read.

This page first leads you through a survey. Then it gives [the fine rules](#the-fine-rules), [the known limits](#known-limits), and [what's proved and what's only tested](#whats-proved-and-whats-tested).

## From a folder to its labels

Build the program in the project's top folder:

    stet build && cp tmp/main tmp/when-was

### 1. Survey the folder

These commands make six empty pictures that were all copied on 12 March 2015, and survey them. For your own pictures, just run the last command, with their folder in place of the dot.

```sh
mkdir -p "tmp/Pictures/Ruth's wedding" && cd tmp/Pictures
touch -d '2015-03-12 10:00' "Ruth's wedding/cake.jpg" 'picnic 03-04-2005.jpg' \
  'scan1 1968.jpg' scan2.jpg scan3.jpg scan4.jpg
../when-was .
```

```text
6 pictures: 5 on the timeline, 1 not yet placed, 0 with conflicting clues.

== COPYING DAYS ==

Crowds of files were saved within minutes on these days, so their times are discounted.
  12 March 2015 (6 files)

== TIMELINE ==

1968
  scan1 1968.jpg
      - Its name says 1968.
      - The file was saved on 12 March 2015, a copying day, which only shows that it existed by then.

1968 to 2015 (probably)
  scan2.jpg
  scan3.jpg
  scan4.jpg
      - It's numbered after scan1 1968.jpg, which suggests 1968 or later.
      - The file was saved on 12 March 2015, a copying day, which only shows that it existed by then.

4 March 2005 or 3 April 2005
  picnic 03-04-2005.jpg
      - Its name has "03-04-2005", which is 4 March 2005 or 3 April 2005.
      - The file was saved on 12 March 2015, a copying day, which only shows that it existed by then.

== NOT YET PLACED ==

2015 or earlier
  Ruth's wedding/cake.jpg
      - The file was saved on 12 March 2015, a copying day, which only shows that it existed by then.

== WORTH ASKING ABOUT ==

  # Copy these lines to your list (dates.txt), and write what you remember after each =.

  # This could help place 3 other pictures. So far: 1968 to 2015 (probably).
  scan2.jpg =
```

Each heading is a range of dates, with its pictures below it and then their reasons. A range that rests on a weak clue, such as a numbered neighbor, says "(probably)". The picnic could be in March or April, so it keeps both readings. The cake isn't placed yet, since the day of a copy only shows how late a picture can be.

If a picture's clues disagree, one of its reasons is marked `!`, and the picture is named again under CONFLICTING CLUES.

### 2. Answer its questions

The report ends with the pictures whose dates would help the most, at most five of them. Your answers go in your list, which is a file named `dates.txt` in the folder that you survey. Each line has a name, an equals sign and a date, which can be as rough as `1970s` or `about 1975`.

Suppose that you remember the month of `scan2.jpg`, and the day of Ruth's wedding. A name with no picture's extension is an occasion, and dates each picture or folder whose name mentions it. Write both lines, and survey again:

```sh
cat > dates.txt <<'END'
scan2.jpg = August 1968
Ruth's wedding = 12 June 1976
END
../when-was .
```

```text
6 pictures: 6 on the timeline, 0 not yet placed, 0 with conflicting clues.

== COPYING DAYS ==

Crowds of files were saved within minutes on these days, so their times are discounted.
  12 March 2015 (6 files)

== TIMELINE ==

January 1968 to August 1968 (probably)
  scan1 1968.jpg
      - Its name says 1968.
      - The file was saved on 12 March 2015, a copying day, which only shows that it existed by then.
      - It's numbered before scan2.jpg, which suggests August 1968 or earlier.

August 1968
  scan2.jpg
      - You gave it the date August 1968, on line 1 of your list.
      - The file was saved on 12 March 2015, a copying day, which only shows that it existed by then.

August 1968 to 2015 (probably)
  scan3.jpg
  scan4.jpg
      - It's numbered after scan2.jpg, which suggests August 1968 or later.
      - The file was saved on 12 March 2015, a copying day, which only shows that it existed by then.

12 June 1976
  Ruth's wedding/cake.jpg
      - The folder "Ruth's wedding" mentions Ruth's wedding, which your list puts at 12 June 1976.
      - The file was saved on 12 March 2015, a copying day, which only shows that it existed by then.

4 March 2005 or 3 April 2005
  picnic 03-04-2005.jpg
      - Its name has "03-04-2005", which is 4 March 2005 or 3 April 2005.
      - The file was saved on 12 March 2015, a copying day, which only shows that it existed by then.

== WORTH ASKING ABOUT ==

  # Copy these lines to your list (dates.txt), and write what you remember after each =.

  # This could help place 2 other pictures. So far: August 1968 to 2015 (probably).
  scan3.jpg =
```

Your date always wins, and here it has also narrowed the pictures on each side. Go on in this way for as long as there are questions that you can answer. A line with nothing after its `=` is skipped. A line that can't be read, names a missing picture or gives a picture a second date stops the survey, and you're told which line it is.

### 3. Print the labels

**First read the report's LEFT OUT, if it has one.** Only there are you told of a link that wasn't followed, or of a line of your list that matches nothing, such as a mistyped occasion. Then ask for the labels:

```sh
../when-was --labels .
```

```text
about 1 May 1968	scan1 1968.jpg
August 1968	scan2.jpg
August 1968 to 2015 (probably)	scan3.jpg
August 1968 to 2015 (probably)	scan4.jpg
12 June 1976	Ruth's wedding/cake.jpg
4 March 2005 or 3 April 2005	picnic 03-04-2005.jpg
```

Each picture gets one line, in the report's order. It has the label, a tab and the path, and then a tab and a `!` if the picture's clues conflict. A short range gets a day from its middle, with "about". A picture that you dated keeps your date, and one that's known only by its year is never given a day.

## The fine rules

### The command

    when-was [--list FILE] [--crowd N] [--labels] FOLDER

`--list` names a list to use in place of `dates.txt`. `--crowd` says how many pictures make a copying day, and `--labels` prints the labels in place of the report.

The exit code is 0, or 1 if a picture or part of the folder couldn't be read, 2 for a mistake in the command or the list, and 3 if output was lost. A closed pipe ends it with 141.

### Your list

A line may be about a picture, an occasion or a camera, and one that begins with `#` is a comment.

    # A picture, by its path, or by its name if no other has that name.
    Shoebox/scan014.jpg = about 1975

    # An occasion dates each picture or folder whose name mentions it.
    Ruth's wedding = 12 June 1976
    Lake trip = 14-21 July 1998

    # With no year, it comes around every year.
    Christmas = 25 December

    # A camera whose dates are no use, and one whose dates are all out by the same number of days.
    camera: FinePix A303 = wrong
    camera: PowerShot A70 = 3 January 2000 was 14 June 2004

A date may also be written as `1998`, `June 1998`, `1998-06-14`, `14/6/1998`, `1970s`, `1974 to 1978`, `before 1980` or `after 1980`. Signs, as in `<1980` or `~1975`, are refused.

Here and in names, a day and month that "to" joins to a whole day are read in the same order as that day, so `14/5/1998 to 6/8` ends on 6 August. If the whole day can be read both ways, the stretch covers each way that puts the ends in order, so `3/4/1998 to 6/8` is 4 March to 6 August. NOTES.md says when a way that runs over New Year counts.

Name a camera as the report does under CAMERAS, in any letter case, and only once. Each side of "was" has to be one day with one reading. The first may be as late as 2099, and the second as late as tomorrow.

Lines may end with a line feed, a carriage return or the pair. If the list is a pipe, the survey waits for its writer.

### How clues are weighed

The strongest clue is your date for the picture. After it come your occasions, its name, its folders from the nearest outward, and its camera's day. Then come its file time, yearly occasions and its neighbors, though the neighbors go first of those if nothing else says how early it can be. A weaker clue narrows the range if it fits. If it doesn't, it's set aside and marked `!`. Clues that each fit the range but not each other are marked too, as when you say 1998, the name says June and the folder says July. A date that rests on a conflict, a neighbor, a yearly occasion or a file time that was taken for the day says "(probably)".

A day on which 5 pictures were saved within 5 minutes is a copying day, and only shows that its pictures existed by then. If a camera's bursts are taken for copies, raise the 5 pictures with `--crowd`.

A crowd whose files are named for that very day, or whose camera's day it is, is taken for a burst. **An import that renames your files can fool this:** they then get the day of the import, with no "(probably)".

### When a name mentions an occasion

The rule is the same for pictures and folders, and for yearly occasions.

- The occasion's words have to stand together, in the order that a line of your list has them. Punctuation, little words (the, and, of, at, in, to, 's) and numbers such as "5th" or "1976" may come between. So `Tom's 5th birthday` mentions Tom's birthday, and `Tom at Ann's birthday` doesn't.
- A last "s" tells nothing apart, so `Ruths wedding` mentions Ruth's wedding. But "Mr" and "Mrs" are different words.
- "X of Y" and "X to Y" also count as "Y X", in a name or in your list, as in `the wedding of Ruth` or `trip to the lake`.
- That place in the name doesn't count if the word just before or after it is "anniversary", "eve", "before" or "after", again skipping little words and numbers. An occasion may still have such a word in its own name, as `Christmas Eve = 24 December` does.

Where a name has all of an occasion's words but doesn't mention it, the occasion gives no date and no conflict from that name. If the picture is matched to no occasion at all, its reasons say, once for each such occasion:

    - It may not be Ruth's wedding itself, so that date isn't used.

If it was meant, add a line in the name's own words, such as `Ruth and Tom's wedding = 12 June 1976`.

No rule will understand every caption, and this one only looks at where the words stand. It still takes `Ruth at the wedding of Bob` and `Ruth's wedding dress in the attic` for Ruth's wedding, and passes over `Eve at Ruth's wedding`. Give such a picture its own date in your list.

### Dates that say less

These rules are the same for pictures, folders and your list.

| Meaning | Just before a date | Just after it |
|-|-|-|
| about | about, around, circa, c, ca, abt, approx, and in a name `~` | ish, or so |
| before | before, pre | or earlier |
| after | after, post, since | onwards, or later |

- "About" widens each end of each reading by two days if a day is written, else by two months if a month is, else by two years. "Before" and "after" include the date itself. A word on either end of a stretch applies to all of it, so `c. 1974-78` and `1974 to c. 1978` are 1972 to 1980.
- `2009-10`, `2009–10` and `2009 to 10` cover 2009 and 2010, which holds October 2009 too. That's only where the two digits could be the very next year, so `2001-09` is September. `2009-10-14`, `2009-10 to 2009-12` and the folders `2009/10` have October, and in a run that counts on to `2009-13` the 10 is a count.
- Days of one month, months of one year, or years, in rising order and joined by commas, "and", "&" or "or", are one stretch from the first to the last: `14, 15, 16 June 1998`, `1974 or 1975`. The 14 of `IMG_14, 16 June 1998` stays a count.

These rules have limits:

- They sometimes say too little. `Washington D.C. 1980` is 1978 to 1982, `Evening Post 1980` is 1980 or later, and `Tom aged 5, 16 June 1998` is 5 to 16 June.
- In a name, any other word is passed over, and so is one that doesn't touch the date. `roughly 1975` and `about summer 1975` are just 1975. Your list refuses them.
- `c. 1974 to 14 June 1978` has a day written in it, so each end moves by only two days.
- `2001-09` is never nine years, and `2004-05 to 2005-06` is May 2004 to June 2005. Write such years in full.
- A series that falls, crosses a month or a year, or shortens a year may not be read whole. In a name, `30 June, 1 July 1998` and `30, 1 July 1998` are just 1 July, and `1974 or 76` just 1974. Write those with "to". Two girls in `April and May 1998` are taken for months.

### Numbers that aren't the picture's date

These rules about names are guesses. Each can lose a good date, and other spellings may still mislead. A date in your list puts either right.

| Taken for | When | Its limits |
|-|-|-|
| A backup's date | It's wholly after 1989, and the name has "backup", "back up" or "backed up" anywhere, with a hyphen or not, and in any letter case. | `Backup of Paris 2004` loses a good date. `Bkup 2015` is still 2015, and `Backup of PC 30-03-15` is used, since it may be in 1930. |
| A scan's date | It's wholly after 1989, and comes anywhere after "scanned" or "copied" in the same name. | `Scanned photos 1995` loses a good date. `Scans 2009`, `Scans/2009` and `2009 scanned` are still 2009. |
| A time of day | Four digits could be a time, and a single space, dash or underscore parts them from a day in digits just before, as in `2009-06-14 1945` or `061409_1945`. | `Scan 2009-06-14 1945` loses a good date if the print is from 1945. `14 June 2009 1945` still has that year. So does a stretch or a whole day that the digits are part of, as in `061409_1945-50` or `14-06-09-1945`. |
| A camera's count | A picture's name begins with four capitals, or three and an underscore, and digits follow at once, as in `DSCI1950.JPG` or `CRW_1950.JPG`. The letters mustn't spell a month. As after `IMG_`, a whole day is still read, as in `PIC_2004-06-14.jpg`. | `XMAS1975.JPG` loses a good date, which `Xmas1975.jpg`, `XMAS 1975.jpg` and a folder keep. `dsci1950.jpg` is still 1950. |

A date before 1990 isn't used either where nothing parts it from the word, as in `Backup 1976` or `Scanned 1974`. A dated folder inside still dates its pictures.

Where "scan" and a space are followed by a real day, as in `Scan 14 June 2009`, that's the day of the scan, and is used as neither a date nor a count. If you mean the 14th scan, of a print from June 1974, write `Scan 014 June 1974`, `scan14 June 1974` or `Scan 14 - June 1974`.

### Dates inside pictures

The EXIF date of taking is read from JPEG, HEIC and TIFF, and from raw pictures that are TIFF inside (ARW, CR2, DNG, NEF, ORF and RW2), whichever picture's extension they have. It isn't read from other kinds, such as PNG, WebP, AVIF, BigTIFF, CR3 or RAF. The day is taken as written, with no time zone. A blank, impossible or damaged date is no date. A picture that can't be opened keeps its names and its time of last change as clues, and a reason says that it wasn't opened.

CAMERAS lists each camera's pictures that have a date and an exposure time, with the first and last day that its clock showed. Under each heading, pictures whose camera's day was used and fits come first, by that day and its time.

The date isn't used, and a reason says why, in three cases. Each is a guess:

| Taken for | When | Its limits |
|-|-|-|
| A scan | Its name or a folder has "scan", "scans", "scanned", "scanner" or "slides", or it has no exposure time. Its file time isn't taken for its day either. | `Water slides.jpg` loses a good date, and so does a picture whose editor dropped the exposure time. A scanner that writes one is taken for a camera. |
| A photograph of an old print | Your list, its name and its folders put it wholly before 1990. | **A photographed print with no such clue gets the day it was photographed, with no "(probably)".** One that may be from 1990 or later, like `Mum c. 1988`, gets a conflict. A new picture of `Our 1965 Mustang` is 1965, with no conflict. |
| A wrong clock | The day is before 1990, after tomorrow or any 1 January, or your list says so. A day that your list moves may be a 1 January. | Real New Year's Day pictures lose their date. **A reset clock is believed from 2 January on,** and so is any other wrong day, so look at CAMERAS for days that can't be right. |

Where a clock is wrong or moved, the picture's own file time isn't used either, if it's on the very day that the clock showed. One that a time zone has put on the next or the previous day still is, and so is that of a file whose date inside isn't read.

A line about a camera covers every picture of that model. It can't tell two such cameras apart, or a clock that was wrong only for a while, and it moves days but not hours.

### Labels

- A range that's one stretch of 2 to 400 days, counting both ends, gets "about" and its middle day, or the earlier of two. That never adds "(probably)".
- That's the middle of only the days up to and including the one on which the file was saved, or today, if that's earlier or the file's time isn't used. So `snow March 2015.jpg`, saved on the 12th, is "about 6 March 2015". If none of the range is that early, all of it counts.
- Any other picture's label is its heading in the report: one whose day is known, one that you dated yourself, and one whose range is longer, is open at an end or has several readings. An occasion's date does get a middle day.
- **A range that's exactly one calendar year keeps its heading too,** since a picture known only by its year is never given a day.

Mistakes, messages and exit codes are the same as for the report. A folder with no pictures prints nothing.

## Known limits

These can give a wrong date or lose a good one, often with no `!` and no "(probably)". They're in addition to the limits that stand beside the rules above. Where nothing else helps, give the picture its own date in your list, written out as in `14 June 1998`.

### In names

| What goes wrong | What you can do |
|-|-|
| Some other numbers are taken for dates, and beat the camera's own. `119-1975_IMG` and a memory card's folder `1975-A301` are 1975, the edited copy `IMG_1975-2-2` is 2 February 1975, and `beach_1920_1080` and `beach-1920w` are 1920. | Look in the report for "an old print". Rename those that aren't, or date them. |
| Where a dash joins a day and month to a whole day, the first month is taken for a day. `28.06-15.07.1998` starts on 6 July, and `02.08.-21.08.1998` on 8 August. | Write `28.06 to 15.07.1998`. |
| A second date in digits can be taken for a time, and dropped. `2004-06-14_2004-06-20` is just 14 June. In `10-11-12_2004-06-14` the time is taken for the date, and 2004 is lost. | Join two dates with "to", and put a time after its day. |
| Some stretches are read in part. `Sat 13 to Sun 21 June 1998`, `14 -21 June 1998`, `14 till 21 June 1998` and `14—21 June 1998` with a long dash are 21 June, and `1974-5` is 1974. | Write `14 to 21 June 1998` or `1974 to 1975`. |
| `until 1980` and `1980-present` are just 1980, and `not before 1980` is 1980 or earlier. | Write `before 1980` or `after 1980`. |
| Two digits of year never reach back over a century, so `14-06-25` is never in 1925. `14 June 98` gives no clue at all. | Write the year in full. |
| A place can be taken for a month, as in `Cape May 1975` and `Del Mar 1975`. | Put the year first, as in `1975 Cape May`. |

### In your list

| What goes wrong | What you can do |
|-|-|
| Only `dates.txt` in the surveyed folder itself is read. `Dates.txt`, or a list in a folder below, is ignored without a word. | Keep one list at the top, or name it with `--list`. |
| A `dates.txt` that links to a file in the folder is used, though LEFT OUT says that it wasn't followed. One that links out of the folder stops the survey, and a broken link counts as no list. | Name the real file with `--list`. |
| `#1.jpg = 1975` is a comment, even if there's such a picture. | Write `./#1.jpg = 1975`. |
| A second day that could be a time is dropped, here as in a name. `13.06.05 & 20.07.05` loses 20 July. | Write the years in full, and join the days with "to". |
| A stretch that falls begins in the year before, here as in a name. `June 28-3, 1998` is 28 June 1997 to 3 June 1998, and `August & July 1998` begins in August 1997. | Put the earlier end first, and give both months: `28 June to 3 July 1998`. |

### With occasions

| What goes wrong | What you can do |
|-|-|
| A capital inside a word splits it. `McKay wedding` misses `Mckay wedding` and `MCKAY WEDDING`, which may then match a plain `Wedding`. | Add a second line, spelled `mckay wedding`. |
| Words that differ only in their vowel signs match, so `राम की शादी` (Ram's wedding) dates `रीमा की शादी` (Rima's). So do those that differ in a last "s": `France` dates `Frances.jpg`. | Add a word that tells them apart, to both the line and the names. |
| Since numbers may come between its words, `Ruth's wedding` dates `Ruth's 2nd wedding.jpg`. `scan1 = 1968`, with no extension, is an occasion that also dates `scan14 (1).jpg`. | Give the second wedding its own line, and always write a picture's extension. |
| A folder's longer occasion silences the one in the picture's own name. `Ruth's wedding anniversary/Ruth's wedding.jpg` gets the anniversary's day, if both are in your list. | Move the picture out of that folder, or date it. |

### With numbered runs

| What goes wrong | What you can do |
|-|-|
| One copy under another name can break up a run. Beside `Copy of scan2.jpg`, `scan2.jpg` and `scan3.jpg` get nothing from `1968 scan1.jpg` and `1970 scan4.jpg`. | Move the copy to another folder. |
| Two cameras that both count `IMG_` in one folder make one run, so their true dates may be marked `!`. | Give each camera a folder. |
| Under one heading, pictures with no camera's time go by name and not by number, so `Beach IMG_0002.jpg` comes before `Zoo IMG_0001.jpg`. | Put the number first in their names. |

### With file times and labels

| What goes wrong | What you can do |
|-|-|
| A clock that you called wrong, or moved, still dates raw files whose date inside isn't read, such as CR3, through their file times. Under a wrong clock they pass that day on to their JPEG twins, with "(probably)". | Move those raw files out of the surveyed folder. |
| A picture that can't be opened may get the day on which it came to this disk, with "(probably)". | If the exit code is 1, make the picture readable and survey again. |
| Only pictures count toward a crowd, so four that were copied along with 40 videos get the day of the copy, with "(probably)". | Lower `--crowd`. |
| A file time of 1 January 2000 is believed, though it may be from a reset clock. A crowd of those is "2000 or earlier", and a later camera's date is marked `!`. | Look for that day under COPYING DAYS, and date those pictures. |
| An "about" day may fit neither way to read a stretch. `01-06-2005 to 03-06-2005` is 1 to 3 June or 6 January to 6 March, but its label is "about 21 March 2005". | Write the month as a word. |

## What's proved, and what's tested

What's proved holds for every input, while what's tested has only been tried on many. Each proof is about one step, and says nothing of a survey that crashes or is cut off by a closed pipe. The steps are tested together.

### Proved

**Your list**
- If your list is accepted, every line that gives a date is kept, under a picture that has that path or name, or under its occasion or its camera. A line that begins with `#` is a comment, and never hides the line after it. It's only tested that a good list is accepted, that a mistyped picture isn't taken for an occasion, and that a date or a clock is understood as you meant it.
- Every picture that was found is in the survey, and carries the date that your list gives it. Other clues can only choose among that date's readings. They can't move or narrow it. That no picture is in the survey twice is only tested.

**Two readings**
- A date like 03-04-2005, 3/4/05 or 03042005 is read both ways, if both are real days. That's proved where it's the whole date on a line of your list, or is found in a name, alone or at the start of a series. Finding it in a name is only tested. So is reading it after a word like "about", later in a series, or beside a dash or a "to". Reading the short end of a stretch, like the 6/8 of `14/5/1998 to 6/8`, is only tested too.
- Each date that's found in a picture's name or folders is weighed with all of its readings, unless it's taken for the date of a scan or a backup. So is each occasion that it's matched to. That a yearly one is weighed once the picture has a year is only tested.
- A day is only ever missing from a range because a clue among the picture's reasons rules it out. That the right clues are drawn from file times and from the other pictures in a folder is only tested.
- A heading shows every reading, if there are no more than three.

**Numbers that aren't the picture's date**
- When a picture's name and folders are weighed, a date that's taken for a backup's or a scan's rules out no day. Recognizing those dates is only tested, and so is telling a time or a camera's count from a year.

**Dates that say less**
- Once a date or a stretch has been read, the words that loosen it take no day from it. That those words don't change how it's read, and how far they widen it, are only tested.
- When two dates of a series are joined, no day of either is lost. Finding those dates is only tested, and so is reading 2009-10.

**Dates inside pictures**
- Nothing inside a picture can crash the search for its date, or keep it going forever, though a disk that stalls can still hold it up. It's only tested that the search is quick, that it finds the right date, and that the rest of the survey copes with what it finds. The test pictures are made up, and none is from a real camera.
- Once the survey has been handed a picture's date, it weighs that date or records that it wasn't used. Either has a line in the report, and so has a picture that couldn't be opened.
- A clock is taken for wrong exactly by the rule above, and otherwise gives its own day, or that day moved by its line's number of days. Matching a picture to that line is only tested.
- The date inside is never weighed if the picture is taken for a scan, its range is wholly before 1990, or its clock is taken for wrong. Recognizing a scan by its name or folders is only tested. So are CAMERAS, the order under a heading, and that every other date is weighed.

**Conflicts**
- Each clue that's weighed stays on record. It's set aside exactly when it shares no day with the range so far, and then it changes nothing.
- A picture has a `!` exactly when one of its clues was set aside, no one day fits them all, or it was found to disagree with another picture, about their order or a date that they share. Finding those disagreements is only tested.
- The report has each picture's line, its heading and all of its reasons, and names each picture that has a `!` among the conflicts. Once it's made, the whole report is printed, or the exit code is 3. That a reason or a heading stands by the right picture is only tested.

**File times**
- Unless its clock was wrong, a file is marked as copied exactly when a crowd has a file of the same day, whatever order the files come in. A file doesn't count toward a crowd if its clock was wrong, or if it was saved on the day that its name or camera gives. Finding that day is only tested, and so is noticing that a file's time came from a camera's wrong clock.
- A picture's own file time can only drop a reading, or cut whole years off its end, so it can't pick a day out of a year. The one exception is for a picture with no earlier clue, whose file time isn't on a copying day, and isn't known to be from its arrival on this disk.

**Neighbors**
- Suppose that a run was taken in order, that each picture's range holds its real day, and that any file time which is taken for a day is right. Then no picture loses its real day to its neighbors. Finding the runs is only tested.
- In such a run, a picture that you didn't date starts no sooner than those before it, and ends no later than those after it. That goes by the ranges that they had before the run was weighed. So if `Christmas IMG_0002.jpg` gets its year from its neighbors, its day doesn't narrow them in turn. That the ranges are otherwise as narrow as they can be is only tested.

**Labels**
- The labels are one line for each picture in the survey, and nothing else. Each has that picture's label and path, and the `!` exactly when its clues conflict. No path can put a tab or a line feed in it. That a label has neither, and that the order is the report's, are only tested.
- An "about" day is chosen exactly by the rules above. It's the middle of the days that count, and is inside the picture's range. It's never after a file time that's used, unless the whole range is. None is chosen for a picture that you dated, or whose range is one calendar year. That the printed label shows that day, or else the picture's heading, is only tested, and so is finding today's date.
- The labels are only printed with `--labels`, and the report only without it. Once they're made, all of them are printed, or the exit code is 3.

**Your files**
- No file is written, renamed or removed. The runtime enforces that too.

### Only tested

Besides what's named above, these jobs are only tested: finding the files and your list, handing each picture its own names and file time, reading numbers, matching occasions, choosing the questions, and the wording, including that a year is shown as a year, and that a guess says "(probably)".

The tests make up family histories, with dated names and folders, numbered runs under dated folders, occasions (yearly or not), cameras, scanners and file times. They read the printed report, and check these:
- True clues give no conflict, and a range that holds the real day.
- If no day fits a picture's clues, or no order fits a run's, a conflict is shown.
- Both readings are printed when nothing settles them, and "(probably)" when only a guess does.
- The labels are what you would work out by hand from the report and the file times.

They also answer for each picture in turn, survey again, and see which others were narrowed. No question may promise more than that. Except in the runs that NOTES.md names, each has to give the exact count, and be one that helps the most.

200,000 pictures took under 3 seconds and 340 MB, or 470 MB with 400 occasions that matched them all. With a date inside each, they took about 3 seconds. Yearly occasions cost more where the year is vague: 50,000 pictures under two of them and a 70-year folder took 7 to 9 seconds and 700 MB. Labels take no longer than the report. Those times are for files that the system already has in memory.
