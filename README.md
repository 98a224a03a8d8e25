# When Was This Picture

Surveys a folder of family pictures on Linux, and gives each an honest range of dates. It weighs file names, folder names, the dates that cameras put inside pictures, numbered neighbors, your own list of dates and occasions, and file times. You get a timeline with plain reasons, any conflicts, and the few pictures that are most worth dating by hand. It only reads, though Linux may note when each picture was last read.

    stet build && cp tmp/main tmp/when-was
    tmp/when-was [--list FILE] [--crowd N] [--labels] FOLDER

## An example

    mkdir -p "tmp/Pictures/Ruth's wedding" && cd tmp/Pictures
    touch -d '2015-03-12 10:00' "Ruth's wedding/cake.jpg" 'picnic 03-04-2005.jpg' scan1.jpg scan2.jpg scan3.jpg scan4.jpg
    printf '%s\n' "Ruth's wedding = 12 June 1976" 'scan1.jpg = 1968' > dates.txt
    ../when-was .

Among other things, that prints:

    1968 to 2015 (probably)
      scan2.jpg
      scan3.jpg
      scan4.jpg
          - It's numbered after scan1.jpg, which suggests 1968 or later.
          - The file was saved on 12 March 2015, a copying day, which only shows that it existed by then.

    4 March 2005 or 3 April 2005
      picnic 03-04-2005.jpg

      # This could help place 2 other pictures. So far: 1968 to 2015 (probably).
      scan3.jpg =

## Labels

`--labels` makes the same survey, but prints only a line for each picture, in the report's order. It has a label to write under the picture, a tab and the path, and then a tab and a `!` if its clues conflict:

    1998	barn 1998.jpg
    about 15 June 1999	2003/beach June 1999.jpg	!
    14 June 2004	IMG_0001.jpg
    about 17 June 2004	IMG_0002.jpg

- A range that's one stretch of 2 to 400 days, counting both ends, gets "about" and its middle day, or the earlier of two. That never adds "(probably)".
- That's the middle of only the days up to and including the one on which the file was saved, or today, if that's earlier or the file's time isn't used. So `snow March 2015.jpg`, saved on the 12th, is "about 6 March 2015". If none of the range is that early, all of it counts.
- Any other picture's label is its heading in the report: one whose day is known, one that you dated yourself, and one whose range is longer, is open at an end or has several readings. An occasion's date does get a middle day.
- **A range that's exactly one calendar year keeps its heading too,** since a picture known only by its year is never given a day.

Mistakes, messages and exit codes are as without the option. A folder with no pictures prints nothing.

**Read the report's LEFT OUT before you use the labels.** Only there are you told of a line of your list that matches nothing, such as a mistyped occasion.

## Your list

Put it in `dates.txt` in the folder, or name it with `--list`. Its lines may end with a line feed, a carriage return or the pair. If it's a pipe, the survey waits for its writer.

    # A picture, by its path, or by its name if no other has that name.
    Shoebox/scan014.jpg = about 1975

    # An occasion dates each picture or folder whose name mentions it.
    Ruth's wedding = 12 June 1976
    Lake trip = 14-21 July 1998

    # With no year, it comes around every year.
    Christmas = 25 December

    # A camera whose dates are no use, and one whose dates are all out by the same number of days.
    camera: FinePix A303 = wrong
    camera: PowerShot A70 = 3 January 2000 was 14 June 2004

A date may also be written as `1998`, `June 1998`, `1998-06-14`, `14/6/1998`, `1970s`, `1974 to 1978`, `before 1980` or `after 1980`. Signs, as in `<1980` or `~1975`, are refused. A name with no picture's extension is taken for an occasion.

Here and in names, the short end of a stretch is read in the same order as the other end, so `14/5/1998 to 6/8` ends on 6 August. If the other end can be read both ways, the stretch covers each way that puts the ends in order, so `3/4/1998 to 6/8` is 4 March to 6 August.

Name a camera as the report does under CAMERAS, in any letter case, and only once. Each side of "was" has to be one day with one reading. The first may be as late as 2099, and the second as late as tomorrow.

## Dates inside pictures

The EXIF date of taking is read from JPEG, HEIC and TIFF, and from raw pictures that are TIFF inside (ARW, CR2, DNG, NEF, ORF and RW2), whichever picture's extension they have. It isn't read from other kinds, such as PNG, WebP, AVIF, BigTIFF, CR3 or RAF. The day is taken as written, with no time zone. A blank, impossible or damaged date is no date. A picture that can't be opened keeps its other clues, and a reason says so.

CAMERAS lists each camera's pictures that have a date and an exposure time, with the first and last day that its clock showed. Under each heading, pictures whose camera's day was used and fits come first, by that day and its time.

The date isn't used, and a reason says why, in three cases. Each is a guess:

| Taken for | When | Its limits |
|-|-|-|
| A scan | Its name or a folder has "scan", "scans", "scanned", "scanner" or "slides", or it has no exposure time. Its file time isn't taken for its day either. | `Water slides.jpg` loses a good date, and so does a picture whose editor dropped the exposure time. A scanner that writes one is taken for a camera. |
| A photograph of an old print | Your list, its name and its folders put it wholly before 1990. | **A photographed print with no such clue gets the day it was photographed, with no "(probably)".** One that may be from 1990 or later, like `Mum c. 1988`, gets a conflict. A new picture of `Our 1965 Mustang` is 1965, with no conflict. |
| A wrong clock | The day is before 1990, after tomorrow or any 1 January, or your list says so. A day that your list moves may be a 1 January. | Real New Year's Day pictures lose their date. **A reset clock is believed from 2 January on,** and so is any other wrong day, so look at CAMERAS for days that can't be right. |

Where a clock is wrong or moved, a file time on the very day that it showed isn't used either. One that a time zone has put on the next or the previous day still is.

A line about a camera covers every picture of that model. It can't tell two such cameras apart, or a clock that was wrong only for a while, and it moves days but not hours.

## Numbers that aren't the picture's date

These rules about names are guesses. Each can lose a good date, and other spellings may still mislead. A date in your list puts either right.

| Taken for | When | Its limits |
|-|-|-|
| A backup's date | It's wholly after 1989, and the name has "backup", "back up" or "backed up" anywhere, with a hyphen or not, and in any letter case. | `Backup of Paris 2004` loses a good date. `Bkup 2015` is still 2015, and `Backup of PC 30-03-15` is used, since it may be in 1930. |
| A scan's date | It's wholly after 1989, and comes anywhere after "scanned" or "copied" in the same name. | `Scanned photos 1995` loses a good date. `Scans 2009` and `2009 scanned` are still 2009. |
| A time of day | Four digits could be a time, and a single space, dash or underscore parts them from a day in digits just before, as in `2009-06-14 1945` or `061409_1945`. | `Scan 2009-06-14 1945` loses a good date if the print is from 1945. `14 June 2009 1945` still has that year. So does a stretch or a whole day that the digits are part of, as in `061409_1945-50` or `14-06-09-1945`. |
| A camera's count | A picture's name begins with four capitals, or three and an underscore, and digits follow at once, as in `DSCI1950.JPG` or `CRW_1950.JPG`. The letters mustn't spell a month. As after `IMG_`, a whole day is still read, as in `PIC_2004-06-14.jpg`. | `XMAS1975.JPG` loses a good date, which `Xmas1975.jpg`, `XMAS 1975.jpg` and a folder keep. `dsci1950.jpg` is still 1950. |

A date before 1990 isn't used either where nothing parts it from the word, as in `Backup 1976` or `Scanned 1974`. A dated folder inside still dates its pictures.

## Dates that say less

These rules are the same for pictures, folders and your list.

| Meaning | Just before a date | Just after it |
|-|-|-|
| about | about, around, circa, c, ca, abt, approx, and in a name `~` | ish, or so |
| before | before, pre | or earlier |
| after | after, post, since | onwards, or later |

- "About" widens each end of each reading by two days if a day is written, else by two months if a month is, else by two years. "Before" and "after" include the date itself. A word on either end of a stretch applies to all of it, so `c. 1974-78` and `1974 to c. 1978` are 1972 to 1980.
- `2009-10`, `2009–10` and `2009 to 10` cover 2009 and 2010, which holds October 2009 too. That's only where the two digits could be the very next year, so `2001-09` is September. `2009-10-14`, `2009-10 to 2009-12` and the folders `2009/10` have October, and in a run that counts on to `2009-13` the 10 is a count.
- Days of one month, months of one year, or years, in rising order and joined by commas, "and", "&" or "or", are one stretch from the first to the last: `14, 15, 16 June 1998`, `1974 or 1975`. The 14 of `IMG_14, 16 June 1998` stays a count.

Their limits:

- They sometimes say too little. `Washington D.C. 1980` is 1978 to 1982, `Evening Post 1980` is 1980 or later, and `Tom aged 5, 16 June 1998` is 5 to 16 June.
- In a name, any other word is passed over, and so is one that doesn't touch the date. `roughly 1975` and `about summer 1975` are just 1975. Your list refuses them.
- `c. 1974 to 14 June 1978` has a day written in it, so each end moves by only two days.
- `2001-09` is never nine years, and `2004-05 to 2005-06` is May 2004 to June 2005. Write such years in full.
- A series that falls, crosses a month or a year, or shortens a year may not be read whole. In a name, `30 June, 1 July 1998` and `30, 1 July 1998` are just 1 July, and `1974 or 76` just 1974. Write those with "to". Two girls in `April and May 1998` are taken for months.

## When a name mentions an occasion

The rule is the same for pictures and folders, and for yearly occasions.

- The occasion's words have to stand together, in the order that a line of your list has them. Punctuation, little words (the, and, of, at, in, to, 's) and numbers such as "5th" or "1976" may come between. So `Tom's 5th birthday` mentions Tom's birthday, and `Tom at Ann's birthday` doesn't.
- A last "s" tells nothing apart, so `Ruths wedding` mentions Ruth's wedding. But "Mr" and "Mrs" are different words.
- "X of Y" and "X to Y" also count as "Y X", in a name or in your list, as in `the wedding of Ruth` or `trip to the lake`.
- That place in the name doesn't count if the word just before or after it is "anniversary", "eve", "before" or "after", again skipping little words and numbers. An occasion may still have such a word in its own name, as `Christmas Eve = 24 December` does.

Where a name has all of an occasion's words but doesn't mention it, the occasion gives no date and no conflict from that name. If the picture is matched to no occasion at all, its reasons say, once for each such occasion:

    - It may not be Ruth's wedding itself, so that date isn't used.

If it was meant, add a line in the name's own words, such as `Ruth and Tom's wedding = 12 June 1976`.

No rule will understand every caption, and this one only looks at where the words stand. It still takes `Ruth at the wedding of Bob` and `Ruth's wedding dress in the attic` for Ruth's wedding, and passes over `Eve at Ruth's wedding`. Give such a picture its own date in your list.

## How clues are weighed

Strongest first: your date for the picture, your occasions, its name, its folders from the nearest outward, and its camera's day. Then come its file time, yearly occasions and its neighbors, though the neighbors go first of those if nothing else says how early it can be. A weaker clue narrows the range if it fits. If it doesn't, it's set aside and marked `!`. Clues that each fit the range but not each other are marked too, as when you say 1998, the name says June and the folder says July. A date that rests on a conflict, a neighbor, a yearly occasion or a file time that was taken for the day says "(probably)".

A day on which 5 files were saved within 5 minutes is a copying day, and only shows that its pictures existed by then. If a camera's bursts are taken for copies, raise the 5 files with `--crowd`.

A crowd whose files are named for that very day, or whose camera's day it is, is taken for a burst. **An import that renames your files can fool this:** they then get the day of the import, with no "(probably)".

Where "scan" and a space are followed by a real day, as in `Scan 14 June 2009`, that's the day of the scan, and is used as neither a date nor a count. If you mean the 14th scan, of a print from June 1974, write `Scan 014 June 1974`, `scan14 June 1974` or `Scan 14 - June 1974`.

The exit code is 0, or 1 if a picture or part of the folder couldn't be read, 2 for a mistake in the command or the list, and 3 if output was lost. A closed pipe ends it with 141.

## What's proved, and what's tested

Each proof is about one step, and says nothing of a survey that crashes or is cut off by a closed pipe. The steps are tested together.

### Proved

**Your list**
- If your list is accepted, every line that gives a date is kept, under a picture that has that path or name, or under its occasion or its camera. A line that begins with `#` is a comment, and never hides the line after it. It's only tested that a good list is accepted, that a mistyped picture isn't taken for an occasion, and that a date or a clock is understood as you meant it.
- Every picture that was found is in the survey, and carries the date that your list gives it. Other clues can only choose among that date's readings. They can't move or narrow it. That no picture is in the survey twice is only tested.

**Two readings**
- A date like 03-04-2005, 3/4/05 or 03042005 is read both ways, if both are real days. That's proved where it's the whole date on a line of your list, or is found in a name, alone or at the start of a series. Finding it in a name is only tested. So is reading it after a word like "about", later in a series, or beside a dash or a "to". Reading the short end of a stretch, like the 6/8 of `14/5/1998 to 6/8`, is only tested too.
- Each date that's found in a picture's name or folders is weighed with all of its readings, unless it's taken for the date of a scan or a backup. So is each occasion that it's matched to. That a yearly one is weighed once the picture has a year is only tested.
- A day is only ever missing from a range because a clue among the picture's reasons rules it out. That the right clues are drawn from file times and from the other pictures in a folder is only tested.
- A heading shows every reading, if there are no more than three.

**Numbers that aren't the picture's date**
- When a picture's name and folders are weighed, a date that's taken for a backup's or a scan's rules out no day. Recognizing those dates is only tested, and so is telling a time or a camera's count from a year.

**Dates that say less**
- Once a date or a stretch has been read, the words that loosen it take no day from it. That those words don't change how it's read, and how far they widen it, are only tested.
- When two dates of a series are joined, no day of either is lost. Finding those dates is only tested, and so is reading 2009-10.

**Dates inside pictures**
- Nothing inside a picture can crash the search for its date, or keep it going forever, though a disk that stalls can still hold it up. It's only tested that the search is quick, that it finds the right date, and that the rest of the survey copes with what it finds. The test pictures are made up, and none is from a real camera.
- Once the survey has been handed a picture's date, it weighs that date or records that it wasn't used. Either has a line in the report, and so has a picture that couldn't be opened.
- A clock is taken for wrong exactly by the rule above, and otherwise gives its own day, or that day moved by its line's number of days. Matching a picture to that line is only tested.
- The date inside is never weighed if the picture is taken for a scan, its range is wholly before 1990, or its clock is taken for wrong. Recognizing a scan by its name or folders is only tested. So are CAMERAS, the order under a heading, and that every other date is weighed.

**Conflicts**
- Each clue that's weighed stays on record. It's set aside exactly when it shares no day with the range so far, and then it changes nothing.
- A picture has a `!` exactly when one of its clues was set aside, no one day fits them all, or it was found to disagree with another picture, about their order or a date that they share. Finding those disagreements is only tested.
- The report has each picture's line, its heading and all of its reasons, and names each picture that has a `!` among the conflicts. Once it's made, the whole report is printed, or the exit code is 3. That a reason or a heading stands by the right picture is only tested.

**File times**
- Unless its clock was wrong, a file is marked as copied exactly when a crowd has a file of the same day, whatever order the files come in. A file doesn't count toward a crowd if its clock was wrong, or if it was saved on the day that its name or camera gives. Finding that day is only tested, and so is noticing that a file's time came from a camera's wrong clock.
- A picture's own file time can only drop a reading, or cut whole years off its end, so it can't pick a day out of a year. The one exception is for a picture with no earlier clue, whose file time isn't on a copying day, and isn't known to be from its arrival on this disk.

**Neighbors**
- Suppose that a run was taken in order, that each picture's range holds its real day, and that any file time which is taken for a day is right. Then no picture loses its real day to its neighbors. Finding the runs is only tested.
- In such a run, a picture that you didn't date starts no sooner than those before it, and ends no later than those after it. That goes by the ranges that they had before the run was weighed. So if `Christmas IMG_0002.jpg` gets its year from its neighbors, its day doesn't narrow them in turn. That the ranges are otherwise as narrow as they can be is only tested.

**Labels**
- The labels are one line for each picture in the survey, and nothing else. Each has that picture's label and path, and the `!` exactly when its clues conflict. No path can put a tab or a line feed in it. That a label has neither, and that the order is the report's, are only tested.
- An "about" day is chosen exactly by the rules above. It's the middle of the days that count, and is inside the picture's range. It's never after a file time that's used, unless the whole range is. None is chosen for a picture that you dated, or whose range is one calendar year. That the printed label shows that day, or else the picture's heading, is only tested, and so is finding today's date.
- The labels are only printed with `--labels`, and the report only without it. Once they're made, all of them are printed, or the exit code is 3.

**Your files**
- No file is written, renamed or removed. The runtime enforces that too.

### Only tested

Besides what's named above: finding the files and your list, handing each picture its own names and file time, reading numbers, matching occasions, choosing the questions, and the wording, including that a year is shown as a year, and that a guess says "(probably)".

The tests make up family histories, with dated names and folders, numbered runs under dated folders, occasions (yearly or not), cameras, scanners and file times. They read the printed report, and check these:
- True clues give no conflict, and a range that holds the real day.
- If no day fits a picture's clues, or no order fits a run's, a conflict is shown.
- Both readings are printed when nothing settles them, and "(probably)" when only a guess does.
- The labels are what you would work out by hand from the report and the file times.

They also answer for each picture in turn, survey again, and see which others were narrowed. No question may promise more than that. Except in the runs that NOTES.md names, each has to give the exact count, and be one that helps the most.

200,000 pictures took under 3 seconds and 340 MB, or 470 MB with 400 occasions that matched them all. With a date inside each, they took about 3 seconds. Labels take no longer than the report. Those times are for files that the system already has in memory.
