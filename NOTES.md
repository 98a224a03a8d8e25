# Notes

## Open questions
- **Is the 1945 of `14-06-09-1945` a time?** With the same sign all through, that's also a count before 06-09-1945, and rules 2 and 6 forbid dropping those readings. For now they win over rule 17: the name is read both ways, and a camera's day settles it. So is `IMG_2009-06-14-1945`, whose 2009 may be a count.
- **Are a stretch's ends "in order" if its short end has to be in another year?** If so, every way is in order. If not, `5/12/1998 to 6/1` loses 5 December to 6 January, against rules 2 and 6. For now such a way counts if it's no longer than 183 days, or if no way stays in one year. So `3/4/1998 to 2/5` is just 3 April to 2 May.

## Rules that must always hold
1. A date that I give a picture always wins.
2. A date that could be day first or month first keeps both readings until other evidence settles it.
3. When clues disagree, I'm shown the disagreement.
4. A picture known only by its year is never given a day.
5. The day that my files were copied is never passed off as the day of a picture.
6. If the clues are true, the real date is inside the range that I'm given.
7. My pictures are never changed. A new "last read" time doesn't count.
8. An occasion dates only the pictures whose name or folder mentions it, by the rule in README.md, and their neighbors through them.
9. A word that loosens a date never takes a day away from it.
10. No line of my list is lost without my being told.
11. Every date of taking that's found inside a picture is either weighed, or I'm told why it isn't.
12. No picture's contents, however damaged, can stop or hang the survey.
13. If every picture opens, none has a date inside, and my list names no camera, then what's in the pictures makes no difference to the report.
14. With `--labels`, every picture has exactly one line.
15. The day in an "about" label is always inside that picture's range, and is never after a file time that's used, unless the whole range is.
16. A date that's taken for a backup's or a scan's never dates a picture.
17. A time of day or a camera's count, in the forms that README.md gives, is never taken for the picture's year.

## Other rules
Her list:
- Her date is shown as she gave it. A name that's more exact doesn't narrow it. It only says "probably" if one of its readings was dropped, by a guess or amid a conflict.
- A line that can't be read, names a missing picture, or gives a picture a second date stops the survey. A line with nothing after its `=` is skipped.
- A date with a sign before or after it (<1980, 1975+), or a ~ anywhere, can't be read, and nor can a picture's name with anything after it. A sentence's punctuation is passed over, so "1975?" is 1975.
- An occasion that's listed twice may be either date. A reason gives a repeated date once, as it was first written. If "wedding" and "Ruth's wedding" both match, only the longer counts. One that matches nothing is reported.
- Lines with the same words in any order are one occasion, and a name may follow the order of either.
- A number in an occasion's line is one of its words, so "1985 reunion" doesn't mention "Reunion 1985".
- In "X of Y", X and Y may be several words and have an "of" or a "to" of their own, but only the occasion's words are turned around. So "wedding cake of Ruth" doesn't mention Ruth's wedding.
- A yearly occasion is only used once something else says how early the picture can be. It may be "about" its day, but one that's "before" or "after" it can't be read.

Names:
- A year is from 1826 to this year. Two digits mean the latest such year, and 03-04-05 may also have its year first.
- A date that begins with four digits of year is year, month, day. Seasons aren't read.
- Loosening words add up, as in "before c. 1980", but "about" counts once. "After 1970 - before 1980" is 1970 to 1980. "Before" and "after" make one range of a date's readings.
- In "June c. 1975" or "June pre-1980", the whole year is loosened. In "June-ish 1975", the month is.
- The ends of "12-03-2005 to 14-03-2005" are read in each way that puts them in order, and the stretch covers all of those.
- Either end of a stretch may leave out what they share: 14-21.07.1998, "1998-07-14 to 21", "July and August 1998", "1998 June-August", 1960-75, 1970s-80s. But the 21 of 1998-07-14-21 and the 14 of 14-21-07-1998 are counts.
- A day and month in digits may be either end of a stretch, as in "28.06 to 15.07.1998", if "to", "until" or "through" joins them to the other. "14 May 1998" is day first, and "May 14, 1998" month first. A last end like 8/21, which can only be month first, is read so after "14/5/1998" too.
- Two months joined by "and" or "&" are a stretch even across years, as in "June 1998 and July 1999".
- 2009-10 is also two years at either end of a stretch of years, as in "2007 to 2009-10", and after "about". 2009.10 and 2009/10 are October.
- A member of a series may be in digits, or be a stretch or a decade: "14, 15.06.1998", "14, 16-18 June 1998", "1960s, 1970s". Two digits are only a year there if it's the very next, as in "1974 or 75". A reading that makes no series is kept beside the one that does.
- 10.11.12 after a day is its time, unless the two are written alike and a dash sets them apart, as in 13.06.05-20.06.05, or a comma does and only one number differs.
- 5-03-04-2005 is read both as 5-03-04, and as a count before 03-04-2005. IMG_1999_03_04_2005 is read both ways too. In a name, 03.04-2005 only gives its year.
- A day of six digits has to be a real day, with its day, its month or its year first. It shows that a time follows, but dates nothing itself. A day has only one time, so "2009-06-14 10.11.12 1945" ends in a year.
- IMG_1998, IMG_E1998, DJI_1998, SAM_1998 and Sam_1998 are counts, but "Sam 1998" has a year.
- A camera's capitals are A to Z, so NOËL1975 has a year. POST1975 and PRE_1975 are counts. So is Xmas1976 beside XMAS1975, since they make a run.
- "June's", "Aunt June" and "Tom and June" are people, but "May and June 1998" has months, and 1920x1080 is a size.
- In a name with a hash or a very long number, a date has to stand between spaces, or have a day in three parts.
- A date isn't used after "scan", "scanned", "copied" or the like, even as "Scan c. 1920", or on either side of "backup" or "import". It is used in "1974 scan" and "Scan of 1974", and a dated folder inside "Scans" or "Backup" dates its pictures.
- "Backups", "back-ups" and "back_up" mean "backup" too. A date right beside any spelling isn't used however old it is, so "Back up 1976" is like "Backup 1976".
- "Holiday 1998-06" is June, unless it's in a run with one like "Holiday 1998-13".
- The surveyed folder's own name is a clue, and those above it aren't. 1998/06/14 may be three folders.
- A picture with a date of its own settles which way its folder's date is read, unless another disagrees. How other names in the folder are written settles nothing, and no picture settles an occasion's date for the others.
- If pictures need their folder's or their occasion's date read in different ways, the first on each side is marked, and no date changes.

Inside pictures:
- A date has to be in EXIF's own form, "2004:06:14 23:30:00". Anything after the seconds is passed over. A good day with a blank or impossible time is no date.
- A picture has an exposure time if it has that field, whatever the value.
- A model ends at its first zero byte, or after 4,096 bytes, and the spaces around it are padding. One that's blank or cut off is "unnamed".
- Of a JPEG's EXIF blocks, the first that has a date counts. Of a HEIC's, only the first is read.
- A picture is taken for damaged, and has no date, if 64 MB have been read in search of one. What's skipped, such as the image itself, doesn't count.
- A picture that opens but can't be read is treated like one that can't be opened.

Cameras:
- "Wholly before 1990" goes by the days that fit all of the stronger clues, so a name's 1987 counts under her "about 1988".
- A camera's day that's set aside as a conflict still keeps its file out of a crowd. One that isn't used doesn't.
- A wrong or moved clock spoils the file time of a scan or an old print too. A clock that's moved by no days spoils none.
- "camera:", "wrong" and "was" may be in any letter case. Models that differ only in case are listed apart, but one line of her list covers both.
- A line like "camera: old.jpg = 1998" is still a picture's, unless a camera has that name.
- Two digits of year before "was" mean the latest such year that has begun, so a future year is written in full.

Neighbors:
- A run is in one folder, has one prefix, and skips no more than 20 numbers at a time. Pictures with the same number are taken in order of their names.
- Words before IMG, scan or the like don't part a run, unless one number comes twice under different words ("Mum scan 1", "Dad scan 1"). Then each wording is a run. So is each day of WhatsApp's pictures.
- Neighbors may give a day, with "probably", to a picture whose name has only a year, as when those on both sides were saved on one day.
- A yearly occasion doesn't narrow the neighbors that gave it its year. Nor does the file time of a picture with no year of its own, unless that's taken for its day.
- Where numbers and dates are out of order, that's a conflict, and the pictures between get nothing from their neighbors.
- If only yearly occasions, the days of file times, or names that say more than her date put two pictures out of order, both are marked, and no date changes.

File times:
- Days are in the local time zone. A name may be one day later than its file without a conflict.
- A file's time is the earlier of its birth and its last change. One before 1990 or after tomorrow is from a wrong clock, and isn't used.
- A file whose own name or camera gives the day that it was saved doesn't count toward a crowd.
- A file time becomes the date only if nothing is written, it's not on a copying day, the file brought it from another disk (or the disk keeps no births), and it isn't taken for a scan. In a run, it also has to be in step with the others.
- A date that's the same as its file's copying day is marked "probably", since it may be the day of an import.

Labels:
- A middle day that happens to be a copying day is still given, as when the range begins on that day.
- A range that's wholly after its file's time gets the middle of all of it, even if that's after today.
- A range that begins tomorrow, in a file that was saved tomorrow, is labeled with that day (rule 15).
- Readings that touch or overlap are still several, so their picture keeps its heading.
- A stretch whose ends could be day first or month first is one range, as in the report, so its label is the middle of all that it covers.

Files and questions:
- Pictures are known by their extensions. Hidden files and folders are skipped, and links are listed but not followed.
- Control characters, backslashes and bytes that aren't UTF-8 are shown as `\xNN`, and are written that way in the list.
- There are at most five questions. They count pictures that have two readings or a range of over 31 days, and never ask about one that she has dated.
- A question counts the others that some answer in its range would narrow, leaving out those of earlier questions. The count may be low in a run that's out of order, or beside a numbered picture that has no year of its own, but has a yearly occasion or an earlier file time than its neighbors suggest.
