# Notes

## Rules that must always hold
README.md's limits say where the program is known to fall short of these.

1. A date that I give a picture always wins.
2. A date that could be day first or month first keeps both readings until other evidence settles it.
3. When clues disagree, I'm shown the disagreement.
4. A picture known only by its year is never given a day.
5. The day that my files were copied is never passed off as the day of a picture. Nor is a date that's taken for a backup's or a scan's, and a time of day or a camera's count, in the forms that README.md gives, is never taken for its year.
6. If the clues are true, the real date is inside the range that I'm given. So a word that loosens a date never takes a day away from it.
7. My pictures are never changed. A new "last read" time doesn't count.
8. An occasion dates only the pictures whose name or folder mentions it, by the rule in README.md, and their neighbors through them.
9. No line of my list, and no date of taking that's found inside a picture, is left unused without my being told.
10. No picture's contents, however damaged, can stop or hang the survey.
11. With `--labels`, every picture has exactly one line. The day in an "about" label is inside that picture's range, and is never after a file time that's used, unless the whole range is.

## Other rules
Her list:
- Her date only says "probably" if one of its readings was dropped, by a guess or amid a conflict.
- A sign after a date (1975+), a ~ anywhere in it, or anything after a picture's name can't be read. A sentence's punctuation is passed over, so "1975?" is 1975.
- Lines with the same words in any order are one occasion, which may be on any of their dates, and a name may follow the order of any. A reason gives a repeated date once, as it was first written.
- If "wedding" and "Ruth's wedding" both match, only the longer counts.
- A number in an occasion's line is one of its words, so "1985 reunion" doesn't mention "Reunion 1985".
- In "X of Y", X and Y may be several words and have an "of" or a "to" of their own, but only the occasion's words are turned around. So "wedding cake of Ruth" doesn't mention Ruth's wedding.
- A yearly occasion is only used once something else says how early the picture can be. It may be "about" its day, but one that's "before" or "after" it can't be read.

Dates:
- A year is from 1826 to this year. Two digits mean the latest such year that has begun, even before a camera's "was".
- A date that begins with four digits of year is year, month, day, and 03-04-05 may also have its year first. Seasons aren't read.
- Digits that may be a day, or a count before a day, keep all their readings: 5-03-04-2005 and IMG_1999_03_04_2005. So do 14-06-09-1945 and IMG_2009-06-14-1945, though 1945 could be a time. In a name, 03.04-2005 only gives its year.
- 10.11.12 after a day is its time, unless the two are written alike and a dash sets them apart, as in 13.06.05-20.06.05, or a comma does and only one number differs. A day has only one time, so "2009-06-14 10.11.12 1945" ends in a year.
- Six digits show that a time follows only if they're a real day, with its day, its month or its year first. They date nothing themselves.
- Loosening words add up, as in "before c. 1980", but "about" counts once. "After 1970 - before 1980" is 1970 to 1980. "Before" and "after" make one range of a date's readings.
- In "June c. 1975" or "June pre-1980", the whole year is loosened. In "June-ish 1975", the month is.

Stretches and series:
- The ends of "12-03-2005 to 14-03-2005" are read in each way that puts them in order, and the stretch is one range that covers all of those.
- Either end may leave out what they share, as in 14-21.07.1998, "1998-07-14 to 21", "July and August 1998", "1998 June-August", 1960-75, 1970s-80s. But the 21 of 1998-07-14-21 and the 14 of 14-21-07-1998 are counts.
- A day and month in digits may be either end, as in "28.06 to 15.07.1998", if "to", "until" or "through" joins them to the other. "14 May 1998" is day first, and "May 14, 1998" month first. A last end like 8/21, which can only be month first, is read so after "14/5/1998" too.
- A way to read such an end that runs over New Year counts if it's at most 183 days, or if no way stays in one year. So "5/12/1998 to 6/1" keeps 5 December to 6 January, but "3/4/1998 to 2/5" is just 3 April to 2 May.
- Two months joined by "and" or "&" are a stretch even across years, as in "June 1998 and July 1999".
- 2009-10 is also two years at either end of a stretch of years, as in "2007 to 2009-10", and after "about". 2009.10 and 2009/10 are October.
- A member of a series may be in digits, or be a stretch or a decade: "14, 15.06.1998", "14, 16-18 June 1998", "1960s, 1970s". Two digits are only a year there if it's the very next, as in "1974 or 75". A reading that makes no series is kept beside the one that does.

Names:
- IMG_1998, IMG_E1998, DJI_1998, SAM_1998 and Sam_1998 are counts, but "Sam 1998" has a year. A camera's capitals are A to Z, so NOËL1975 has a year, and POST1975 and PRE_1975 are counts.
- A last number that could be a date is a count in a run of counts. So "Holiday 1998-06" isn't June beside "Holiday 1998-13", and Xmas1976 has no year beside XMAS1975.
- "June's", "Aunt June" and "Tom and June" are people, but "May and June 1998" has months, and 1920x1080 is a size.
- In a name with a hash or a very long number, a date has to stand between spaces, or have a day in three parts.
- However old a date is, it isn't used right after "scan", "scanned", "copied", "downloaded" or "imported", even as "Scan c. 1920", or on either side of "import" or any spelling of "backup", which include "backups", "back-ups" and "back_up". It is used in "1974 scan" and "Scan of 1974".

Folders:
- The surveyed folder's own name is a clue, and those above it aren't. 1998/06/14 may be three folders.
- A picture with a date of its own settles which way its folder's date is read, unless another disagrees. How other names in the folder are written settles nothing, and no picture settles an occasion's date for the others.
- If pictures need their folder's or their occasion's date read in different ways, the first on each side is marked, and no date changes.

Inside pictures:
- A date has to be in EXIF's own form, "2004:06:14 23:30:00". Anything after the seconds is passed over. A good day with a blank or impossible time is no date.
- A picture has an exposure time if it has that field, whatever the value.
- A model ends at its first zero byte, or after 4,096 bytes, and the spaces around it are padding. One that's blank or cut off is "unnamed".
- Of a JPEG's EXIF blocks, the first that has a date counts. Of a HEIC's, only the first is read.
- A picture is taken for damaged, and has no date, if 64 MB have been read in search of one. What's skipped, such as the image itself, doesn't count.
- A picture that opens but can't be read is treated like one that can't be opened.

Cameras:
- "Wholly before 1990" goes by the days that fit all of the stronger clues, so a name's 1987 counts under her "about 1988".
- A camera's day that's set aside as a conflict still keeps its file out of a crowd. One that isn't used doesn't.
- A wrong or moved clock spoils the file time of a scan or an old print too. A clock that's moved by no days spoils none.
- "camera:", "wrong" and "was" may be in any letter case. Models that differ only in case are listed apart, but one line of her list covers both.
- A line like "camera: old.jpg = 1998" is still a picture's, unless a camera has that name.

Neighbors:
- A run is in one folder, has one prefix, and skips no more than 20 numbers at a time. Pictures with the same number are taken in order of their names.
- Words before IMG, scan or the like don't part a run, unless one number comes twice under different words ("Mum scan 1", "Dad scan 1"). Then each wording is a run. So is each day of WhatsApp's pictures.
- Neighbors may give a day, with "probably", to a picture whose name has only a year, as when those on both sides were saved on one day.
- The file time of a picture with no year of its own doesn't narrow its neighbors, unless it's taken for its day.
- Where numbers and dates are out of order, that's a conflict, and the pictures between get nothing from their neighbors. If only yearly occasions, the days of file times, or names that say more than her date put two pictures out of order, both are marked, and no date changes.

File times:
- Days are in the local time zone. A name may be one day later than its file without a conflict.
- A file's time is the earlier of its birth and its last change. One before 1990 or after tomorrow is from a wrong clock, and isn't used.
- A file time becomes the date only if nothing is written, it's not on a copying day, the file brought it from another disk (or the disk keeps no births), and it isn't taken for a scan. In a run, it also has to be in step with the others.
- A date that's the same as its file's copying day is marked "probably", since it may be the day of an import.

Labels:
- A middle day is given even if it's a copying day or is after today. A range that begins tomorrow, in a file that was saved tomorrow, is labeled with that day (rule 11).
- Readings that touch or overlap are still several, so their picture keeps its heading.

Files and questions:
- Pictures are known by their extensions. Hidden files and folders are skipped, and a link to a picture or a folder is listed but not followed.
- Control characters, backslashes and bytes that aren't UTF-8 are shown as `\xNN`, and are written that way in the list.
- The questions count pictures that have two readings or a range of over 31 days, and never ask about one that she has dated.
- A question counts the others that some answer in its range would narrow, leaving out those of earlier questions. The count may be low in a run that's out of order, or beside a numbered picture that has no year of its own, but has a yearly occasion or an earlier file time than its neighbors suggest.
