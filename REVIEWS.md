# Reviews

## 8 January 2027, at 383cf54

I read the code, and ran the built program on:
- about 200 handwritten names, odd lists, links, pipes, time zones and a full disk
- the report's questions, answered and piped back in as the list
- the labels ticket's cases 1 to 5, and names with a tab, a line feed or bytes that aren't UTF-8
- 120,000 random names, with random file times and sound or damaged EXIF
- folders of up to 200,000 pictures

Nothing crashed or hung. The random folders' labels had every picture once, in the report's order. The heaviest survey was 50,000 pictures under two yearly occasions and a 70-year folder, at 7 seconds and 690 MB. I didn't try a real camera's files, or a picture that can't be opened.

### Bugs, worst first

Every file here was saved on a copying day, 12 March 2015. Each wrong answer came with no `!`, no "(probably)" and exit code 0.

1. **The short end of a day-first stretch is read month first.**
   - Input: the list has `canoe.jpg = 14/5/1998 to 6/8` and `Lake trip = 14/5/1998 to 6/8`. The name `fair 14.05.1998 to 06.08.jpg` does the same.
   - Right: a range that reaches 6 August 1998, or a refused line. Her date always wins, and a date that could be day first or month first keeps both readings (SPEC.md). Here the start can only be day first.
   - Got: "14 May 1998 to 8 June 1998" for all three, and `Lake trip/tent.jpg` is labeled "about 26 May 1998". `fair 14.05.1998 to 21.08.jpg` is just "14 May 1998".

2. **A camera's count is taken for a year, and beats the camera's own date.**
   - Input: a folder of `DSCI1950.JPG` to `DSCI1953.JPG`, each with an exposure time and 14 June 2008 inside.
   - Right: 14 June 2008, as `IMG_1950.JPG` gets, or at least a conflict. Every clue is true, so the range has to hold the real day (NOTES.md, rule 6).
   - Got: "1950", "1951", "1952" and "1953", each as a photograph of an old print. Canon's `CRW_1950` and `119-1975_IMG` go the same way, and the edited copy `IMG_1975-2-2.jpg` is "2 February 1975".

3. **In a stretch whose start leaves out the year, the start's month is taken for its day.**
   - Input: `fair 02.08.-21.08.1998.jpg` and `fair 28.06-15.07.1998.jpg`.
   - Right: ranges that hold 2 to 21 August 1998, and 28 June to 15 July 1998. NOTES.md says that either end may leave out what they share.
   - Got: "8 August 1998 to 21 August 1998" and "6 July 1998 to 15 July 1998".

4. **A second date is dropped without a word.**
   - Input: `trip 2004-06-14_2004-06-20/a.jpg`, the time and day `10-11-12_2004-06-14.jpg`, and the line `cake.jpg = 13.06.05 & 20.07.05`.
   - Right: a range that holds the second date, a conflict, or a refused line (NOTES.md, rules 1, 3 and 6).
   - Got: "14 June 2004" for the trip, "12 November 2010 or 11 October 2012 or 10 November 2012" for the picture from 2004, and "13 June 2005 or 5 June 2013" for the cake.

5. **The day of a scan becomes the picture's day if a word stands between.**
   - Input: `Scanned Image 2009-06-14.jpg` and `Scanned by Tom 14 June 2009/Gran.jpg`.
   - Right: "2015 or earlier". NOTES.md says that a date isn't used after "scanned" or the like.
   - Got: "14 June 2009" for both.

6. **One person's wedding dates another's, where their names differ only in vowel signs.**
   - Input: the list has `राम की शादी = 12 June 1976` (Ram's wedding), and the picture is `रीमा की शादी.jpg` (Rima's wedding).
   - Right: "2015 or earlier", since the name doesn't mention the occasion (NOTES.md, rule 8).
   - Got: "12 June 1976".

### For the owner to decide

These may be deliberate, but each could put a wrong date in the scrapbook. I saw them all.

Labels:
- **`--labels` never says what was left out.** The mistyped lines `scan14.jgp = 1975` and `Ruths weding = 1976` date nothing, and there's no message. Nor is there one for a picture that's a link, or a `dates.txt` that's a broken link. Only the report's LEFT OUT names these. The ticket asks for the same messages as before, but rule 10 says that she's told.
- **An "about" day may fit neither reading.** `trip 01-06-2005 to 03-06-2005.jpg` is 1 to 3 June, or 6 January to 6 March. Its label is "about 21 March 2005".
- An "about" day may be months after the file was saved. `IMG_0002.jpg`, numbered after a picture of 1 March 2015 and copied on the 12th, is "about 31 July 2015". That's NOTES.md's second open question.

Names, none of which gets a warning unless one is shown here:
- **Two digits of year never reach back over a century.** `Gran 14-06-25.jpg` is "25 June 2014", since the file time rules out 2025, and 1925 isn't considered.
- Some stretches are read in part. `30 June, 1 July 1998` is 1 July, `Sat 13 to Sun 21 June 1998` and `14 -21 June 1998` are 21 June, and `1974 or 76` and `1974-5` are 1974.
- Other words are passed over, so `roughly 1975` is "1975", and `not before 1980` is "1980 or earlier".
- `14 June 98.jpg` gives no clue. Saved alone on 6 May 2009, it's "6 May 2009 (probably)".
- `Ruth at the wedding of Bob.jpg` gets the day of Ruth's wedding.
- `Scans 2009/Gran.jpg` and `Scans/2009/Gran.jpg` are "2009", and files that an import named for its own day get that day.

Cameras, as README.md warns:
- A photographed print with no other clue gets the day it was photographed, a new `Our 1965 Mustang.jpg` is "1965", and a reset clock's "2 January 2000" is believed.

The list:
- `#1.jpg = 1975` is taken for a comment, even when there's such a picture.
- A `dates.txt` that links to a file in the folder is used, though the report says that it "wasn't followed". One that links out of the folder stops the survey, with advice about package.stet that she can't act on.
