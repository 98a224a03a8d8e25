# When Was This Picture

Surveys a folder of family pictures on Linux, and gives each an honest range of dates. It weighs file names, folder names, numbered neighbors, your own list of dates and occasions, and file times. You get a timeline with plain reasons, any conflicts, and the few pictures that are most worth dating by hand. It only reads.

    stet build && cp tmp/main tmp/when-was
    tmp/when-was [--list FILE] [--crowd N] FOLDER

## An example

    mkdir -p "tmp/Pictures/Ruth's wedding" && cd tmp/Pictures
    touch -d '2015-03-12 10:00' "Ruth's wedding/cake.jpg" 'picnic 03-04-2005.jpg' scan1.jpg scan2.jpg scan3.jpg scan4.jpg
    printf '%s\n' "Ruth's wedding = 12 June 1976" 'scan1.jpg = 1968' > dates.txt
    ../when-was .

Among other things, that prints:

    1968 to 2015 (probably)
      scan2.jpg
      scan3.jpg
      scan4.jpg
          - It's numbered after scan1.jpg, which suggests 1968 or later.
          - The file was saved on 12 March 2015, a copying day, which only shows that it existed by then.

    4 March 2005 or 3 April 2005
      picnic 03-04-2005.jpg

      # This could help place 2 other pictures. So far: 1968 to 2015 (probably).
      scan3.jpg =

## Your list

Put it in `dates.txt` in the folder, or name it with `--list`.

    # A picture, by its path, or by its name if no other has that name.
    Shoebox/scan014.jpg = about 1975

    # An occasion dates each picture or folder whose name mentions it.
    Ruth's wedding = 12 June 1976
    Lake trip = 14-21 July 1998

    # With no year, it comes around every year.
    Christmas = 25 December

A date may also be written as `1998`, `June 1998`, `1998-06-14`, `14/6/1998`, `1970s`, `1974 to 1978`, `before 1980` or `after 1980`.

## When a name mentions an occasion

The rule is the same for pictures and folders, and for yearly occasions.

- The occasion's words have to stand together, in the order that a line of your list has them. Punctuation, little words (the, and, of, at, in, to, 's) and numbers such as "5th" or "1976" may come between. So `Tom's 5th birthday` mentions Tom's birthday, and `Tom at Ann's birthday` doesn't.
- "X of Y" and "X to Y" also count as "Y X", in a name or in your list, as in `the wedding of Ruth` or `trip to the lake`.
- That place in the name doesn't count if the word just before or after it is "anniversary", "eve", "before" or "after", again skipping little words and numbers. An occasion may still have such a word in its own name, as `Christmas Eve = 24 December` does.

Where a name has all of an occasion's words but doesn't mention it, the occasion gives no date and no conflict from that name. If the picture is matched to no occasion at all, its reasons say, once for each such occasion:

    - It may not be Ruth's wedding itself, so that date isn't used.

If it was meant, add a line in the name's own words, such as `Ruth and Tom's wedding = 12 June 1976`.

No rule will understand every caption, and this one only looks at where the words stand. It still takes `Ruth at the wedding of Bob` and `Ruth's wedding dress in the attic` for Ruth's wedding, and passes over `Eve at Ruth's wedding`. Give such a picture its own date in your list.

## How clues are weighed

Strongest first: your date for the picture, your occasions, its name, and its folders from the nearest outward. Then come its neighbors, its file time and yearly occasions. A weaker clue narrows the range if it fits. If it doesn't, it's set aside and marked `!`. Clues that each fit the range but not each other are marked too, as when you say 1998, the name says June and the folder says July. A date that rests on a conflict, a neighbor, a yearly occasion or a file time that was taken for the day says "(probably)".

A day on which 5 files were saved within 5 minutes is a copying day, and only shows that its pictures existed by then. If a camera's bursts are taken for copies, raise the 5 files with `--crowd`.

The exit code is 0, or 1 if part of the folder couldn't be read, 2 for a mistake in the command or the list, and 3 if output was lost.

## What's proved, and what's tested

Proved:
- Once your date is attached to a picture, other clues can only choose among its readings. They can't move or narrow it.
- Weighing a clue never adds a day, and never loses one that the clue allows. So a second reading stays until something rules it out.
- Each clue that's weighed is recorded, as a conflict exactly when it shares no day with the range so far. A conflict changes nothing.
- A file time can only drop a reading, or cut whole years off its end, so it can't pick a day out of a year. The one exception is a file time that's classed as lone, for a picture with no earlier clue.
- If the pictures of a run were taken in order, and their own clues are true, the bounds that they set for each other hold the real days.
- In a sorted list of file times, no crowd is missed.
- No file is written, renamed or removed. The runtime enforces that too.

Only tested: reading dates, numbers and your list; finding the files; classing their times; matching occasions; applying the neighbors' bounds; choosing the questions; and the wording, including that a year is shown as a year and that each conflict is printed. The tests also make up family histories, and check that true clues always give a range that holds the real day.

200,000 pictures took under 3 seconds and 340 MB.
