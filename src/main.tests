// These tests run the real main on a simulated machine.
import file_details
import system
import server/scenarios { CommandResult, main_host, run_command, start_command, write_file }
import ./sample_files { Tags }

fn with_pictures(paths: [Str], scene: fn()) {
  scenarios.run(main, autostart: false, () => {
    for path in paths { save_picture(path, "") }
    scene()
  })
}

fn save_picture(path: Str, contents: [u8]) {
  write_file("pics/{path}", contents)
  main_host().run_function(() => {
    time = system.FileTime.from_seconds(1_426_161_600)  // 12 March 2015
    file_details.set_times(system.any_path("pics/{path}"), time, time) catch _ {
      panic("can't set a time")
    }
  })
}

test "prints a timeline" with scenarios {
  with_pictures(["03-04-2005.jpg", "cat.jpg", "Ann 1974 and Tom 1998.jpg"], () => {
    expect run_command("pics") == CommandResult {
      stdout: """
        3 pictures: 3 on the timeline, 0 not yet placed, 1 with conflicting clues.

        == TIMELINE ==

        1974 (probably)
          Ann 1974 and Tom 1998.jpg
              - Its name says 1974.
              ! Its name says 1998. That doesn't fit, and was set aside.
              - The file was saved on 12 March 2015, which only shows that it existed by then.

        4 March 2005 or 3 April 2005
          03-04-2005.jpg
              - Its name has "03-04-2005", which is 4 March 2005 or 3 April 2005.
              - The file was saved on 12 March 2015, which only shows that it existed by then.

        12 March 2015 (probably)
          cat.jpg
              - The file was saved on 12 March 2015, which may be the day it was taken.

        == CONFLICTING CLUES (marked ! above) ==

          Ann 1974 and Tom 1998.jpg, under "1974 (probably)"

        """,
    }
  })
}

test "a folder that can't be read" with scenarios {
  with_pictures(["a.jpg", "locked/b.jpg"], () => {
    expect run_command("x")
      == CommandResult { exit_code: 2, stderr: "when-was: \"x\": no such file or folder\n" }

    main_host()
      .run_function(() => file_details.chmod("pics/locked", 0) catch _ { panic("can't lock") })
    result = run_command("pics")
    expect result.exit_code == 1 and result.stdout.contains("  a.jpg\n")
    expect result.stdout.contains("  locked couldn't be read: access is denied.\n")
  })
}

test "a picture that can't be opened keeps its other clues" with scenarios {
  with_pictures(["a 1974.jpg"], () => {
    main_host()
      .run_function(() => file_details.chmod("pics/a 1974.jpg", 0) catch _ { panic("can't lock") })
    result = run_command("pics")
    expect result.exit_code == 1 and result.stdout.contains("\n1974\n  a 1974.jpg\n")
    expect result.stdout.contains(
      "      - It couldn't be opened to look for a date inside: access is denied.\n"
    )
  })
}

test "a reader that goes away ends the tool with 141" with scenarios {
  with_pictures(["a.jpg"], () => {
    process = start_command("pics")
    process.close_output()
    expect process.wait_for_exit(1m) == 141
  })
}

test "her list is dates.txt, or the file that she names" with scenarios {
  with_pictures(["a.jpg"], () => {
    write_file("pics/dates.txt", "a.jpg = 1974")
    write_file("other.txt", "a.jpg = 1975")
    expect run_command("pics").stdout
      .contains("\n1974\n  a.jpg\n      - You gave it the date 1974, on line 1")
    expect run_command("pics --list other.txt").stdout.contains("\n1975\n  a.jpg\n")
    expect run_command("pics --list none.txt")
      == CommandResult { exit_code: 2, stderr: "when-was: \"none.txt\": no such file or folder\n" }
  })
}

test "a mistake in her list stops the survey" with scenarios {
  with_pictures(["a.jpg"], () => {
    write_file("pics/dates.txt", "b.jpg = 1974\na.jpg")
    expect run_command("pics") == CommandResult {
      exit_code: 2,
      stderr: "when-was: line 1 of your list: there's no picture \"b.jpg\"\n"
        + "when-was: line 2 of your list: expected a name, an equals sign and a date\n",
    }
  })
}

test "so does a second date for a picture, by its other name" with scenarios {
  with_pictures(["box/dog.jpg"], () => {
    write_file("pics/dates.txt", "box/dog.jpg = 1998\ndog.jpg = 1999\n")
    expect run_command("pics") == CommandResult {
      exit_code: 2,
      stderr: "when-was: line 2 of your list: line 1 gives this picture a different date\n",
    }
  })
}

test "her list is read whatever ends its lines" with scenarios {
  end = each("\r", "\n", "\r\n")
  lines = ["# mine", "cake.jpg = c. 1975", "barn.jpg = 1974 or 1975", "snow.jpg = 2004-05"]
  list = lines.join(end) + end
  with_pictures(["cake.jpg", "barn.jpg", "snow.jpg"], () => {
    write_file("pics/dates.txt", list)
    printed = run_command("pics --crowd 3").stdout
    expect printed.starts_with(
      "3 pictures: 3 on the timeline, 0 not yet placed, 0 with conflicting"
    )
    expect printed.contains("\n1973 to 1977\n  cake.jpg\n")
    expect printed.contains("\n1974 to 1975\n  barn.jpg\n")
    expect printed.contains("\n2004 to 2005\n  snow.jpg\n")

    write_file("pics/dates.txt", "{list}fair = ~1975{end}")
    result = run_command("pics --crowd 3")
    expect result.exit_code == 2 and result.stdout == ""
    expect result.stderr.starts_with("when-was: line 5 of your list: \"~1975\" isn't a date")
  })
}

test "a crowd is a copying day" with scenarios {
  with_pictures(["a.jpg", "b.jpg", "c.jpg"], () => {
    expect run_command("pics --crowd 3").stdout == """
      3 pictures: 0 on the timeline, 3 not yet placed, 0 with conflicting clues.

      == COPYING DAYS ==

      Crowds of files were saved within minutes on these days, so their times are discounted.
        12 March 2015 (3 files)

      == NOT YET PLACED ==

      2015 or earlier
        a.jpg
        b.jpg
        c.jpg
            - The file was saved on 12 March 2015, a copying day, which only shows that it existed by then.

      """
    expect run_command("pics --crowd 1").exit_code == 2
  })
}

test "a question can be copied to her list and answered" with scenarios {
  with_pictures(["scan1.jpg", "scan2.jpg", "scan3.jpg"], () => {
    asked =
      run_command("pics").stdout.cut_text("== WORTH ASKING ABOUT ==\n").1 else panic("no questions")
    expect asked.ends_with(
      "  # This could help place 2 other pictures. So far: 2015 or earlier.\n  scan2.jpg =\n"
    )

    write_file("pics/dates.txt", "{asked.trim_end()} 1974\n")
    expect run_command("pics").stdout.contains("""
      1974 to 2015 (probably)
        scan3.jpg
            - It's numbered after scan2.jpg, which suggests 1974 or later.
      """)
  })
}

test "the timeline keeps a run in its order" with scenarios {
  with_pictures(["scan1 1968.jpg", "scan2.jpg", "scan3 1981.jpg"], () => {
    lines = run_command("pics").stdout
      .lines()
      .filter(line => line.starts_with("  scan"))
      .map(line => Text(line))
    expect lines == ["  scan1 1968.jpg", "  scan2.jpg", "  scan3 1981.jpg", "  scan2.jpg ="]
  })
}

test "the conflicts go by their earliest days, whether or not they're on the timeline"
    with scenarios {
  with_pictures(["1970/gate.jpg", "2003/pier 1999.jpg"], () => {
    write_file("pics/dates.txt", "gate.jpg = after 1980")
    expect run_command("pics").stdout.ends_with("""
      == CONFLICTING CLUES (marked ! above) ==

        1970/gate.jpg, under "1980 or later"
        2003/pier 1999.jpg, under "1999 (probably)"

      """)
  })
}

test "says when clues that each fit her date don't fit each other" with scenarios {
  paths: List<Str> = ["July 1998/a June 1998.jpg", "scan1 May 1998.jpg", "scan2 March 1998.jpg"]
  with_pictures(paths, () => {
    write_file("pics/dates.txt", "a June 1998.jpg = 1998\nscan1 May 1998.jpg = 1998")
    printed = run_command("pics").stdout
    expect printed.starts_with(
      "3 pictures: 3 on the timeline, 0 not yet placed, 3 with conflicting"
    )
    expect printed.count("      ! No one day fits all of these clues.\n") == 1
    expect printed.count(
      "! scan1 May 1998.jpg is numbered before scan2 March 1998.jpg, but their other clues put it after."
    ) == 2
  })
}

test "says why an occasion's date isn't used" with scenarios {
  with_pictures(["Ruth at Bob's wedding.jpg", "Ruth at Bob's wedding/cake.jpg"], () => {
    write_file("pics/dates.txt", "Ruth's wedding = 12 June 1976")
    expect run_command("pics --crowd 2").stdout.ends_with("""
      2015 or earlier
        Ruth at Bob's wedding.jpg
        Ruth at Bob's wedding/cake.jpg
            - The file was saved on 12 March 2015, a copying day, which only shows that it existed by then.
            - It may not be Ruth's wedding itself, so that date isn't used.

      == LEFT OUT ==

        Ruth's wedding is in your list, but no picture was matched to it.

      """)
  })
}

test "reads the dates inside, and her lines about cameras" with scenarios {
  with_pictures([], () => {
    write_file("pics/a.jpg", Tags {}.jpeg())
    write_file("pics/b.heic", Tags {}.heic())
    write_file("pics/c.nef", Tags {}.tiff())
    expect run_command("pics").stdout.contains("\n14 June 2004\n  a.jpg\n  b.heic\n  c.nef\n")

    write_file("pics/dates.txt", "camera: PowerShot A70 = 15 June 2004 was 15 June 2003")
    expect run_command("pics").stdout.contains("\n14 June 2003\n  a.jpg\n")

    for (list, line) in [
      ("camera: Brownie = wrong", 1),
      ("camera: PowerShot A70 = 2000 was 2004", 1),
      ("camera: PowerShot A70 = 03-04-2000 was 14 June 2004", 1),
      ("camera: PowerShot A70 = wrong\ncamera: PowerShot A70 = wrong", 2),
    ] {
      write_file("pics/dates.txt", list)
      result = run_command("pics")
      expect result.exit_code == 2 and result.stdout == ""
      expect result.stderr.starts_with("when-was: line {line} of your list: ")
    }
  })
}

test "labels a picture between two that a camera dated" with scenarios {
  with_pictures(["IMG_0002.jpg"], () => {
    save_picture("IMG_0001.jpg", Tags { taken: "2004:06:14 10:00:00" }.jpeg())
    save_picture("IMG_0003.jpg", Tags { taken: "2004:06:20 10:00:00" }.jpeg())
    expect run_command("pics --labels --crowd 3") == CommandResult {
      stdout: "14 June 2004\tIMG_0001.jpg\n"
        + "about 17 June 2004\tIMG_0002.jpg\n"
        + "20 June 2004\tIMG_0003.jpg\n",
    }
  })
}

test "a label isn't after the day that its file was saved, unless all of its range is"
    with scenarios {
  snow: List<Str> = ["snow February 2015.jpg", "snow March 2015.jpg", "snow April 2015.jpg"]
  with_pictures(snow + ["IMG_0002.jpg", "barn 2015.jpg"], () => {
    save_picture("IMG_0001.jpg", Tags { taken: "2015:03:01 10:00:00" }.jpeg())
    expect run_command("pics --labels") == CommandResult {
      stdout: "2015\tbarn 2015.jpg\n"
        + "about 14 February 2015\tsnow February 2015.jpg\n"
        + "1 March 2015\tIMG_0001.jpg\n"
        + "about 6 March 2015\tsnow March 2015.jpg\n"
        + "about 6 March 2015\tIMG_0002.jpg\n"
        + "about 15 April 2015\tsnow April 2015.jpg\t!\n",
    }

    expect run_command("pics").stdout
      .contains("\nMarch 2015 to December 2015 (probably)\n  IMG_0002.jpg\n")
  })
}

test "labels go by her list, wherever it is" with scenarios {
  (list, option) = each(("pics/dates.txt", ""), ("mine.txt", " --list mine.txt"))
  with_pictures(["Lake trip/tent.jpg", "canoe.jpg"], () => {
    write_file(list, "Lake trip = 14-21 July 1998\ncanoe.jpg = 14-21 July 1998\n")
    expect run_command("pics --labels --crowd 2{option}") == CommandResult {
      stdout: "14 July 1998 to 21 July 1998\tcanoe.jpg\nabout 17 July 1998\tLake trip/tent.jpg\n",
    }
  })
}

test "labels mark conflicts, and end with the pictures that aren't placed" with scenarios {
  paths: List<Str> = [
    "barn.jpg",
    "gate.jpg",
    "picnic 03-04-2005.jpg",
    "2003/pier 14 August 1999.jpg",
    "2003/beach June 1999.jpg",
  ]

  with_pictures(paths, () => {
    write_file("pics/dates.txt", "gate.jpg = after 1980")
    expect run_command("pics --labels") == CommandResult {
      stdout: "about 15 June 1999\t2003/beach June 1999.jpg\t!\n"
        + "14 August 1999 (probably)\t2003/pier 14 August 1999.jpg\t!\n"
        + "4 March 2005 or 3 April 2005\tpicnic 03-04-2005.jpg\n"
        + "1980 or later\tgate.jpg\n"
        + "2015 or earlier\tbarn.jpg\n",
    }
  })
}

test "names that mislead are labeled as README.md warns" with scenarios {
  paths: List<Str> = [
    "Washington D.C. 1980.jpg",
    "Tom aged 5, 16 June 1998.jpg",
    "roughly 1975.jpg",
    "dsci1950.jpg",
    "2009 scanned/a.jpg",
    "Bkup 2015/a.jpg",
  ]

  with_pictures(paths, () => {
    expect run_command("--labels pics") == CommandResult {
      stdout: "1950\tdsci1950.jpg\n"
        + "1975\troughly 1975.jpg\n"
        + "1978 to 1982\tWashington D.C. 1980.jpg\n"
        + "about 10 June 1998\tTom aged 5, 16 June 1998.jpg\n"
        + "2009\t2009 scanned/a.jpg\n"
        + "2015\tBkup 2015/a.jpg\n",
    }
  })
}

test "labels a picture with a tab in its name, and one that can't be opened" with scenarios {
  with_pictures(["a\tb.jpg", "fair 14 June 2004.jpg"], () => {
    main_host().run_function(() => file_details.chmod("pics/fair 14 June 2004.jpg", 0) catch _ {
      panic("can't lock")
    })

    expect run_command("pics --labels --crowd 2") == CommandResult {
      exit_code: 1,
      stdout: "14 June 2004\tfair 14 June 2004.jpg\n2015 or earlier\ta\\x09b.jpg\n",
      stderr: "when-was: some of the folder couldn't be read\n",
    }
  })
}

test "a folder with no pictures has no labels, but its list is still checked" with scenarios {
  with_pictures([], () => {
    write_file("pics/notes.txt", "")
    expect run_command("pics --labels") == CommandResult {}

    write_file("pics/dates.txt", "gone.jpg = 14 June 2004")
    expect run_command("pics --labels") == CommandResult {
      exit_code: 2,
      stderr: "when-was: line 1 of your list: there's no picture \"gone.jpg\"\n",
    }
  })
}

test "the help describes the labels" with scenarios {
  with_pictures([], () => {
    expect run_command("--help").stdout.contains("--labels     print only a line for each picture")
  })
}
