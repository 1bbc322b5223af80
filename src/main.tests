// These tests run the real main and the real Rust module, with a simulated disk and clock.
import file_details
import io
import server/scenarios {
  CommandResult, check_all_or_nothing, main_host, read_file, remove_file, set_disk_fault, wait,
  write_file,
}
import ./scenes/helpers {
  CommandLine, Upload, at_corner, converted, cut_short, earlier_report, evening_report,
  expect_office_as_it_was, expect_refusal, expect_report, expected, first_part, last_row,
  observations, observe, publish, replace_folder, report_header, report_on_first_part,
  report_on_observations, reporting, said, saving_as, watching, with_campaign, with_evening,
}

with scenarios

test "a report has every benchmark that's published or observed" {
  with_campaign(() => {
    io.rename("camp/published.csv", "published.csv")
    write_file(
      "published.csv",
      "benchmark,height\nA,116.01\nB,215.7\nC,316.28\nD,416.1\nE,516\nG,616\n",
    )
    observe(
      "day1.csv",
      """
        C,40.5,-105.5,299.94
        A,40,-106,100.03
        B,40.25,-105.875,199.94
        F,40,-105.75,500
        G,42,-106,600

        """,
    )
    observe(
      "day2.csv",
      """
        A,40,-106,100.04
        B,40.25,-105.875,199.95
        C,40.5,-105.5,299.944
        D,41,-105.25,400
        F,40,-105.75,500.01

        """,
    )
    ended = CommandLine { report: true, published: "published.csv" }.run()
    expect ended.stdout == report_header + """
      A,2,2,0.0100,116.0350,116.0100,0.0250,exceeds_tolerance,0.0200,0.0050,
      B,2,2,0.0100,215.7200,215.7000,0.0200,ok,0.0200,0.0000,
      C,2,2,0.0040,316.2420,316.2800,-0.0380,exceeds_tolerance,0.0200,-0.0580,suspect
      D,1,1,,416.0001,416.1000,-0.0999,exceeds_tolerance,0.0200,-0.1199,occupy
      E,0,0,,,516.0000,,not_seen,,,occupy
      F,2,2,0.0100,516.4050,,,unpublished,,,
      G,0,0,,,616.0000,,outside_grid,,,

      """
    expect ended.stderr == "\"day1.csv\": G: 42.000000000, -106.000000000 is outside the grid\n"
    expect ended.exit_code == 0
  })
}

test "a report sets aside the occupations that stray, and names each" {
  with_campaign(() => {
    publish("A,116\nB,116\nC,116\nD,116\nE,116\nF,116\n")
    rows = at_corner("A", "100 100.04")
      + at_corner("B", "100 100.0401")
      + at_corner("C", "100 102 100.01")
      + at_corner("D", "99.9 100 100.1")
      + at_corner("E", "99.9 100 100.01 100.3")
      + at_corner("F", "100 100.002 100.004 100.06 100.5")
    observe("day1.csv", rows)
    messages = expect_report("""
      A,2,2,0.0400,116.0200,116.0000,0.0200,ok,0.0050,0.0150,
      B,2,0,0.0401,,116.0000,,conflicting,,,occupy
      C,3,2,2.0000,116.0050,116.0000,0.0050,ok,0.0050,0.0000,
      D,3,1,0.2000,116.0000,116.0000,0.0000,ok,0.0050,-0.0050,occupy
      E,4,2,0.4000,116.0050,116.0000,0.0050,ok,0.0050,0.0000,occupy
      F,5,3,0.5000,116.0020,116.0000,0.0020,ok,0.0050,-0.0030,
      """)
    expect messages == """
      "day1.csv": B: a leveled height of 116.0000 is set aside
      "day1.csv": B: a leveled height of 116.0401 is set aside
      "day1.csv": C: a leveled height of 118.0000 is set aside
      "day1.csv": D: a leveled height of 115.9000 is set aside
      "day1.csv": D: a leveled height of 116.1000 is set aside
      "day1.csv": E: a leveled height of 115.9000 is set aside
      "day1.csv": E: a leveled height of 116.3000 is set aside
      "day1.csv": F: a leveled height of 116.0600 is set aside
      "day1.csv": F: a leveled height of 116.5000 is set aside

      """
  })
}

test "each repeat of a row that isn't used gets a message" {
  with_campaign(() => {
    observe("day1.csv", at_corner("A", "100 102 102") + "A,42,-106,100\n")
    observe("day2.csv", at_corner("A", "102 100.01") + "A,42,-106,100\n")
    messages = expect_report("""
      A,3,2,2.0000,116.0050,116.0100,-0.0050,ok,,,
      B,0,0,,,215.7000,,not_seen,,,occupy
      """)
    expect messages == """
      "day1.csv": A: a leveled height of 118.0000 is set aside
      "day1.csv": A: a leveled height of 118.0000 is set aside
      "day1.csv": A: 42.000000000, -106.000000000 is outside the grid
      "day2.csv": A: a leveled height of 118.0000 is set aside
      "day2.csv": A: 42.000000000, -106.000000000 is outside the grid

      """
  })
}

test "a report rounds the halves of a height and of the bias up" {
  with_campaign(() => {
    publish("A,0\nB,116.0003\nC,115.9811\nD,116.0212\n")
    observe("day1.csv", "A,40,-106,-16.0001\nB,40,-106,100\nC,40,-106,100\nD,40,-106,100\n")
    observe(
      "day2.csv",
      "A,40,-106,-16.0002\nB,40,-106,100.0001\nC,40,-106,100.002\nD,40,-106,100.002\n",
    )
    messages = expect_report("""
      A,2,2,0.0001,-0.0001,0.0000,-0.0001,ok,-0.0001,0.0000,
      B,2,2,0.0001,116.0001,116.0003,-0.0002,ok,-0.0001,-0.0001,
      C,2,2,0.0020,116.0010,115.9811,0.0199,ok,-0.0001,0.0200,
      D,2,2,0.0020,116.0010,116.0212,-0.0202,exceeds_tolerance,-0.0001,-0.0201,suspect
      """)
    expect messages == ""
  })
}

test "a report counts a row once, however it's copied or spelled" {
  with_campaign(() => {
    publish("A,116.01\nB,215.7\nC,316.2\n")
    for name in ["day1.csv", "day1 (copy).CSV"] {
      observe(name, "A,40,-106,100\nB,40.25,-105.875,199.93\nC,40.5,-105.5,300\nA,40,-106,100\n")
    }

    respelled = """
      Ellipsoidal_Height,benchmark,longitude,latitude
      1.0000004e2,A,254,40.0000000004
      199.93,B,-105.875,40.250000001
      300.01,C,-105.5,40.5
      300,C,105.5,40.5

      """
    write_file("camp/day2.csv", respelled.replace("\n", "\r\n"))
    messages = expect_report("""
      A,1,1,,116.0000,116.0100,-0.0100,ok,,,occupy
      B,2,2,0.0000,215.7050,215.7000,0.0050,ok,,,
      C,2,2,0.0100,316.3050,316.2000,0.1050,exceeds_tolerance,,,
      """)
    expect messages == "\"day2.csv\": C: 40.500000000, 105.500000000 is outside the grid\n"
  })
}

test "a report only reads observation files, and not their results" {
  with_campaign(() => {
    publish("A,116.01\n")
    observe("day1.csv", at_corner("A", "100"))
    observe("day2-fixed.csv", at_corner("A", "100.006"))
    stale =
      "A,40.000000000,-106.000000000,102.0000,-16.0000,118.0000,116.0100,1.9900,exceeds_tolerance"
    for day in 1..=2 {
      write_file("camp/results/day{day}.csv", "{expected.lines()[0]}\n{stale}\n")
    }

    observe(".day3.csv", at_corner("A", "100.01"))
    write_file("camp/~$day1.csv", "x")
    observe("old/day0.csv", at_corner("A", "100.02"))
    observe("older.csv/day0.csv", at_corner("A", "100.02"))
    observe("day4.csv.part", at_corner("A", "100.03"))
    expect expect_report("A,2,2,0.0060,116.0030,116.0100,-0.0070,ok,,,") == ""
  })
}

test "a report whose rows are all outside the grid lists the benchmarks, in order of their bytes" {
  with_campaign(() => {
    publish("a1,1\nÉ1,2\nB2,3\n\"B, north\",4\nB10,-5\n")
    observe("day1.csv", "B2,42,-106,400\n")
    messages = expect_report("""
      "B, north",0,0,,,4.0000,,not_seen,,,occupy
      B10,0,0,,,-5.0000,,not_seen,,,occupy
      B2,0,0,,,3.0000,,outside_grid,,,
      a1,0,0,,,1.0000,,not_seen,,,occupy
      É1,0,0,,,2.0000,,not_seen,,,occupy
      """)
    expect messages == "\"day1.csv\": B2: 42.000000000, -106.000000000 is outside the grid\n"
  })
}

const nothing_to_report = "heights: \"camp\": there are no observations to report\n"

test "a report that finds no observation files is neither printed nor saved" {
  with_campaign(() => {
    write_file("latest.csv", earlier_report)
    write_file(each("camp/notes.txt", "camp/week1/day1.csv", "camp/old.csv/day1.csv"), observations)
    line = each(reporting, saving_as("latest.csv"), saving_as("new.csv"))
    expect line.run() == CommandResult { exit_code: 1, stderr: nothing_to_report }
    expect read_file("latest.csv") == earlier_report and read_file("new.csv") is none
  })
}

test "a report that leaves every file out says why, and is neither printed nor saved" {
  with_campaign(() => {
    write_file("latest.csv", earlier_report)
    observe("day1.csv", "A,40,-106,10")
    observe("day2.csv", "")
    left_out = """
      "day1.csv": left out: {cut_short}. If it's complete, add a line break
      "day2.csv": left out: it has no observations

      """
    expect each(reporting, saving_as("latest.csv")).run()
      == CommandResult { exit_code: 1, stderr: left_out + nothing_to_report }
    expect read_file("latest.csv") == earlier_report
  })
}

test "a report leaves out the whole of a file that has a mistake" {
  with_campaign(() => {
    write_file("camp/day1.csv", first_part)
    observe("day2.csv", "B,40.25,-105.875,199.93\nA,40,-106,100.0")
    observe("day3.csv", "A,40,-106,100.01\nN,91,-106,100\n")
    observe("day4.csv", "")
    expect expect_report(report_on_first_part, exit_code: 3) == """
      "day2.csv": left out: {cut_short}. If it's complete, add a line break
      "day3.csv": left out: line 3: latitude should be from -90 to 90 degrees
      "day4.csv": left out: it has no observations

      """
  })
}

test "a report leaves out a file that can't be read" {
  with_campaign(() => {
    write_file("camp/day2.csv", first_part)
    reason = each("access is denied", "no such file")
    if reason == "access is denied" {
      write_file("camp/day1.csv", observations)
      main_host().edit_disk(disk => { disk.denied = ["camp/day1.csv"] })
    } else {
      file_details.make_symlink("uploads/day1.csv", "camp/day1.csv")
    }

    messages = expect_report(report_on_first_part, exit_code: 3)
    expect messages.starts_with(`"day1.csv": left out: `) and messages.contains(reason)
  })
}

test "a report leaves out a file for as long as it's known to be open for writing" {
  with_campaign(() => {
    write_file("camp/day2.csv", first_part)
    upload = each(Upload.all)
    file = upload.begin()
    file.add(observations)
    if upload is :other_users {
      expect expect_report(report_on_observations) == ""
    } else {
      expect expect_report(report_on_first_part, exit_code: 3)
        == "\"day1.csv\": left out: it's open for writing\n"
    }

    file.close()
    expect expect_report(report_on_observations) == ""
  })
}

test "a report doesn't wait for a file to settle" {
  with_campaign(() => {
    write_file("camp/day1.csv", observations)
    expect reporting.start().wait_for_exit(100ms) == 0
  })
}

test "whenever a file is renamed or sent again, a report has all of it or says that it has none" {
  with_campaign(() => {
    write_file("camp/day1.csv", observations)
    is_renamed = each(false, true)
    (ended, true) = reporting.run_interrupted(() => {
      if is_renamed {
        io.rename("camp/day1.csv", "camp/day2.csv")
        return none
      }

      file = io.open_to_write("camp/day1.csv")
      file.resize(0)
      file.add(first_part)
      some(file)  // It stays open until the report has ended.
    }) else return

    if ended.exit_code == 0 {
      expect ended.stdout == "{report_header}{report_on_observations}\n"
    } else {
      expect ended.exit_code == 1 and ended.stderr.starts_with(`"day1.csv": left out: `)
      expect ended.stdout == "" and ended.stderr.ends_with(nothing_to_report)
    }
  })
}

test "whenever the folder is replaced, a report is on one campaign, or isn't printed" {
  with_campaign(() => {
    io.rename("camp/published.csv", "published.csv")
    write_file("camp/day1.csv", first_part)
    observe("day2.csv", last_row)
    line = CommandLine { report: true, published: "published.csv" }
    (ended, true) = line.run_interrupted(() => {
      replace_folder()
      observe("day1.csv", at_corner("A", "101"))
      observe("day2.csv", at_corner("B", "102"))
    }) else return

    if ended.exit_code == 0 {
      next_campaign = """
        A,1,1,,117.0000,116.0100,0.9900,exceeds_tolerance,,,occupy
        B,1,1,,118.0000,215.7000,-97.7000,exceeds_tolerance,,,occupy
        """
      expect [report_on_observations, next_campaign].any(lines => {
        ended.stdout == "{report_header}{lines}\n"
      })
    } else {
      expect ended.exit_code == 1 and ended.stdout == ""
    }
  })
}

test "whenever another copy starts during a report, it writes the results once" {
  with_campaign(() => {
    write_file("camp/day1.csv", observations)
    (ended, true) = reporting.run_interrupted(() => {
      watcher = watching.start()
      wait(3s)
      expect said(watcher) == converted and watcher.exit_code() is none
    }) else return

    expect ended == CommandResult { stdout: "{report_header}{report_on_observations}\n" }
    expect read_file("camp/results/day1.csv") == expected
  })
}

test "whatever another copy is doing, reports go ahead and don't disturb it" {
  with_campaign(() => {
    write_file("camp/day1.csv", observations)
    (watcher, _) = watching.start_interrupted(() => {
      for report in [reporting.start(), reporting.start()] {
        expect report.wait_for_exit(1s) == 0
        expect report.stdout() == "{report_header}{report_on_observations}\n"
      }
    })

    wait(2m)
    expect said(watcher) == converted and read_file("camp/results/day1.csv") == expected
  })
}

test "whatever fails, a report is right for the files that it used, and changes nothing" {
  with_campaign(() => {
    (ended, right_report) = reporting.report_under_faults()
    expect if ended.exit_code is 0 | 3 { right_report == ended.stdout } else { ended.stdout == "" }
  })
}

test "a report is saved in place of being printed, with the same messages and exit code" {
  with_evening(() => {
    is_complete = each(true, false)
    if not is_complete { observe("day3.csv", "B,40.25,-105.875,19") }
    printed = reporting.run()
    expect printed.stdout == evening_report and printed.exit_code == if is_complete { 0 } else { 3 }
    expect printed.stderr.contains(if is_complete { "set aside" } else { "day3.csv" })

    file = each("office/latest.csv", "report.csv", "./office/./new.csv", "camp/../camp.csv")
    expect saving_as(file).run() == CommandResult { ..printed, stdout: "" }
    expect read_file(file.replace("camp/../", "").replace("./", "")) == evening_report
  })
}

test "the same command line serves every evening, even if the report gets shorter" {
  with_evening(() => {
    expect saving_as("office/latest.csv").run().exit_code == 0
    remove_file("camp/day2.csv")
    write_file("camp/day1.csv", first_part)
    expect saving_as("office/latest.csv").run() == CommandResult {}
    expect read_file("office/latest.csv") == "{report_header}{report_on_first_part}\n"
    expect io.list_names("office") == ["latest.csv"]
  })
}

test "a report is saved where a link leads, and the link stays" {
  with_evening(() => {
    if each(false, true) { remove_file("office/latest.csv") }
    file_details.make_symlink("office/latest.csv", "link.csv")
    expect saving_as("link.csv").run().exit_code == 0
    expect read_file("office/latest.csv") == evening_report
    expect file_details.link_target("link.csv") == "office/latest.csv".bytes
  })
}

fn expect_not_saved(file: Str, reason: Str) {
  ended = saving_as(file).run()
  message = ended.stderr.lines().last() else panic("there's no message")
  expect message.starts_with("heights: \"{file}\": the report can't be saved: ")
  expect message.contains(reason) and ended.exit_code == 1 and ended.stdout == ""
}

test "a report that can't be saved says why, even if it also left a file out" {
  with_evening(() => {
    if each(false, true) { observe("day3.csv", "") }
    for folder in ["office", "office/", "."] { expect_not_saved(folder, "it's a folder") }
    expect_not_saved("office/nowhere/report.csv", "no such file or folder")
    expect_not_saved("office/latest.csv/report.csv", "it isn't a folder")

    main_host().edit_disk(disk => { disk.denied = ["office/latest.csv"] })
    expect_not_saved("office/latest.csv", "access is denied")
    main_host().edit_disk(disk => { disk.denied = [] })

    set_disk_fault(:full)
    expect_not_saved("office/latest.csv", "full")
    expect_not_saved("office/new.csv", "full")
    expect_office_as_it_was()
  })
}

fn campaign_entries() -> List<io.Entry> { io.list("camp") + io.list("camp/results") }

test "a report isn't saved in the campaign folder, however it's named" {
  with_evening(() => {
    write_file("camp/results/day1.csv", expected)
    file_details.make_symlink("camp", "current")
    file_details.make_symlink("camp/day1.csv", "first.csv")
    file_details.make_symlink("camp/new.csv", "next.csv")
    file_details.make_symlink("next.csv", "later.csv")
    before = campaign_entries()
    file = each(
      "camp/report.csv",
      "camp/.report.txt",
      "camp/day1.csv",
      "camp/published.csv",
      "camp/results/day1.csv",
      "camp/results/day2.csv",
      "office/../camp/report.csv",
      "current/report.csv",
      "first.csv",
      "next.csv",
      "later.csv",
    )
    expect_not_saved(file, "it's in the campaign folder")
    expect campaign_entries() == before
  })
}

test "a report isn't saved over the published heights" {
  with_evening(() => {
    remove_file("camp/published.csv")
    file_details.make_symlink("office/latest.csv", "link.csv")
    published = each("office/latest.csv", "link.csv")
    output = each("office/latest.csv", "link.csv")
    line = CommandLine { report: true, published, output }
    expect_refusal(line, 1, "it would replace the published heights")
    expect_office_as_it_was()
  })
}

test "through a kill, a power cut or a failing disk, a report is saved whole or not at all" {
  with_campaign(() => {
    // With one observation file, a fault that leaves it out can't make a different report.
    write_file("camp/day1.csv", observations)
    if each(false, true) { write_file("latest.csv", earlier_report) }
    check_all_or_nothing(saving_as("latest.csv").arguments())
  })
}

test "whatever fails, a saved report is right for the files that it used" {
  with_campaign(() => {
    write_file("latest.csv", earlier_report)
    (ended, right_report) = saving_as("latest.csv").report_under_faults()
    saved = read_file("latest.csv") else panic("the file is gone")
    expect right_report == saved or (ended.exit_code is not 0 | 3 and saved == earlier_report)
    expect ended.stdout == ""
  })
}

test "wherever a save is interrupted, its file is whole, and other copies can save and convert" {
  with_evening(() => {
    line = saving_as("office/latest.csv")
    looser_report = evening_report.replace("exceeds_tolerance", "ok")
    (ended, true) = line.run_interrupted(() => {
      expect [earlier_report, evening_report].any(whole => read_file("office/latest.csv") == whole)
      watcher = watching.start()
      expect CommandLine { ..line, tolerance: "0.03" }.run().exit_code == 0
      expect read_file("office/latest.csv") == looser_report
      wait(3s)
      expect said(watcher).count(": converted") == 2 and watcher.exit_code() is none
    }) else return

    expect ended.exit_code == 0 and io.list_names("office") == ["latest.csv"]
    expect [evening_report, looser_report].any(whole => read_file("office/latest.csv") == whole)
  })
}
