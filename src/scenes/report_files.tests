// Which files a report uses, even as they change, or as another copy watches the folder.
import file_details
import io
import server/scenarios { CommandResult, main_host, read_file, wait, write_file }
import ./helpers {
  CommandLine, Upload, at_corner, converted, cut_short, earlier_report, expect_report, expected,
  first_part, last_row, observations, observe, publish, replace_folder, report_header,
  report_on_first_part, report_on_observations, reporting, said, saving_as, watching, with_campaign,
}

with scenarios

const nothing_to_report = "heights: \"camp\": there are no observations to report\n"

test "a report only reads observation files, and not their results" {
  with_campaign(() => {
    publish("A,116.01\n")
    observe("day1.csv", at_corner("A", "100"))
    observe("day2-fixed.csv", at_corner("A", "100.006"))
    stale =
      "A,40.000000000,-106.000000000,102.0000,-16.0000,118.0000,116.0100,1.9900,exceeds_tolerance"
    for day in 1..=2 {
      write_file("camp/results/day{day}.csv", "{expected.lines()[0]}\n{stale}\n")
    }

    observe(".day3.csv", at_corner("A", "100.01"))
    write_file("camp/~$day1.csv", "x")
    observe("old/day0.csv", at_corner("A", "100.02"))
    observe("older.csv/day0.csv", at_corner("A", "100.02"))
    observe("day4.csv.part", at_corner("A", "100.03"))
    expect expect_report("A,2,2,0.0060,116.0030,116.0100,-0.0070,ok,,,") == ""
  })
}

test "a report doesn't wait for a file to settle" {
  with_campaign(() => {
    write_file("camp/day1.csv", observations)
    expect reporting.start().wait_for_exit(100ms) == 0
  })
}

test "a report leaves out the whole of a file that has a mistake" {
  with_campaign(() => {
    write_file("camp/day1.csv", first_part)
    observe("day2.csv", "B,40.25,-105.875,199.93\nA,40,-106,100.0")
    observe("day3.csv", "A,40,-106,100.01\nN,91,-106,100\n")
    observe("day4.csv", "")
    expect expect_report(report_on_first_part, exit_code: 3) == """
      "day2.csv": left out: {cut_short}. If it's complete, add a line break
      "day3.csv": left out: line 3: latitude should be from -90 to 90 degrees
      "day4.csv": left out: it has no observations

      """
  })
}

test "a report leaves out a file that can't be read" {
  with_campaign(() => {
    write_file("camp/day2.csv", first_part)
    reason = each("access is denied", "no such file")
    if reason == "access is denied" {
      write_file("camp/day1.csv", observations)
      main_host().edit_disk(disk => { disk.denied = ["camp/day1.csv"] })
    } else {
      file_details.make_symlink("uploads/day1.csv", "camp/day1.csv")
    }

    messages = expect_report(report_on_first_part, exit_code: 3)
    expect messages.starts_with(`"day1.csv": left out: `) and messages.contains(reason)
  })
}

test "a report leaves out a file for as long as it's known to be open for writing" {
  with_campaign(() => {
    write_file("camp/day2.csv", first_part)
    upload = each(Upload.all)
    file = upload.begin()
    file.add(observations)
    if upload is :other_users {
      expect expect_report(report_on_observations) == ""
    } else {
      expect expect_report(report_on_first_part, exit_code: 3)
        == "\"day1.csv\": left out: it's open for writing\n"
    }

    file.close()
    expect expect_report(report_on_observations) == ""
  })
}

test "a report that finds no observation files is neither printed nor saved" {
  with_campaign(() => {
    write_file("latest.csv", earlier_report)
    write_file(each("camp/notes.txt", "camp/week1/day1.csv", "camp/old.csv/day1.csv"), observations)
    line = each(reporting, saving_as("latest.csv"), saving_as("new.csv"))
    expect line.run() == CommandResult { exit_code: 1, stderr: nothing_to_report }
    expect read_file("latest.csv") == earlier_report and read_file("new.csv") is none
  })
}

test "a report that leaves every file out says why, and is neither printed nor saved" {
  with_campaign(() => {
    write_file("latest.csv", earlier_report)
    observe("day1.csv", "A,40,-106,10")
    observe("day2.csv", "")
    left_out = """
      "day1.csv": left out: {cut_short}. If it's complete, add a line break
      "day2.csv": left out: it has no observations

      """
    expect each(reporting, saving_as("latest.csv")).run()
      == CommandResult { exit_code: 1, stderr: left_out + nothing_to_report }
    expect read_file("latest.csv") == earlier_report
  })
}

test "whenever a file is renamed or sent again, a report has all of it or says that it has none" {
  with_campaign(() => {
    write_file("camp/day1.csv", observations)
    is_renamed = each(false, true)
    (ended, true) = reporting.run_interrupted(() => {
      if is_renamed {
        io.rename("camp/day1.csv", "camp/day2.csv")
        return none
      }

      file = io.open_to_write("camp/day1.csv")
      file.resize(0)
      file.add(first_part)
      some(file)  // It stays open until the report has ended.
    }) else return

    if ended.exit_code == 0 {
      expect ended.stdout == "{report_header}{report_on_observations}\n"
    } else {
      expect ended.exit_code == 1 and ended.stderr.starts_with(`"day1.csv": left out: `)
      expect ended.stdout == "" and ended.stderr.ends_with(nothing_to_report)
    }
  })
}

test "a report leaves out a file that changes as it's read, and says so" {
  with_campaign(() => {
    observe("day1.csv", last_row)
    write_file("camp/day2.csv", first_part)
    (ended, _) = reporting.run_interrupted(() => write_file("camp/day1.csv", observations))
    if ended.exit_code == 0 {
      expect ended == CommandResult { stdout: "{report_header}{report_on_observations}\n" }
    } else {
      expect ended == CommandResult {
        exit_code: 3,
        stdout: "{report_header}{report_on_first_part}\n",
        stderr: "\"day1.csv\": left out: \"camp/day1.csv\": it has changed since it was read\n",
      }
    }
  })
}

test "whenever the folder is replaced, a report is on one campaign, or isn't printed" {
  with_campaign(() => {
    io.rename("camp/published.csv", "published.csv")
    write_file("camp/day1.csv", first_part)
    observe("day2.csv", last_row)
    line = CommandLine { report: true, published: "published.csv" }
    (ended, true) = line.run_interrupted(() => {
      replace_folder()
      observe("day1.csv", at_corner("A", "101"))
      observe("day2.csv", at_corner("B", "102"))
    }) else return

    if ended.exit_code == 0 {
      next_campaign = """
        A,1,1,,117.0000,116.0100,0.9900,exceeds_tolerance,,,occupy
        B,1,1,,118.0000,215.7000,-97.7000,exceeds_tolerance,,,occupy
        """
      expect [report_on_observations, next_campaign].any(lines => {
        ended.stdout == "{report_header}{lines}\n"
      })
    } else {
      expect ended.exit_code == 1 and ended.stdout == ""
    }
  })
}

test "whenever another copy starts during a report, it writes the results once" {
  with_campaign(() => {
    write_file("camp/day1.csv", observations)
    (ended, true) = reporting.run_interrupted(() => {
      watcher = watching.start()
      wait(3s)
      expect said(watcher) == converted and watcher.exit_code() is none
    }) else return

    expect ended == CommandResult { stdout: "{report_header}{report_on_observations}\n" }
    expect read_file("camp/results/day1.csv") == expected
  })
}

test "whatever another copy is doing, reports go ahead and don't disturb it" {
  with_campaign(() => {
    write_file("camp/day1.csv", observations)
    (watcher, _) = watching.start_interrupted(() => {
      for report in [reporting.start(), reporting.start()] {
        expect report.wait_for_exit(1s) == 0
        expect report.stdout() == "{report_header}{report_on_observations}\n"
      }
    })

    wait(2m)
    expect said(watcher) == converted and read_file("camp/results/day1.csv") == expected
  })
}

test "whatever fails, a report is right for the files that it used, and changes nothing" {
  with_campaign(() => {
    (ended, right_report) = reporting.report_under_faults()
    expect if ended.exit_code is 0 | 3 { right_report == ended.stdout } else { ended.stdout == "" }
  })
}
