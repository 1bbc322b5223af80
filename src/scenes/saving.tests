// With --output, a report is saved whole or not at all, and never where it would do harm.
import file_details
import io
import server/scenarios {
  CommandResult, check_all_or_nothing, main_host, read_file, remove_file, set_disk_fault, wait,
  write_file,
}
import ./helpers {
  CommandLine, earlier_report, evening_report, expect_office_as_it_was, expect_refusal, expected,
  first_part, observations, observe, report_header, report_on_first_part, reporting, said,
  saving_as, watching, with_campaign, with_evening,
}

with scenarios

fn expect_not_saved(file: Str, reason: Str) {
  ended = saving_as(file).run()
  message = ended.stderr.lines().last() else panic("there's no message")
  expect message.starts_with("heights: \"{file}\": the report can't be saved: ")
  expect message.contains(reason) and ended.exit_code == 1 and ended.stdout == ""
}

fn campaign_entries() -> List<io.Entry> { io.list("camp") + io.list("camp/results") }

test "a report is saved in place of being printed, with the same messages and exit code" {
  with_evening(() => {
    is_complete = each(true, false)
    if not is_complete { observe("day3.csv", "B,40.25,-105.875,19") }
    printed = reporting.run()
    expect printed.stdout == evening_report and printed.exit_code == if is_complete { 0 } else { 3 }
    expect printed.stderr.contains(if is_complete { "set aside" } else { "day3.csv" })

    file = each("office/latest.csv", "report.csv", "./office/./new.csv", "camp/../camp.csv")
    expect saving_as(file).run() == CommandResult { ..printed, stdout: "" }
    expect read_file(file.replace("camp/../", "").replace("./", "")) == evening_report
  })
}

test "the same command line serves every evening, even if the report gets shorter" {
  with_evening(() => {
    expect saving_as("office/latest.csv").run().exit_code == 0
    remove_file("camp/day2.csv")
    write_file("camp/day1.csv", first_part)
    expect saving_as("office/latest.csv").run() == CommandResult {}
    expect read_file("office/latest.csv") == "{report_header}{report_on_first_part}\n"
    expect io.list_names("office") == ["latest.csv"]
  })
}

test "a report is saved where a link leads, and the link stays" {
  with_evening(() => {
    if each(false, true) { remove_file("office/latest.csv") }
    file_details.make_symlink("office/latest.csv", "link.csv")
    expect saving_as("link.csv").run().exit_code == 0
    expect read_file("office/latest.csv") == evening_report
    expect file_details.link_target("link.csv") == "office/latest.csv".bytes
  })
}

test "a report that can't be saved says why, even if it also left a file out" {
  with_evening(() => {
    if each(false, true) { observe("day3.csv", "") }
    for folder in ["office", "office/", "."] { expect_not_saved(folder, "it's a folder") }
    expect_not_saved("office/nowhere/report.csv", "no such file or folder")
    expect_not_saved("office/latest.csv/report.csv", "it isn't a folder")

    main_host().edit_disk(disk => { disk.denied = ["office/latest.csv"] })
    expect_not_saved("office/latest.csv", "access is denied")
    main_host().edit_disk(disk => { disk.denied = [] })

    set_disk_fault(:full)
    expect_not_saved("office/latest.csv", "full")
    expect_not_saved("office/new.csv", "full")
    expect_office_as_it_was()
  })
}

test "a report isn't saved in the campaign folder, however it's named" {
  with_evening(() => {
    write_file("camp/results/day1.csv", expected)
    file_details.make_symlink("camp", "current")
    file_details.make_symlink("camp/day1.csv", "first.csv")
    file_details.make_symlink("camp/new.csv", "next.csv")
    file_details.make_symlink("next.csv", "later.csv")
    before = campaign_entries()
    file = each(
      "camp/report.csv",
      "camp/report.txt",
      "camp/.report.txt",
      "camp/day1.csv",
      "camp/published.csv",
      "camp/results/day1.csv",
      "camp/results/day2.csv",
      "office/../camp/report.csv",
      "current/report.csv",
      "first.csv",
      "next.csv",
      "later.csv",
    )
    expect_not_saved(file, "it's in the campaign folder")
    expect campaign_entries() == before
  })
}

test "a report isn't saved over the published heights" {
  with_evening(() => {
    remove_file("camp/published.csv")
    file_details.make_symlink("office/latest.csv", "link.csv")
    published = each("office/latest.csv", "link.csv")
    output = each("office/latest.csv", "link.csv")
    line = CommandLine { report: true, published, output }
    expect_refusal(line, 1, "it would replace the published heights")
    expect_office_as_it_was()
  })
}

test "through a kill, a power cut or a failing disk, a report is saved whole or not at all" {
  with_campaign(() => {
    // With one observation file, a fault that leaves it out can't make a different report.
    write_file("camp/day1.csv", observations)
    if each(false, true) { write_file("latest.csv", earlier_report) }
    check_all_or_nothing(saving_as("latest.csv").arguments())
  })
}

test "whatever fails, a saved report is right for the files that it used" {
  with_campaign(() => {
    write_file("latest.csv", earlier_report)
    (ended, right_report) = saving_as("latest.csv").report_under_faults()
    saved = read_file("latest.csv") else panic("the file is gone")
    expect right_report == saved or (ended.exit_code is not 0 | 3 and saved == earlier_report)
    expect ended.stdout == ""
  })
}

test "wherever a save is interrupted, its file is whole, and other copies can save and convert" {
  with_evening(() => {
    line = saving_as("office/latest.csv")
    looser_report = evening_report.replace("exceeds_tolerance", "ok")
    (ended, true) = line.run_interrupted(() => {
      expect [earlier_report, evening_report].any(whole => read_file("office/latest.csv") == whole)
      watcher = watching.start()
      expect CommandLine { ..line, tolerance: "0.03" }.run().exit_code == 0
      expect read_file("office/latest.csv") == looser_report
      wait(3s)
      expect said(watcher).count(": converted") == 2 and watcher.exit_code() is none
    }) else return

    expect ended.exit_code == 0 and io.list_names("office") == ["latest.csv"]
    expect [evening_report, looser_report].any(whole => read_file("office/latest.csv") == whole)
  })
}
