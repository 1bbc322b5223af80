// The command line, and what the command reads as it starts.
import file_details
import io
import server/scenarios {
  HostProcess, main_host, read_file, remove_file, run_command, set_disk_fault, wait, write_file,
}
import ./helpers {
  CommandLine, converted, expect_office_as_it_was, expect_refusal, expect_results_in, expected,
  observations, reporting, said, saving_as, watching, with_campaign, with_evening,
}

with scenarios

// Each has the exit code, and a part of the message.
const reasons_not_to_start: List<(CommandLine, Int, Text)> = [
  (CommandLine { tolerance: "-0.02" }, 2, "can't be negative"),
  (CommandLine { tolerance: "0.02001" }, 2, "--tolerance"),
  (CommandLine { grid: "testdata/damaged/nan.asc" }, 1, "line 2: a separation"),
  (CommandLine { grid: "testdata/damaged/marked.asc" }, 1, "no data"),
  (CommandLine { published: "camp/absent.csv" }, 1, "no such file"),
  (CommandLine { published: "camp/day1.csv" }, 1, "it has no height column"),
  (CommandLine { campaign: "absent" }, 1, "no such file"),
]

test "a command that can't start says why, and prints and saves nothing" {
  with_evening(() => {
    job = each(watching, reporting, saving_as("office/latest.csv"), saving_as("office/new.csv"))
    for (line, exit_code, message) in reasons_not_to_start {
      expect_refusal(
        CommandLine { ..line, report: job.report, output: job.output },
        exit_code,
        message,
      )
    }

    expect not io.exists("camp/results")
    expect_office_as_it_was()
  })
}

test "an input that's refused is named as the command line names it" {
  with_campaign(() => {
    write_file("empty.csv", "")
    expect CommandLine { published: "empty.csv" }.run().stderr
      == "heights: empty.csv: it has no benchmark column\n"
    expect CommandLine { grid: "testdata/damaged/marked.asc" }.run().stderr
      == "heights: testdata/damaged/marked.asc: \"line 3: a node has no data (-88.8888)\"\n"
  })
}

test "a misspelled option is refused, and no report is saved" {
  with_evening(() => {
    file = each("office/latest.csv", "office/new.csv")
    inputs = "--grid testdata/geoid.asc --published camp/published.csv"
    ended = run_command("{inputs} --tolerence 0.02 --report camp --output {file}")
    expect ended.exit_code == 2 and ended.stderr.contains("--tolerence") and ended.stdout == ""
    expect_office_as_it_was()
  })
}

test "--output needs --report" {
  with_evening(() => {
    file = each("office/latest.csv", "office/new.csv")
    expect_refusal(CommandLine { output: file }, 2, "--output needs --report")
    expect_office_as_it_was()
    expect not io.exists("camp/results")
  })
}

test "the help shows --output" {
  with_campaign(() => {
    expect run_command("--help").stdout.contains("--output FILE")
  })
}

// A differs from its published height by 0.01, and B by 0.075.
table Run   | tolerance: Str         | statuses: Str {
  strictest | "0"                    | "exceeds_tolerance exceeds_tolerance"
  below_a   | "0.0099"               | "exceeds_tolerance exceeds_tolerance"
  at_a      | "0.01"                 | "ok exceeds_tolerance"
  below_b   | "0.0749"               | "ok exceeds_tolerance"
  at_b      | "0.075"                | "ok ok"
  loosest   | "922337203685477.5807" | "ok ok"
}

test "the tolerance is the one on the command line" {
  with_campaign(() => {
    case = each(Run.all)
    write_file("camp/day1.csv", observations)
    _ = CommandLine { tolerance: case.tolerance }.start()
    wait(5s)
    rows = (read_file("camp/results/day1.csv") else panic("there are no results")).lines()
    expect rows[1..].filter_map(row => row.split(',').last()).join(" ") == case.statuses
  })
}

test "the published heights are read once, at the start" {
  with_campaign(() => {
    command = watching.start()
    wait(5s)
    write_file("camp/published.csv", "benchmark,height\nA,1\nB,2\n")
    write_file("camp/day1.csv", observations)
    wait(5s)
    expect said(command) == converted and read_file("camp/results/day1.csv") == expected
  })
}

// Starts the command with its published heights outside the campaign folder.
fn start_from_office() -> HostProcess {
  io.make_folders("office")
  io.rename("camp/published.csv", "office/published.csv")
  CommandLine { published: "office/published.csv" }.start()
}

test "files are still converted when the published heights are out of reach" {
  with_campaign(() => {
    command = start_from_office()
    wait(1s)
    main_host().edit_disk(disk => { disk.denied = ["office/published.csv"] })
    write_file("camp/day1.csv", observations)
    wait(5s)
    expect said(command) == converted
  })
}

type Mishap = edited | removed | denied | hung | looped

test "once it has started, the command needs nothing from the published heights' folder" {
  with_campaign(() => {
    command = start_from_office()
    wait(1s)
    match each(Mishap.all) {
      :edited => write_file("office/published.csv", observations)
      :removed => io.remove_tree("office")
      :denied => main_host().edit_disk(disk => { disk.denied = ["office", "office/published.csv"] })
      :hung => set_disk_fault(:stalled("office"), optional: true)  // Nothing should meet it.
      :looped => {
        remove_file("office/published.csv")
        file_details.make_symlink("published.csv", "office/published.csv")
      }
    }

    write_file("camp/day1.csv", observations)
    expect_results_in(2s)
    wait(5m)
    expect said(command) == converted
  })
}
