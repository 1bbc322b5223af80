// A watcher and a report both go on when the grid module crashes, unless it keeps failing.
import io
import server/scenarios { read_file, remove_file, set_disk_fault, wait, write_file }
import ../testdata
import ./helpers {
  converted, expect_office_as_it_was, expect_refusal, expect_report, expected, fail_calls,
  lose_grid, observations, report_on_observations, reporting, said, saving_as, watching,
  with_campaign, with_evening,
}

with scenarios

test "a file whose conversion is cut short is converted again, and written once" {
  with_campaign(() => {
    command = watching.start()
    failures = each(1, 4)
    fail_calls(failures)
    write_file("camp/day1.csv", observations)
    wait(1m)
    expect said(command).count("was stopped") == failures and said(command).count(converted) == 1
    expect read_file("camp/results/day1.csv") == expected
  })
}

test "a grid module that keeps failing ends the command, and leaves the file for the next run" {
  with_campaign(() => {
    write_file("camp/day1.csv", observations)
    fail_calls(5)
    expect_refusal(
      watching,
      1,
      "\nheights: the grid module keeps failing, so day1.csv isn't converted\n",
    )
    expect read_file("camp/results/day1.csv") is none

    _ = watching.start()
    wait(5s)
    expect read_file("camp/results/day1.csv") == expected
  })
}

test "a reload is waited for, however long the grid's disk takes" {
  with_campaign(() => {
    command = watching.start()
    wait(1s)
    lose_grid()
    set_disk_fault(:stalled("testdata/geoid.asc"))
    write_file("camp/day1.csv", observations)
    wait(each(1m, 3h))
    expect said(command) == "" and command.exit_code() is none

    set_disk_fault(:ok)
    wait(1s)
    expect said(command) == converted and read_file("camp/results/day1.csv") == expected
  })
}

test "a reload that fails ends the command in a few seconds, and says why" {
  with_campaign(() => {
    command = watching.start()
    wait(1s)
    lose_grid(attempts: 5)
    reason = each("has changed", "no such file")
    remove_file("testdata/geoid.asc")
    if reason == "has changed" {
      write_file("testdata/geoid.asc", testdata.read("minutes.asc"))
    }

    write_file("camp/day1.csv", observations)
    expect command.wait_for_exit(7s) == 1 and not io.exists("camp/results")
    expect said(command).count(reason) == 5 and said(command).contains("keeps failing")
  })
}

test "a report survives restarts of the grid module, unless it keeps failing" {
  with_campaign(() => {
    write_file("camp/day1.csv", observations)
    failures = each(1, 4, 5)
    fail_calls(failures)
    if failures == 5 {
      expect_refusal(reporting, 1, "the grid module keeps failing")
    } else {
      expect expect_report(report_on_observations).count("was stopped") == failures
    }
  })
}

test "a grid module that keeps failing leaves the earlier report, and saves no other" {
  with_evening(() => {
    fail_calls(5)
    file = each("office/latest.csv", "office/new.csv")
    expect_refusal(saving_as(file), 1, "the grid module keeps failing")
    expect_office_as_it_was()
  })
}
