// A watcher writes each file's results once, whatever happens to the file, the disk or the folder.
import io
import server/scenarios {
  HostProcess, main_host, read_file, remove_file, set_disk_fault, wait, write_file,
}
import ./helpers {
  CommandLine, Contents, converted, expect_results_in, expected, fail_calls, lose_grid,
  observations, replace_folder, said, watching, with_campaign,
}

with scenarios

test "a file is converted once, however often it lands or the command starts" {
  with_campaign(() => {
    write_file("camp/day1.csv", observations)
    first = watching.start()
    wait(5s)
    write_file("camp/day1.csv", observations)
    wait(5s)
    first.signal(:term)
    _ = first.wait_for_exit(1s)

    second = watching.start()
    wait(5s)
    expect said(first) == converted and said(second) == "" and second.exit_code() is none
    expect read_file("camp/results/day1.csv") == expected
  })
}

test "a file with a mistake is converted when it has been mended" {
  with_campaign(() => {
    command = watching.start()
    write_file("camp/day1.csv", observations.replace("40.25", "40,25"))
    wait(5s)
    expect said(command).starts_with(`"day1.csv": not converted: `)
    expect read_file("camp/results/day1.csv") is none

    write_file("camp/day1.csv", observations)
    wait(5s)
    expect read_file("camp/results/day1.csv") == expected
  })
}

test "a file that changes later keeps its results, and the crew is told" {
  with_campaign(() => {
    command = watching.start()
    write_file("camp/day1.csv", observations)
    wait(5s)
    changed = each("{observations}C,40,-106,300\n", observations.replace("200", "201"))
    write_file("camp/day1.csv", changed)
    wait(5s)
    expect said(command).contains(`"day1.csv": its earlier results no longer match`)
    expect read_file("camp/results/day1.csv") == expected
  })
}

test "a run with another grid or tolerance keeps the earlier results, and the crew is told" {
  with_campaign(() => {
    write_file("camp/day1.csv", observations)
    first = watching.start()
    wait(5s)
    first.signal(:term)
    _ = first.wait_for_exit(1s)

    changed = each(CommandLine { grid: "testdata/minutes.asc" }, CommandLine { tolerance: "0.1" })
    second = changed.start()
    wait(5s)
    expect said(second).contains(`"day1.csv": its earlier results no longer match`)
    expect read_file("camp/results/day1.csv") == expected
  })
}

test "removed results are written again at the next start, or when their file next changes" {
  with_campaign(() => {
    write_file("camp/day1.csv", observations)
    first = watching.start()
    wait(5s)
    remove_file("camp/results/day1.csv")
    if each(false, true) { remove_file("camp/results") }
    wait(5m)
    expect read_file("camp/results/day1.csv") is none

    if each(false, true) {
      first.signal(:term)
      _ = first.wait_for_exit(1s)
      _ = watching.start()
    } else {
      write_file("camp/day1.csv", observations)
    }

    expect_results_in(2s)
  })
}

test "a file that can't be read is tried again every minute, and holds up no other" {
  with_campaign(() => {
    write_file("camp/day1.csv", observations)
    write_file("camp/day2.csv", observations)
    main_host().edit_disk(disk => { disk.denied = ["camp/day1.csv"] })
    command = watching.start()
    wait(2m + 30s)
    expect said(command).count(`"day1.csv": will try again in 60s`) == 3
    expect read_file("camp/results/day2.csv") == expected

    main_host().edit_disk(disk => { disk.denied = [] })
    expect_results_in(30s + 2s)
  })
}

test "results that didn't fit on the disk are written when there's room" {
  with_campaign(() => {
    write_file("camp/day1.csv", observations)
    command = watching.start()
    wait(1s)
    set_disk_fault(:full)
    wait(5s)
    expect said(command).contains("will try again in 60s")
    expect read_file("camp/results/day1.csv") is none

    set_disk_fault(:ok)
    wait(2m)
    expect read_file("camp/results/day1.csv") == expected
  })
}

test "whatever fails, the results are whole, and are written once" {
  with_campaign(() => {
    write_file("camp/day1.csv", observations)
    if each(false, true) { lose_grid() }
    first = simulate(() => {
      command = watching.start()
      wait(5s)
      command
    })

    first.signal(:kill)
    _ = first.wait_for_exit(1s)
    before = read_file("camp/results/day1.csv")
    expect before is none or before == expected
    expect before == expected or not said(first).contains(converted)

    second = watching.start()
    wait(5s)
    expect said(second) == if before is none { converted } else { "" }
    expect read_file("camp/results/day1.csv") == expected
  })
}

test "of two copies that start together, one does the work" {
  with_campaign(() => {
    write_file("camp/day1.csv", observations)
    copies = [watching.start(), watching.start()]
    wait(5s)
    expect copies.count(command => said(command) == converted) == 1
    expect copies.count(command => {
      command.exit_code() == 1
        and said(command) == "heights: camp: another copy is using this folder\n"
    }) == 1
  })
}

test "a folder that can't be reached for a while hasn't gone away" {
  with_campaign(() => {
    command = watching.start()
    wait(1s)
    main_host().edit_disk(disk => { disk.denied = ["camp"] })
    wait(1m + 10s)
    expect said(command).starts_with("will look again in 60s")
    main_host().edit_disk(disk => { disk.denied = [] })
    write_file("camp/day1.csv", observations)
    expect_results_in(2s)
    expect command.exit_code() is none
  })
}

test "a folder that's replaced during a conversion doesn't get the old one's results" {
  with_campaign(() => {
    write_file("camp/day1.csv", observations)
    fail_calls(1)
    command = watching.start()
    wait(2.5s)
    replace_folder()
    expect command.wait_for_exit(10s) == 1
    expect io.list_names("camp") == []
  })
}

test "a folder that's replaced as the command starts isn't used without its lock" {
  with_campaign(() => {
    write_file("office/published.csv", "benchmark,height\nA,1\n")
    set_disk_fault(:stalled("office/published.csv"))
    command = CommandLine { published: "office/published.csv" }.start()
    wait(1s)
    replace_folder()
    set_disk_fault(:ok)
    wait(10s)
    expect command.exit_code() == 1
  })
}

test "whenever the folder is replaced, the new one has one command, and only its own results" {
  with_campaign(() => {
    io.rename("camp/published.csv", "published.csv")
    line = CommandLine { published: "published.csv" }
    write_file("camp/day1.csv", observations)
    (first, true) = line.start_interrupted(() => {
      replace_folder()
      write_file("camp/day1.csv", Contents.only_a.part_of(observations))
    }) else return

    second = line.start()
    wait(10s)
    expect [first, second].count(command => command.exit_code() is none) == 1
    expect read_file("camp/results/day1.csv") == Contents.only_a.part_of(expected)
  })
}

type Day = monday | tuesday  // With only two files, steps often meet at the same one.
type Step = land(Day, Contents) | remove(Day) | remove_results(Day) | kill_and_start | tick
type Steps = List<(Step, Bool)> where it.size <= 20

// A file settles in two ticks, and not in one.
const tick_time = 1.3s

fn with_ticks(steps: Steps) -> List<Step> {
  var all = List<Step>()
  for (step, is_followed_by_tick) in steps {
    all.push(step)
    if is_followed_by_tick { all.push(:tick) }
  }

  all + [:tick, :tick]
}

// What should become of one observation file.
type FileModel {
  contents: Contents? = none,
  quiet_ticks: Int = 0,
  results_of: Contents? = none,
  times_written: Int = 0,
}

fn FileModel.tick(edit self) {
  @quiet_ticks += 1
  if @quiet_ticks == 2 and @results_of is none and @contents is some(:only_a | :only_b) {
    @results_of = @contents
    @times_written += 1
  }
}

test "the folder agrees with a model, whatever the crew does to it" (steps: Steps) {
  with_campaign(() => {
    var runs: List<HostProcess> = [watching.start()]
    var files = Day.all.map(_ => FileModel {})
    for step in with_ticks(steps) {
      match step {
        :land(day, contents) => {
          write_file("camp/{day}.csv", contents.part_of(observations))
          files[Int(day)].contents = contents
          files[Int(day)].quiet_ticks = 0
        }
        :remove(day) => {
          remove_file("camp/{day}.csv")
          files[Int(day)].contents = none
        }
        :remove_results(day) => {
          remove_file("camp/results/{day}.csv")
          files[Int(day)].results_of = none
        }
        :kill_and_start => {
          command = runs[runs.size - 1]
          command.signal(:kill)
          _ = command.wait_for_exit(1s)
          runs.push(watching.start())
          for edit file in files { file.quiet_ticks = 0 }
        }
        :tick => {
          wait(tick_time)
          for edit file in files { file.tick() }
        }
      }

      for day in Day.all {
        file = files[Int(day)]
        expect read_file("camp/results/{day}.csv")
          == file.results_of.map(of => of.part_of(expected))
        expect runs.sum(command => said(command).count("{day}.csv\": converted"))
          == file.times_written
      }
    }
  })
}
