// A watcher notices each file, however it arrives, and leaves it until it's complete.
import file_details
import io
import unix { Watch }
import server/scenarios { main_host, read_file, set_disk_fault, wait, write_file }
import ./helpers {
  Contents, Upload, converted, expect_results_in, expected, first_part, header, last_row,
  observations, said, watching, with_campaign,
}

with scenarios

// The watch isn't told of this, as when another machine writes into a network folder.
fn write_unseen(path: Str, contents: Str) {
  main_host().edit_disk(disk => { disk.files[path] = copy contents.bytes })
}

fn lose_events() {
  Watch.read.answer_next(:ok([unix.Change { id: -1, kind: :events_lost }]))
  write_file("camp/notes.txt", "This ends the read that's under way.")
}

fn expect_whole_after_stall(upload: Upload) {
  with_campaign(() => {
    _ = watching.start()
    wait(1s)
    file = upload.begin()
    file.add(first_part)
    wait(10s)
    file.add(last_row)
    file.close()
    wait(5s)
    expect read_file("camp/results/day1.csv") == expected
  })
}

test "only CSV files at the top of the folder are observations" {
  with_campaign(() => {
    command = watching.start()
    for name in ["notes.txt", ".day1.csv", "~$day1.csv", "old.csv/day1.csv", "DAY2.CSV"] {
      write_file("camp/{name}", observations)
    }

    wait(5s)
    expect said(command) == converted.replace("day1.csv", "DAY2.CSV")
  })
}

test "a file under a transfer's name waits, and only the published file itself is left out" {
  with_campaign(() => {
    command = watching.start()
    for name in ["day1.csv.part", "day1.csv~", "day1csv", "published-marks.csv"] {
      write_file("camp/{name}", observations)
    }

    wait(5s)
    expect said(command) == converted.replace("day1.csv", "published-marks.csv")
  })
}

test "a file is converted two seconds after its last change" {
  with_campaign(() => {
    write_file("camp/day1.csv", observations)
    _ = watching.start()
    if each(false, true) {
      wait(1.5s)
      write_file("camp/day1.csv", observations)
    }

    expect_results_in(2s)
  })
}

test "a file that arrives in pieces is converted when it's complete" {
  with_campaign(() => {
    command = watching.start()
    pause = each(1s, 1.99s)
    wait(1m)
    for size in 1..=observations.size {
      write_file("camp/day1.csv", observations.first_bytes(size))
      wait(pause)
    }

    wait(5s)
    expect said(command) == converted and read_file("camp/results/day1.csv") == expected
  })
}

test "a file that keeps changing doesn't hold up another" {
  with_campaign(() => {
    _ = watching.start()
    write_file("camp/day1.csv", observations)
    for _ in 0..3 {
      write_file("camp/day2.csv", observations)
      wait(500ms)
    }

    expect_results_in(500ms)
    expect read_file("camp/results/day2.csv") is none
  })
}

// The file has settled, but a slow disk holds up the read, and meanwhile it's sent again.
test "a file that changes as it's read is left until it has settled again" {
  with_campaign(() => {
    write_file("camp/day1.csv", "{header}{last_row}")
    command = watching.start()
    wait(1s)
    set_disk_fault(:stalled("camp/day1.csv"))
    wait(2s)
    write_unseen("camp/day1.csv", first_part)
    set_disk_fault(:ok)
    wait(1s)
    write_unseen("camp/day1.csv", observations)
    wait(5s)
    expect read_file("camp/results/day1.csv") == expected and said(command) == converted
  })
}

test "another user's upload that stalls isn't cut short" { expect_whole_after_stall(:other_users) }

test "an upload that stalls behind a link isn't cut short" {
  expect_whole_after_stall(:behind_link)
}

test "the crew is told of another user's upload that stalls, and can end the wait" {
  with_campaign(() => {
    command = watching.start()
    wait(1s)
    file = Upload.other_users.begin()
    file.add(observations)
    wait(5m)
    expect said(command)
      == "\"day1.csv\": waiting for it to be closed. If it's complete, rename it\n"

    // The file stays open, so nothing but these can end the wait.
    match each("rename", "replace", "lose events") {
      "rename" => {
        io.rename("camp/day1.csv", "camp/day1.part")
        io.rename("camp/day1.part", "camp/day1.csv")
      }
      "replace" => io.save("camp/day1.csv", observations)
      else => lose_events()
    }

    expect_results_in(2s)
    file.close()
  })
}

type Piece = Int where 1 <= it <= 60
type UploadStep = add(Piece) | reopen_and_add(Piece) | change_mode | land_another
type Pause = no_pause | brief | stall
type UploadSteps = List<(UploadStep, Pause)> where it.size <= 8

test "an upload gets its results when it's closed, and never before" (
  upload: Upload,
  steps: UploadSteps,
) {
  with_campaign(() => {
    command = watching.start()
    wait(1s)
    var file = upload.begin(), sent = 0
    for (step, pause) in steps {
      if step is :reopen_and_add(_) and sent < observations.size {
        file = io.open_to_write("camp/day1.csv")
      }

      match step {
        :add(size) | :reopen_and_add(size) => {
          piece = observations[sent..].first_bytes(size)
          file.add(piece)
          sent += piece.size
        }
        :change_mode => file_details.set_metadata(file, mode: 0o666)
        :land_another => write_file("camp/day2.csv", observations)
      }

      match pause {
        :no_pause => {}
        :brief => wait(1s)
        :stall => wait(3m)
      }

      expect read_file("camp/results/day1.csv") is none

      // Until its first write, nothing may show that it's open, so it can be refused as empty.
      expect said(command).count("not converted") == said(command).count("no benchmark column")
    }

    file.add(observations[sent..])
    file.close()
    wait(5s)
    expect read_file("camp/results/day1.csv") == expected
  })
}

test "a file that grows without the watch being told is left until it has settled" {
  with_campaign(() => {
    write_file("camp/day1.csv", first_part)
    _ = watching.start()
    wait(1s)
    write_unseen("camp/day1.csv", observations)
    expect_results_in(3s)
  })
}

test "a file behind a link is converted when it has been mended" {
  with_campaign(() => {
    write_file("camp/uploads/day1.csv", observations.replace("40.25", "40,25"))
    file_details.make_symlink("uploads/day1.csv", "camp/day1.csv")
    command = watching.start()
    wait(5s)
    expect said(command).starts_with(`"day1.csv": not converted: `)

    write_file("camp/uploads/day1.csv", observations)
    wait(1h)
    expect read_file("camp/results/day1.csv") == expected
  })
}

test "a file from another machine has to stay the same for a minute" {
  with_campaign(() => {
    command = watching.start()
    wait(1s)
    for size in 1..=observations.size {
      write_unseen("camp/day1.csv", observations.first_bytes(size))
      wait(59s)
    }

    wait(1m + 10s)
    expect said(command) == converted and read_file("camp/results/day1.csv") == expected
  })
}

test "a file that lands while the watch is losing events is converted" {
  with_campaign(() => {
    command = watching.start()
    wait(5s)
    write_unseen("camp/day1.csv", observations)
    wait(5s)
    expect said(command) == ""

    lose_events()
    wait(5s)
    expect said(command) == converted and read_file("camp/results/day1.csv") == expected
  })
}

// The ways to write camp/day1.csv. The watch is only told of the first.
type Route = by_name | by_link | by_hard_link | by_another_machine

type Drafts = List<(Contents, Bool)> where it.size <= 4

fn Route.write(self, contents: Str) {
  is_new = not io.exists("camp/day1.csv")
  match self {
    :by_name => write_file("camp/day1.csv", contents)
    :by_another_machine => write_unseen("camp/day1.csv", contents)
    :by_link | :by_hard_link => {
      io.make_folders("camp/uploads")
      if is_new and self is :by_link {
        file_details.make_symlink("uploads/day1.csv", "camp/day1.csv")
        wait(5s)  // For now, it leads nowhere.
      }

      file = io.open_to_write("camp/uploads/day1.csv")
      if is_new and self is :by_hard_link {
        file_details.make_hard_link("camp/uploads/day1.csv", "camp/day1.csv")
      }

      file.resize(0)
      file.add(contents)
    }
  }
}

test "however a file is written, each draft gets one answer" (route: Route, drafts: Drafts) {
  with_campaign(() => {
    command = watching.start()
    wait(1s)
    var results_of: Contents? = none, mistakes = 0, outdated = 0
    for index, (contents, is_left_long) in drafts {
      // The blank lines give each draft its own size, since an unseen write leaves the time alone.
      route.write(contents.part_of(observations) + "\n".repeat(100 * index))
      wait(if is_left_long { 10m } else { 2m + 10s })

      if contents is :mistaken {
        mistakes += 1
      } else if results_of is none {
        results_of = contents
      } else if results_of != contents {
        outdated += 1
      }

      expect read_file("camp/results/day1.csv") == results_of.map(of => of.part_of(expected))
      expect said(command).count(": converted") == if results_of is none { 0 } else { 1 }
      expect said(command).count(": not converted") == mistakes
      expect said(command).count("no longer match") == outdated
    }
  })
}
