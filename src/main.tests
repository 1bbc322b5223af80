// These tests run the real main and the real Rust module, with a simulated disk and clock.
import server/scenarios { CommandResult, read_file, run_command, write_file }

with scenarios

const arguments = "--grid testdata/geoid.asc --published camp/published.csv --tolerance 0.02 camp"
const header = "benchmark,latitude,longitude,ellipsoidal_height\n"
const observations = "{header}A,40,-106,100\nB,40.25,-105.875,200\n"

const expected = """
  benchmark,latitude,longitude,ellipsoidal_height,separation,leveled_height,published_height,difference,status
  A,40.000000000,-106.000000000,100.0000,-16.0000,116.0000,116.0100,-0.0100,ok
  B,40.250000000,-105.875000000,200.0000,-15.7750,215.7750,215.7000,0.0750,exceeds_tolerance

  """

const converted =
  "\"day1.csv\": converted: 1 ok, 1 over tolerance, 0 unpublished, 0 outside the grid\n"

fn with_campaign(scene: fn()) {
  published = "benchmark,height\nA,116.01\nB,215.7\n"
  scenarios.run(main, autostart: false, files: [("camp/published.csv", published)], scene)
}

test "a file is converted once, however often the command runs" {
  with_campaign(() => {
    write_file("camp/day1.csv", observations)
    expect run_command(arguments) == CommandResult { stderr: converted }
    expect run_command(arguments) == CommandResult {}
    expect read_file("camp/results/day1.csv") == expected
  })
}

test "a command that can't start says why" {
  with_campaign(() => {
    write_file("camp/day1.csv", observations)
    expect_refusal(arguments.replace("0.02", "-0.02"), 2, "can't be negative")
    expect_refusal(arguments.replace("geoid.asc", "damaged/nan.asc"), 1, "line 2: a separation")
    expect_refusal(arguments.replace("published.csv", "absent.csv"), 1, "no such file")
    expect_refusal(arguments.replace("published.csv", "day1.csv"), 1, "it has no height column")
    expect_refusal(arguments.replace("0.02 camp", "0.02 absent"), 1, "no such file")
    expect read_file("camp/results/day1.csv") is none
  })
}

fn expect_refusal(command: Str, exit_code: Int, message: Str) {
  ended = run_command(command)
  expect ended.exit_code == exit_code and ended.stderr.contains(message)
}
