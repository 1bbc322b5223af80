// Which grids are refused, and the heights that the others give.
import file_details
import server/scenarios { CommandResult, write_file }
import ../testdata
import ./helpers {
  CommandLine, expect_nothing_converted, expect_report, observe, publish, report_header, reporting,
  watching, with_campaign,
}

with scenarios

test "a grid that may not be read isn't taken for one behind a link" {
  with_campaign(() => {
    file_details.chmod("testdata/geoid.asc", 0o200)
    expect each(watching, reporting).run() == CommandResult {
      exit_code: 1,
      stderr: "heights: \"testdata/geoid.asc\": access is denied\n",
    }
  })
}

test "a folder isn't taken for a grid" {
  with_campaign(() => {
    write_file("grids/geoid.asc", testdata.read("geoid.asc"))
    expect_nothing_converted(CommandLine { grid: "grids" }, "it's a folder")
  })
}

test "a grid that's one node short is refused" {
  with_campaign(() => {
    write_file("testdata/geoid.asc", testdata.read("geoid.asc").replace(" -16.0001", ""))
    expect_nothing_converted(watching, "11 separations")
  })
}

test "a grid with a missing node is refused, with the first line that has one" {
  with_campaign(() => {
    grid = each("testdata/damaged/marked.asc", "testdata/damaged/marked-twice.asc")
    expect_nothing_converted(CommandLine { grid }, "line 3: a node has no data")
  })
}

test "a node is taken for the mark for no data by all its digits" {
  with_campaign(() => {
    grid = testdata.read("geoid.asc").replace("-15.5000", "-88.888849999999999999")
    write_file("testdata/geoid.asc", grid)
    expect_nothing_converted(each(watching, reporting), "line 3: a node has no data")
  })
}

test "a node that's halfway between two tenths of a millimetre goes away from zero" {
  with_campaign(() => {
    write_file(
      "testdata/geoid.asc",
      """
        40 254 1 1 2 4 1
        19.63865 -17.12345 1.963865E+01 19.638649999999999999
        -19.63865 -16.00005 -88.88885 -88.888749999999999999

        """,
    )
    publish("A,80.3413\nB,117.1435\n")
    at_nodes = "A,40,-106,100\nB,40,-105,100\nC,40,-104,100\nD,40,-103,100\n"
      + "E,41,-106,100\nF,41,-105,100\nG,41,-104,100\nH,41,-103,100\n"
    observe("day1.csv", "{at_nodes}I,40.5,-105,100\nJ,41,-103.5,100\nK,40,-103.5,100\n")
    messages = expect_report("""
      A,1,1,,80.3613,80.3413,0.0200,ok,,,occupy
      B,1,1,,117.1235,117.1435,-0.0200,ok,,,occupy
      C,1,1,,80.3613,,,unpublished,,,occupy
      D,1,1,,80.3614,,,unpublished,,,occupy
      E,1,1,,119.6387,,,unpublished,,,occupy
      F,1,1,,116.0001,,,unpublished,,,occupy
      G,1,1,,188.8889,,,unpublished,,,occupy
      H,1,1,,188.8887,,,unpublished,,,occupy
      I,1,1,,116.5618,,,unpublished,,,occupy
      J,1,1,,188.8888,,,unpublished,,,occupy
      K,1,1,,80.3613,,,unpublished,,,occupy
      """)
    expect messages == ""
  })
}

test "a point on each edge gets a height, and one just beyond it doesn't" {
  with_campaign(() => {
    publish("E0,117.1\nN0,114.9001\n")
    observe(
      "day1.csv",
      """
        S0,40,-105.625,100
        S1,39.999999999,-105.625,100
        N0,41,-105.75,100
        N1,41.000000001,-105.75,100
        W0,40.75,-106,100
        W1,40.75,-106.000000001,100
        E0,40.5,-105.25,100
        E1,40.5,-105.249999999,100

        """,
    )
    ended = CommandLine { report: true, tolerance: "0" }.run()
    expect ended.stdout == report_header + """
      E0,1,1,,117.1000,117.1000,0.0000,ok,,,occupy
      E1,0,0,,,,,outside_grid,,,
      N0,1,1,,114.9000,114.9001,-0.0001,exceeds_tolerance,,,occupy
      N1,0,0,,,,,outside_grid,,,
      S0,1,1,,116.7000,,,unpublished,,,occupy
      S1,0,0,,,,,outside_grid,,,
      W0,1,1,,114.6500,,,unpublished,,,occupy
      W1,0,0,,,,,outside_grid,,,

      """
    expect ended.exit_code == 0 and ended.stderr.count("outside the grid") == 4
  })
}

test "a grid across the 180th meridian answers for either name of a longitude" {
  with_campaign(() => {
    write_file("testdata/geoid.asc", "-18 179 1 1 2 3 1\n50 52 56\n54 58 60\n")
    publish("A,46.5\nB,43.53\nC,45\n")
    observe(
      "day1.csv",
      "A,-17.5,179.5,100\nB,-17.5,-179.5,100\nC,-17.5,180,100\nD,17.5,179.5,100\n",
    )
    observe("day2.csv", "B,-17.5,180.5,100.01\nC,-17.5,-180,100\n")
    messages = expect_report("""
      A,1,1,,46.5000,46.5000,0.0000,ok,,,occupy
      B,2,2,0.0100,43.5050,43.5300,-0.0250,exceeds_tolerance,,,
      C,1,1,,45.0000,45.0000,0.0000,ok,,,occupy
      D,0,0,,,,,outside_grid,,,
      """)
    expect messages == "\"day1.csv\": D: 17.500000000, 179.500000000 is outside the grid\n"
  })
}

test "a global grid covers the pole and 360 degrees, but not the gap after its last column" {
  with_campaign(() => {
    grid = "-90 0 90 90 3 4 1\n-30 -30 -30 -30\n17 -63 21 -4\n14 14 14 14\n"
    write_file("testdata/geoid.asc", grid)
    publish("A,123\n")
    observe("day1.csv", "A,0,45,100\nB,0,-90,100\nC,0,-45,100\nD,0,360,100\nE,90,10,100\n")
    messages = expect_report("""
      A,1,1,,123.0000,123.0000,0.0000,ok,,,occupy
      B,1,1,,104.0000,,,unpublished,,,occupy
      C,0,0,,,,,outside_grid,,,
      D,1,1,,83.0000,,,unpublished,,,occupy
      E,1,1,,86.0000,,,unpublished,,,occupy
      """)
    expect messages == "\"day1.csv\": C: 0.000000000, -45.000000000 is outside the grid\n"
  })
}
