// Which grids are refused, and the heights that the others give.
import file_details
import server/scenarios { CommandResult, write_file }
import ../testdata
import ./helpers {
  CommandLine, expect_nothing_converted, expect_report, observe, publish, reporting, watching,
  with_campaign,
}

with scenarios

test "a grid that may not be read isn't taken for one behind a link" {
  with_campaign(() => {
    file_details.chmod("testdata/geoid.asc", 0o200)
    expect each(watching, reporting).run() == CommandResult {
      exit_code: 1,
      stderr: "heights: \"testdata/geoid.asc\": access is denied\n",
    }
  })
}

test "a grid with a missing node is refused, with the first line that has one" {
  with_campaign(() => {
    grid = each("testdata/damaged/marked.asc", "testdata/damaged/marked-twice.asc")
    expect_nothing_converted(CommandLine { grid }, "line 3: a node has no data")
  })
}

test "a node is taken for the mark for no data by all its digits" {
  with_campaign(() => {
    grid = testdata.read("geoid.asc").replace("-15.5000", "-88.888849999999999999")
    write_file("testdata/geoid.asc", grid)
    expect_nothing_converted(each(watching, reporting), "line 3: a node has no data")
  })
}

test "a node that's halfway between two tenths of a millimetre goes away from zero" {
  with_campaign(() => {
    write_file(
      "testdata/geoid.asc",
      """
        40 254 1 1 2 4 1
        19.63865 -17.12345 1.963865E+01 19.638649999999999999
        -19.63865 -16.00005 -88.88885 -88.888749999999999999

        """,
    )
    publish("A,80.3413\nB,117.1435\n")
    at_nodes = "A,40,-106,100\nB,40,-105,100\nC,40,-104,100\nD,40,-103,100\n"
      + "E,41,-106,100\nF,41,-105,100\nG,41,-104,100\nH,41,-103,100\n"
    observe("day1.csv", "{at_nodes}I,40.5,-105,100\nJ,41,-103.5,100\nK,40,-103.5,100\n")
    messages = expect_report("""
      A,1,1,,80.3613,80.3413,0.0200,ok,,,occupy
      B,1,1,,117.1235,117.1435,-0.0200,ok,,,occupy
      C,1,1,,80.3613,,,unpublished,,,occupy
      D,1,1,,80.3614,,,unpublished,,,occupy
      E,1,1,,119.6387,,,unpublished,,,occupy
      F,1,1,,116.0001,,,unpublished,,,occupy
      G,1,1,,188.8889,,,unpublished,,,occupy
      H,1,1,,188.8887,,,unpublished,,,occupy
      I,1,1,,116.5618,,,unpublished,,,occupy
      J,1,1,,188.8888,,,unpublished,,,occupy
      K,1,1,,80.3613,,,unpublished,,,occupy
      """)
    expect messages == ""
  })
}
