// What's refused in an observation file or a published file, and what isn't.
import server/scenarios { read_file, wait, write_file }
import ./helpers {
  converted, cut_short, expect_nothing_converted, expect_report, expect_results_in, expected,
  first_part, header, observations, report_on_first_part, said, watching, with_campaign,
}

with scenarios

fn expect_published_refused(published: Str, message: Str) {
  with_campaign(() => {
    write_file("camp/published.csv", published)
    expect_nothing_converted(watching, message)
  })
}

test "a file that's cut short gets no results until the rest arrives" {
  with_campaign(() => {
    command = watching.start()
    write_file("camp/day1.csv", "{header}A,40,-106,100.0")
    wait(5m)
    expect read_file("camp/results/day1.csv") is none
    expect said(command)
      == "\"day1.csv\": not converted: {cut_short}. If it's complete, add a line break\n"

    write_file("camp/day1.csv", "{header}A,40,-106,100.0875\n")
    wait(5s)
    results = read_file("camp/results/day1.csv") else panic("there are no results")
    expect results.ends_with(",116.0875,116.0100,0.0775,exceeds_tolerance\n")
  })
}

test "a file without a line break is converted when one is added, and keeps those results" {
  with_campaign(() => {
    command = watching.start()
    unended = observations.trim_suffix("\n")
    write_file("camp/day1.csv", unended)
    wait(5s)
    write_file("camp/day1.csv", unended + each("\n", "\r\n"))
    expect_results_in(2s)

    write_file("camp/day1.csv", unended.trim_suffix("0"))
    wait(5s)
    expect read_file("camp/results/day1.csv") == expected
    expect said(command).count(cut_short) == 2 and said(command).count(converted) == 1
  })
}

test "published heights that are cut short are refused" {
  published = each(
    "benchmark,height\nA,116.01\nB,215",
    "benchmark,height\r\nA,116.01\r\nB,215.7\r",
    "benchmark,height\nA,116.01\nB",
  )
  expect_published_refused(published, cut_short)
}

test "a published file with no benchmarks is refused" {
  published = each("benchmark,height\n", "benchmark,height\n,\n\n", "\r\nbenchmark,height\r\n \r\n")
  expect_published_refused(published, "it has no benchmarks")
}

test "an empty published file is refused for its header" {
  expect_published_refused("", "it has no benchmark column")
}

test "a benchmark that's published twice is refused, even with the same height" {
  expect_published_refused("benchmark,height\nA,116.01\nB,215.7\nA ,116.01\n", "listed twice")
}

const with_dittos = """
  benchmark,notes,latitude,longitude,ellipsoidal_height
  C,brass disk,40.5,-105.5,300
  A,",40,-106,100.01
  B,",40.25,-105.875,200

  """

test "a file with a pair of ditto marks gets no results, and is left out of a report" {
  with_campaign(() => {
    write_file("camp/day1.csv", first_part)
    write_file("camp/day2.csv", with_dittos)
    messages = expect_report(report_on_first_part, exit_code: 3)
    expect messages.starts_with(`"day2.csv": left out: line 3: `) and messages.contains("ditto")

    command = watching.start()
    wait(5s)
    expect said(command).contains(`"day2.csv": not converted: line 3: `)
    expect read_file("camp/results/day2.csv") is none
  })
}

test "published heights with a pair of ditto marks are refused" {
  published = "benchmark,height,notes\r\nC,316.28,brass disk\r\nA,116.01,\"\r\nB,215.7,\"\r\n"
  expect_published_refused(published, "ditto")
}

test "a quoted value may hold commas, or line breaks, or a ditto mark" {
  with_campaign(() => {
    write_file(
      "camp/published.csv",
      "benchmark,height,notes\n"
        + "A,116.01,\"brass disk\nin rock\"\n"
        + "\"B, north\",215.7,\"reset, 1987\"\n",
    )
    write_file(
      "camp/day1.csv",
      "benchmark,latitude,longitude,ellipsoidal_height,notes\n"
        + "A,40,-106,100.01,\"windy, cold\"\n"
        + "\"B, north\",40.25,-105.875,200,\"tripod\nmoved\"\n"
        + "C,40.5,-105.5,300,\"\"\"\"\n"
        + "D,40,-106,50,\"\"\"\"\n",
    )
    messages = expect_report("""
      A,1,1,,116.0100,116.0100,0.0000,ok,,,occupy
      "B, north",1,1,,215.7750,215.7000,0.0750,exceeds_tolerance,,,occupy
      C,1,1,,316.3000,,,unpublished,,,occupy
      D,1,1,,66.0000,,,unpublished,,,occupy
      """)
    expect messages == ""
  })
}
