// What a report says of each benchmark, and of the rows that it doesn't use.
import io
import server/scenarios { write_file }
import ./helpers {
  CommandLine, at_corner, expect_report, observe, publish, report_header, with_campaign,
}

with scenarios

test "a report has every benchmark that's published or observed" {
  with_campaign(() => {
    io.rename("camp/published.csv", "published.csv")
    write_file(
      "published.csv",
      "benchmark,height\nA,116.01\nB,215.7\nC,316.28\nD,416.1\nE,516\nG,616\n",
    )
    observe(
      "day1.csv",
      """
        C,40.5,-105.5,299.94
        A,40,-106,100.03
        B,40.25,-105.875,199.94
        F,40,-105.75,500
        G,42,-106,600

        """,
    )
    observe(
      "day2.csv",
      """
        A,40,-106,100.04
        B,40.25,-105.875,199.95
        C,40.5,-105.5,299.944
        D,41,-105.25,400
        F,40,-105.75,500.01

        """,
    )
    ended = CommandLine { report: true, published: "published.csv" }.run()
    expect ended.stdout == report_header + """
      A,2,2,0.0100,116.0350,116.0100,0.0250,exceeds_tolerance,0.0200,0.0050,
      B,2,2,0.0100,215.7200,215.7000,0.0200,ok,0.0200,0.0000,
      C,2,2,0.0040,316.2420,316.2800,-0.0380,exceeds_tolerance,0.0200,-0.0580,suspect
      D,1,1,,416.0001,416.1000,-0.0999,exceeds_tolerance,0.0200,-0.1199,occupy
      E,0,0,,,516.0000,,not_seen,,,occupy
      F,2,2,0.0100,516.4050,,,unpublished,,,
      G,0,0,,,616.0000,,outside_grid,,,

      """
    expect ended.stderr == "\"day1.csv\": G: 42.000000000, -106.000000000 is outside the grid\n"
    expect ended.exit_code == 0
  })
}

test "a report whose rows are all outside the grid lists the benchmarks, in order of their bytes" {
  with_campaign(() => {
    publish("a1,1\nÉ1,2\nB2,3\n\"B, north\",4\nB10,-5\n")
    observe("day1.csv", "B2,42,-106,400\n")
    messages = expect_report("""
      "B, north",0,0,,,4.0000,,not_seen,,,occupy
      B10,0,0,,,-5.0000,,not_seen,,,occupy
      B2,0,0,,,3.0000,,outside_grid,,,
      a1,0,0,,,1.0000,,not_seen,,,occupy
      É1,0,0,,,2.0000,,not_seen,,,occupy
      """)
    expect messages == "\"day1.csv\": B2: 42.000000000, -106.000000000 is outside the grid\n"
  })
}

test "a report sets aside the occupations that stray, and names each" {
  with_campaign(() => {
    publish("A,116\nB,116\nC,116\nD,116\nE,116\nF,116\n")
    rows = at_corner("A", "100 100.04")
      + at_corner("B", "100 100.0401")
      + at_corner("C", "100 102 100.01")
      + at_corner("D", "99.9 100 100.1")
      + at_corner("E", "99.9 100 100.01 100.3")
      + at_corner("F", "100 100.002 100.004 100.06 100.5")
    observe("day1.csv", rows)
    messages = expect_report("""
      A,2,2,0.0400,116.0200,116.0000,0.0200,ok,0.0050,0.0150,
      B,2,0,0.0401,,116.0000,,conflicting,,,occupy
      C,3,2,2.0000,116.0050,116.0000,0.0050,ok,0.0050,0.0000,
      D,3,1,0.2000,116.0000,116.0000,0.0000,ok,0.0050,-0.0050,occupy
      E,4,2,0.4000,116.0050,116.0000,0.0050,ok,0.0050,0.0000,occupy
      F,5,3,0.5000,116.0020,116.0000,0.0020,ok,0.0050,-0.0030,
      """)
    expect messages == """
      "day1.csv": B: a leveled height of 116.0000 is set aside
      "day1.csv": B: a leveled height of 116.0401 is set aside
      "day1.csv": C: a leveled height of 118.0000 is set aside
      "day1.csv": D: a leveled height of 115.9000 is set aside
      "day1.csv": D: a leveled height of 116.1000 is set aside
      "day1.csv": E: a leveled height of 115.9000 is set aside
      "day1.csv": E: a leveled height of 116.3000 is set aside
      "day1.csv": F: a leveled height of 116.0600 is set aside
      "day1.csv": F: a leveled height of 116.5000 is set aside

      """
  })
}

test "each repeat of a row that isn't used gets a message" {
  with_campaign(() => {
    observe("day1.csv", at_corner("A", "100 102 102") + "A,42,-106,100\n")
    observe("day2.csv", at_corner("A", "102 100.01") + "A,42,-106,100\n")
    messages = expect_report("""
      A,3,2,2.0000,116.0050,116.0100,-0.0050,ok,,,
      B,0,0,,,215.7000,,not_seen,,,occupy
      """)
    expect messages == """
      "day1.csv": A: a leveled height of 118.0000 is set aside
      "day1.csv": A: a leveled height of 118.0000 is set aside
      "day1.csv": A: 42.000000000, -106.000000000 is outside the grid
      "day2.csv": A: a leveled height of 118.0000 is set aside
      "day2.csv": A: 42.000000000, -106.000000000 is outside the grid

      """
  })
}

test "a report counts a row once, however it's copied or spelled" {
  with_campaign(() => {
    publish("A,116.01\nB,215.7\nC,316.2\n")
    for name in ["day1.csv", "day1 (copy).CSV"] {
      observe(name, "A,40,-106,100\nB,40.25,-105.875,199.93\nC,40.5,-105.5,300\nA,40,-106,100\n")
    }

    respelled = """
      Ellipsoidal_Height,benchmark,longitude,latitude
      1.0000004e2,A,254,40.0000000004
      199.93,B,-105.875,40.250000001
      300.01,C,-105.5,40.5
      300,C,105.5,40.5

      """
    write_file("camp/day2.csv", respelled.replace("\n", "\r\n"))
    messages = expect_report("""
      A,1,1,,116.0000,116.0100,-0.0100,ok,,,occupy
      B,2,2,0.0000,215.7050,215.7000,0.0050,ok,,,
      C,2,2,0.0100,316.3050,316.2000,0.1050,exceeds_tolerance,,,
      """)
    expect messages == "\"day2.csv\": C: 40.500000000, 105.500000000 is outside the grid\n"
  })
}

test "a report goes by each name as it's written, and never compares positions" {
  with_campaign(() => {
    write_file(
      "camp/published.csv",
      "\u{feff}note,Benchmark,note, HEIGHT\r\n,,,\r\nx,\u{a0}A\u{a0},y,116.01\r\n\r\n,B,,116\r\n",
    )
    observe("day1.csv", "A,40,-106,100\nB,40.000000004,-106,100\n=1+1,40,-106,50\na,40,-106,100\n")
    observe("day2.csv", "A,41,-106,101.91\nB,40,-106,100\n")
    messages = expect_report("""
      =1+1,1,1,,66.0000,,,unpublished,,,occupy
      A,2,2,0.0100,116.0050,116.0100,-0.0050,ok,,,
      B,2,2,0.0000,116.0000,116.0000,0.0000,ok,,,
      a,1,1,,116.0000,,,unpublished,,,occupy
      """)
    expect messages == ""
  })
}

test "a report rounds the halves of a height and of the bias up" {
  with_campaign(() => {
    publish("A,0\nB,116.0003\nC,115.9811\nD,116.0212\n")
    observe("day1.csv", "A,40,-106,-16.0001\nB,40,-106,100\nC,40,-106,100\nD,40,-106,100\n")
    observe(
      "day2.csv",
      "A,40,-106,-16.0002\nB,40,-106,100.0001\nC,40,-106,100.002\nD,40,-106,100.002\n",
    )
    messages = expect_report("""
      A,2,2,0.0001,-0.0001,0.0000,-0.0001,ok,-0.0001,0.0000,
      B,2,2,0.0001,116.0001,116.0003,-0.0002,ok,-0.0001,-0.0001,
      C,2,2,0.0020,116.0010,115.9811,0.0199,ok,-0.0001,0.0200,
      D,2,2,0.0020,116.0010,116.0212,-0.0202,exceeds_tolerance,-0.0001,-0.0201,suspect
      """)
    expect messages == ""
  })
}
