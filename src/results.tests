import ./tables
import ./testdata
import ./units { Position }

with Fs, Disk, FileInfo, FileControl = testdata.disk()

fn observed(benchmark: Str, height: Height) -> Observation {
  Observation {
    benchmark,
    position: Position { latitude: 40, longitude: -106 },
    ellipsoidal_height: height,
  }
}

test "a difference is flagged only beyond the tolerance, in either direction" {
  observation = observed("A", 100)
  expect row_for(observation, -16, each(115.98, 116, 116.02), 0.02).status is :ok
  expect row_for(observation, -16, each(115.9799, 116.0201), 0.02).status is :exceeds_tolerance
}

test "a results file has every kind of row" {
  reference = Reference {
    geoid: Geoid.load("testdata/geoid.asc"),
    published: Map.of_pairs([("A", 116.01), ("007", 116), ("far", 5)]),
    tolerance: 0.02,
  }

  far = Observation { ..observed("far", 1), position: Position { latitude: 42, longitude: -106 } }
  rows =
    reference.convert([observed("A", 100), observed("007", 100.03), observed("B, 2", -20), far])
  expect tables.to_csv(rows) == """
    benchmark,latitude,longitude,ellipsoidal_height,separation,leveled_height,published_height,difference,status
    A,40.000000000,-106.000000000,100.0000,-16.0000,116.0000,116.0100,-0.0100,ok
    007,40.000000000,-106.000000000,100.0300,-16.0000,116.0300,116.0000,0.0300,exceeds_tolerance
    "B, 2",40.000000000,-106.000000000,-20.0000,-16.0000,-4.0000,,,unpublished
    far,42.000000000,-106.000000000,1.0000,,,5.0000,,outside_grid

    """
  expect "{summary(rows[..3])}" == "1 ok, 1 over tolerance, 1 unpublished, 0 outside the grid"
}

type Few = Int where 0 <= it <= 5

test "the summary counts each row once, under its own status" (
  ok: Few,
  too_high: Few,
  too_low: Few,
  unpublished: Few,
  outside_published: Few,
  outside_unpublished: Few,
) {
  observation = observed("A", 100)
  rows = List.filled(ok, row_for(observation, -16, 116, 0.02))
    + List.filled(too_high, row_for(observation, -16, 115, 0.02))
    + List.filled(too_low, row_for(observation, -16, 117, 0.02))
    + List.filled(unpublished, row_for(observation, -16, none, 0.02))
    + List.filled(outside_published, row_for(observation, none, 116, 0.02))
    + List.filled(outside_unpublished, row_for(observation, none, none, 0.02))
  expect "{summary(rows)}"
    == "{ok} ok, {too_high + too_low} over tolerance, "
      + "{unpublished} unpublished, {outside_published + outside_unpublished} outside the grid"
}

test "a benchmark's name reads back from the results, whatever is in it" (name: Text) {
  for benchmark in [name, "=A1", "K \"1\", reset", "two\r\nlines", "Å-7"] {
    row = row_for(observed(benchmark, 100), -16, 116, 0.02)
    expect csv.rows(tables.to_csv([row, row]), ',').map(cells => cells[0][..])
      == ["benchmark", benchmark, benchmark]
  }
}

test "a row reads back from its file exactly" (
  observation: Observation,
  separation: Separation?,
  published: Height?,
  tolerance: Tolerance,
) {
  row = row_for(Observation { ..observation, benchmark: "A" }, separation, published, tolerance)
  expect csv.decode<Row>(tables.to_csv([row]), ',') == [row]
}
