// Proves that the order of the rows, their repeats and their files don't change any benchmark.
part of benchmarks

// Whether two sets of files have rows of the same benchmarks, and the same occupations of each.
pub spec fn are_alike(a: [ConvertedFile], b: [ConvertedFile]) -> Bool {
  every name: Text {
    is_observed(a, name) == is_observed(b, name)
      and every one: Occupation { is_occupied(a, name, one) == is_occupied(b, name, one) }
  }
}

pub proof fn combine_ignores_order(
  a: [ConvertedFile],
  b: [ConvertedFile],
  tolerance: Tolerance,
  name: Text,
) {
  require are_alike(a, b), can_combine(a, tolerance), can_combine(b, tolerance)
  claim combine(a, tolerance).get(name) == combine(b, tolerance).get(name)

  if (gather(a).get(name), gather(b).get(name)) is (some(in_a), some(in_b)) {
    new_ignores_order(in_a, in_b, tolerance)
  }
}

// Whether `combine` and the calls that it makes return, as they do unless memory runs out.
spec fn can_combine(files: [ConvertedFile], tolerance: Tolerance) -> Bool {
  combine(files, tolerance) returns _
    and gather(files) returns _
    and every _, occupations in gather(files) { Benchmark.new(occupations, tolerance) returns _ }
}

proof fn new_ignores_order(a: [Occupation], b: [Occupation], tolerance: Tolerance) {
  require every one in a { b.has(one) }, every one in b { a.has(one) }
  claim identical(Benchmark.new(a, tolerance), Benchmark.new(b, tolerance))

  same_members_sorted(without_repeats(a), without_repeats(b), (first, second) => first < second)
}

spec fn holds(found: Map<Text, List<Occupation>>, name: Text, occupation: Occupation) -> Bool {
  found.get(name) is some(occupations) and occupations.has(occupation)
}

// Whether just these files and these further rows have been gathered.
spec fn has_gathered(
  found: Map<Text, List<Occupation>>,
  files: [ConvertedFile],
  rows: [Row],
) -> Bool {
  has_names = every name: Text {
    found.has(name) == (is_observed(files, name) or any row in rows { row.benchmark == name })
  }

  has_names and every name: Text {
    every one: Occupation {
      holds(found, name, one)
        == (is_occupied(files, name, one)
          or any row in rows { row.benchmark == name and occupation_in(row) == one })
    }
  }
}
