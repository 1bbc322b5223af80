// Proves that the order in which the benchmarks were first seen doesn't change the report. With
// `combine_ignores_order`, that makes it the same for the same occupations.
part of report

pub proof fn tabulate_ignores_order(
  a: Map<Text, Benchmark>,
  b: Map<Text, Benchmark>,
  published: Map<Text, Height>,
  tolerance: Tolerance,
) {
  require every name: Text { a.get(name) == b.get(name) }
  require every _, benchmark in a { benchmark.is_sound(tolerance) }
  require every _, benchmark in b { benchmark.is_sound(tolerance) }
  require tabulate(a, published, tolerance) returns _, tabulate(b, published, tolerance) returns _
  claim tabulate(a, published, tolerance) == tabulate(b, published, tolerance)

  same_members_sorted(all_names(a, published), all_names(b, published), (x, y) => x < y)
  prove identical(join(a, published), join(b, published))
}
