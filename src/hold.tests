import ./samples { lowpass, passband, staircase }

fn gap_edges(mask: Mask) -> List<(F64, F64)> { gaps(mask).map(gap => (F64(gap.from), F64(gap.to))) }

expect gap_edges(lowpass()) == [(8000.0, 12000.0)]
expect gap_edges(staircase()) == []

type Edge = Int where 0 <= it <= 8

test "the gaps are just where no band is, in order" (
  first: (Edge, Edge),
  rest: List<(Edge, Edge)>,
) {
  bands = (rest + [first]).map(((a, b)) => passband(F64(min(a, b)), F64(max(a, b)), -1.0, 1.0))
  found = gaps(Mask(16.0, bands))
  expect found.map(gap => gap.from).is_sorted()
  for hertz in List.filled_by(8, i => F64(i) + 0.5) {
    is_open = not bands.any(band => band.covers(hertz))
    expect found.count(gap => gap.covers(hertz)) == Int(is_open)
  }
}
