test "spans that overlap are one, and spans that only touch aren't" {
  spans = [(3, 5), (0, 2), (2, 4), (6, 7)].map(((from, to)) => Span { from, to })
  expect places(spans, 7) == [:first, :later, :first, :later, :later, :outside, :first]
}
