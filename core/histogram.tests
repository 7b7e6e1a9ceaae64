test "an age counts toward a cutoff from the moment that it reaches it" {
  var ages = Histogram.new([1h, 2h, 4h])
  ages.add(1h - 1us, 1)
  ages.add(1h, 10)
  ages.add(4h - 1us, 100)
  ages.add(4h, 1000)
  expect ages.totals() == [1110, 1100, 1000]
}

test "each total is what a scan of the ages gives" (entries: List<(i8, u32)>) {
  var ages = Histogram.new([1s, 2s, 5s, 100s])
  for (seconds, weight) in entries { ages.add(Int(seconds) * 1s, weight) }
  expect ages.totals() == [1, 2, 5, 100].map(cutoff => {
    entries.sum(((seconds, weight)) => if seconds >= cutoff { Int(weight) } else { 0 })
  })
}

test "cutoffs have to be positive and rising, and there has to be one" {
  expect Cutoffs.of([1us]) is not none
  expect Cutoffs.of([]) is none
  expect Cutoffs.of([0s, 1h]) is none
  expect Cutoffs.of([1h, 1h]) is none
  expect Cutoffs.of([2h, 1h]) is none
}
