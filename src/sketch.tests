fn sketch_of(hashes: [u64]) -> Sketch<4> {
  var sketch = Sketch.new<4>()
  sketch.add_all(hashes)
  sketch
}

test "a hash's low bits choose its slot, and its leading zeros its rank" {
  expect sketch_of([0x8000_0000_0000_0001, 0x1000_0000_0000_0003]).registers == [0, 4 * 1, 0, 4 * 4]
  expect sketch_of([0]).registers == [4 * 41, 0, 0, 0]
}

test "merging two runs gives the registers of one run" (first: List<u64>, second: List<u64>) {
  var merged = sketch_of(first)
  merged.merge(sketch_of(second))
  expect merged == sketch_of(second + first)
}
