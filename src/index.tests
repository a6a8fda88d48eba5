import random

test "every record is found, whenever the large ones come" (seed: Int) {
  var rng = random.new(seed), starts: List<Size> = [8], index = Index(8)
  for _ in 0..rng.below(600) {
    size_bits = if rng.chance(0.99) { 9 + starts.size / 100 } else { rng.below(34) }
    end = starts[starts.size - 1] + rng.between(1, 1 << size_bits)
    starts.push(end)
    index.push(end)
  }

  expect index.count() == starts.size - 1
  for item, start in starts { expect index.start(item) == start }
}

test "a record of about 2^16 bytes is found" {
  size = each(65_534..=65_537)
  var index = Index(8)
  for end in [9, 9 + size, 10 + size] { index.push(end) }
  expect [0, 1, 2, 3].map(item => index.start(item)) == [8, 9, 9 + size, 10 + size]
}
