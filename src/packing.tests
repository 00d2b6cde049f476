import random

// Three numbers, each pair of which has this cap.
fn triangle(most: Int) -> List<Cap> {
  List.filled_by(3, at => Cap { positions: [at, (at + 1) % 3], most })
}

test "a goal that only fractions could reach is refused" {
  expect fill(3, triangle(999_999_999), 1_499_999_998) is not none
  expect fill(
    6,
    triangle(1)
      + triangle(1).map(cap => { Cap { ..cap, positions: cap.positions.map(at => at + 3) } }),
    3,
  ) is none
}

// Tries every way to go on from these numbers.
fn greatest_sum(size: Size, caps: [Cap], chosen: [Int]) -> Int? {
  if caps.any(cap => cap.positions.sum(at => chosen.get(at) else 0) > cap.most) { return none }
  if chosen.size == size { return chosen.sum() }
  [0, 1, 2, 3].filter_map(next => greatest_sum(size, caps, chosen + [next])).max()
}

test "the goal is reached just if some whole numbers reach it" (seed: u64) {
  var rng = random.new(seed)
  size = rng.between(1, 8)
  caps = List.filled_by(2 * size, at => {
    others = positions(size).filter(other => other == at % size or rng.chance(0.25))
    Cap { positions: others, most: rng.between(1, 3) }
  })

  best = greatest_sum(size, caps, []) else panic("zeros always fit")
  expect fill(size, caps, best) is some(numbers) and numbers.sum() == best
  expect fill(size, caps, best + 1) is none
}
