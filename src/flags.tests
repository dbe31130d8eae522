import random

// Most positions are at or beside the edge of a block.
fn any_position(edit rng: random.Rng, size: Size) -> Size {
  near_an_edge = block_size * rng.below(6) + rng.between(-1, 1)
  if rng.chance(0.7) { near_an_edge.clamp(0, size) } else { rng.below(size + 1) }
}

test "a search finds what a look at every flag does" (seed: Int) {
  var rng = random.new(seed), flags = Flags.new(), plain = List<Bool>()
  for _ in 0..30 {
    added = if plain.size < 5 * block_size { rng.between(1, block_size) } else { 0 }
    flags.grow_by(added)
    plain.grow_by(added, false)
    for _ in 0..rng.below(3) {
      at = any_position(edit rng, plain.size - 1)
      after = min(at + rng.between(1, 3), plain.size)
      flags.set(at, after)
      plain[at..after].fill(true)
    }

    (a, b) = (any_position(edit rng, plain.size), any_position(edit rng, plain.size))
    (start, end) = (min(a, b), max(a, b))
    expected = List.filled_by(end - start, at => start + at).filter(at => plain[at])
    expect flags.first_in(start, end) == expected.first()
    expect flags.last_in(start, end) == expected.last()

    var found = List<Int>(), next = start
    while flags.first_run(next, end) is some((first, after)) {
      expect after == end or not plain[after]
      for at in first..after { found.push(at) }
      next = after
    }

    expect found == expected
    if rng.chance(0.3) {
      flags.clear(start, end)
      plain[start..end].fill(false)
    }
  }
}
