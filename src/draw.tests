import ./fixtures { fingerprint }

fn drawn(seed: u64) -> Kitchen {
  var rng = random.new(seed)
  draw_kitchen(edit rng)
}

test "no place is a dead end or out of reach, and no edge is drawn twice" (seed: u64) {
  edges = drawn(seed).edges
  for place in Place.all {
    expect edges.any(edge => edge.from == place) == (place != :bowl)
    expect edges.any(edge => edge.to == place) == (place != :jar)
  }

  expect Set.of(edges.map(edge => (edge.from, edge.to))).size == edges.size
}

test "two edges are long flops, which skip one stage" (seed: u64) {
  strides = drawn(seed).edges.map(edge => edge.to.stage - edge.from.stage)
  expect strides.count(stride => stride == 2) == 2 and strides.all(stride => stride is 1 | 2)
}

test "there's salt, and each tin has a place and a later target of its own" (seed: u64) {
  tins = drawn(seed).tins
  expect tins.any(tin => tin.contents == :salt)
  expect tins.all(tin => tin.place.stage < tin.target.stage and tin.target != :bowl)
  expect Set.of(tins.map(tin => tin.place)).size == tins.size
  expect Set.of(tins.map(tin => tin.target)).size == tins.size
}

test "the cat really changes beds, and never prowls for longer than a cling lasts" (seed: u64) {
  naps = drawn(seed).heat.naps
  for at in 1..naps.size {
    expect naps[at].bed != naps[at - 1].bed
    expect 1 <= naps[at].starts - naps[at - 1].ends <= 2
  }

  expect naps[0].starts == 0 and naps[naps.size - 1].ends >= dawn - 1
}

// Players come back to a kitchen by its seed, so this answer must never change.
test "a thousand seeds draw what they always have" {
  expect fingerprint(List.filled_by(1000, seed => drawn(u64(seed)))) == "c39a736f39cebe16"
}
