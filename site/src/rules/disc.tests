test "no two discs in a box look or fly alike" (seed: u32) {
  var rng = random.new(seed)
  discs = fill_box(edit rng)
  expect Set.of(discs.map(disc => disc.looks.plastic)).size == 16
  expect Set.of(discs.map(disc => disc.looks.doodle)).size == 16
  expect discs.all(disc => discs.count(other => other.qualities == disc.qualities) == 1)
}

test "every disc turns one way and fades the other, and five are warped" (seed: u32) {
  var rng = random.new(seed)
  discs = fill_box(edit rng)
  expect discs.all(disc => disc.qualities.turn * disc.qualities.fade < 0.0)
  expect discs.count(disc => disc.qualities.turn < 0.0) == 5
}
