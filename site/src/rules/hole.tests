expect layouts.size == holes_per_round and layouts.sum(layout => layout.par) == 31
expect (hole_number(8), round_number(8), hole_number(9), round_number(9)) == (9, 1, 1, 2)

test "every hole has woods, dry ground round its basket and room to throw" {
  hole = Hole(each(1, 2), each(0..18))
  expect hole.trees.size > 100
  expect not hole.is_near_water(hole.basket.vector(), 5.0)
  for tree in hole.trees {
    expect not is_wet(hole.pools, tree.place.spot())
    expect tree.place.length() > 6.0 and tree.place.distance_to(hole.basket.vector()) > 6.0
  }
}

test "a seed always grows the same woods, and another grows others" {
  expect Hole(7, 3).trees == Hole(7, 3).trees
  expect Hole(7, 3).trees != Hole(8, 3).trees
}

test "a mirrored hole has its basket, water and sentries on the other side" {
  hole = Hole.without_woods(mirrored(layout_of(0)))
  expect (hole.basket.x, hole.pools[0].center.x, hole.trees[0].place.x) == (300, -1500, 8.0)
}

test "a pine is widest at its lowest branches, and an oak halfway up its crown" {
  pine = Tree { place: at(0.0, 0.0), species: :pine, height: 10.0 }
  oak = Tree { ..pine, species: :oak }
  expect pine.reach_at(2.0) == 0.0 and pine.reach_at(11.0) == 0.0
  expect pine.reach_at(2.21).is_near(2.1, 0.01) and oak.reach_at(6.8).is_near(3.4, 0.01)
}
