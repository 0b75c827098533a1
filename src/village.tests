import ./tunnel { Cellar, cellar_count }

fn village_of(seed: Int) -> Village {
  var rng = random.new(seed)
  lay_out(edit rng)
}

test "every place is in the village once" (seed: Int) {
  village = village_of(seed)
  for place in Place.all { expect village.places.count(other => other == place) == 1 }
  expect village.places[village.gate] == :gate
}

test "the big house covers your home and three neighbors" (seed: Int) {
  village = village_of(seed)
  for plot, place in village.places {
    expect village.is_in_big_house(plot) == (place is :home | :aunt | :widow | :weavers)
  }
}

test "things hide apart, with the shovel at home and the teacups next door" (seed: Int) {
  village = village_of(seed)
  expect Set.of(village.hiding_places.map(spot => spot.plot)).size == thing_count
  expect village.places[village.hiding_place(:shovel).plot] == :home
  expect village.places[village.hiding_place(:teacups).plot] is :aunt | :widow | :weavers
}

test "the tunnel runs from yard to yard, past the cistern and under your home" (seed: Int) {
  village = village_of(seed)
  expect Set.of(village.tunnel.plots).size == Cellar.all.size
  for i in 1..cellar_count {
    expect grid.distance(village.tunnel.plots[i - 1], village.tunnel.plots[i]) == 1
  }

  for plot, place in village.places {
    expect village.tunnel.has_stairs(plot) == (place is :well_yard | :fig_yard)
  }

  expect village.tunnel.cellar_under(village.hiding_place(:cistern).plot) == :cistern
  expect village.tunnel.cellar_under(village.hiding_place(:shovel).plot) == :home
}

test "the only cellars next to the vault are the two that the tunnel joins to it" (seed: Int) {
  village = village_of(seed)
  vault = village.tunnel.plot_of(:vault)
  for plot in village.tunnel.plots {
    expect (grid.distance(plot, vault) == 1) == village.tunnel.joins(plot, vault)
  }
}

test "the cistern is on the well's side of the vault, and the shovel on the fig's" (seed: Int) {
  village = village_of(seed)
  (thing, yard) = each((Thing.cistern, Place.well_yard), (Thing.shovel, Place.fig_yard))
  expect village.places[village.tunnel.yard_on_side_of(village.hiding_place(thing).plot)] == yard
}

test "every plot starts buried" (seed: Int) {
  var rng = random.new(seed)
  expect village_of(seed).bury(edit rng).sand.all(depth => depth > 0)
}
