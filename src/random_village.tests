test "a thrifty village can be won on its smallest flask, and on every larger one" {
  set_time_limit(120s)
  (seed, least) = each(thriftiest)
  usual = Puzzle(seed)
  expect usual.search_flasks_up_to(least - 1) is none and not thrifty_seeds(least - 1).has(seed)
  for flask in least..=99 {
    expect usual.search_flasks_up_to(flask) is not none and thrifty_seeds(flask).has(seed)
  }
}
