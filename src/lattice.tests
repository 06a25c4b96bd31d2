test site_named {
  "aaa"  => 0
  "abc"  => 18
  "ppp"  => 4095
  "aaq"  => none
  "AAA"  => none
  "aa"   => none
  "aaaa" => none
  ""     => none
}

test "every site is found by its name" {
  for site in 0..site_count { expect site_named(name(site)) == site }
}

test "the cube wraps around at its faces" {
  expect Direction.all.map(direction => name(neighbor(0, direction)))
    == ["baa", "paa", "aba", "apa", "aab", "aap"]
  expect Direction.all.map(direction => name(neighbor(site_count - 1, direction)))
    == ["app", "opp", "pap", "pop", "ppa", "ppo"]
}
