test "the pull changes during a flight, and from one asteroid to the next" {
  place = each(Site.all)
  expect pull_at(place, 1, 0) == pull_at(place, 1, 149)
  expect pull_at(place, 1, 149) != pull_at(place, 1, 150)
  expect pull_at(place, 1, 0) != pull_at(place, 2, 0)
}
