import ./story { make_story }

fn looks_for(seed: Int) -> List<Look> {
  var rng = random.new(seed)
  story = make_story(edit rng, 6)
  make_looks(edit rng, story.people)
}

test "six suspects can be told apart" (seed: Int) {
  looks = looks_for(seed)
  expect Set.of(looks.map(look => look.palette)).size == 6
  expect Set.of(looks.map(look => look.expression)).size == 6
  expect Set.of(looks.map(look => look.hair)).size >= 4
}

test "only someone who has been caught has frosting on their face" (seed: Int) {
  look = looks_for(seed)[0]
  expect not look.portrait(0, 0, 50).text().contains("frosting")
  expect look.caught_portrait(0, 0, 50).text().contains("frosting")
}
