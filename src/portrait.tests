import ./edition { Recipe, make_edition }
import ./puzzle { LiarCount, SuspectCount }
import ./story { make_story }

fn looks_for(seed: Int) -> List<Look> {
  var rng = random.new(seed)
  story = make_story(edit rng, 6)
  make_looks(edit rng, story.people)
}

test "six suspects can be told apart" (seed: Int) {
  looks = looks_for(seed)
  expect Set.of(looks.map(look => look.palette)).size == 6
  expect Set.of(looks.map(look => look.expression)).size == 6
  expect Set.of(looks.map(look => look.hair)).size >= 4
}

test "only someone who has been caught has frosting on their face" (seed: Int) {
  look = looks_for(seed)[0]
  expect not look.portrait(0, 0, 50).text().contains("frosting")
  expect look.caught_portrait(0, 0, 50).text().contains("frosting")
}

test "a cast's faces are of the kinds that it asks for, whatever its order" (name: Text) {
  she = Person { name: "Zoë{name}", gender: :woman }
  he = Person { name: "Tom", gender: :man }
  unmarked = Person { name: "Al", gender: none }
  looks = looks_of_cast([she, he, unmarked])
  expect looks[0].hair is :long | :bob | :bun | :curls
  expect looks[1].hair is not :long | :bob | :bun
  for look in [looks[0], looks[2]] {
    expect look.whiskers == :clean and not look.has_tie and look.hair != :bald
  }

  expect looks_of_cast([he, unmarked, she]) == [looks[1], looks[2], looks[0]]
}

// One suspect in one edition: all that a reader can see of them, and what the key says.
type Sighting { features: List<Text>, is_guilty: Bool, is_lying: Bool }

fn features(person: Person, look: Look) -> List<Text> {
  [
    "name {person.name}",
    "gender {person.gender else panic("a seed gives everyone a gender")}",
    "color {look.palette}",
    "skin {look.skin}",
    "hair {look.hair}",
    "hair color {look.hair_color}",
    "whiskers {look.whiskers}",
    "glasses {look.has_glasses}",
    "tie {look.has_tie}",
    "expression {look.expression}",
  ]
}

fn sightings(weeks: Size, suspect_count: SuspectCount, liar_count: LiarCount) -> List<Sighting> {
  List
    .filled_by(weeks, seed => {
      week = make_edition(Recipe { seed, suspect_count, liar_count })
      week.key.puzzle().suspects().map(suspect => Sighting {
        features: features(week.story.people[suspect], week.looks[suspect]),
        is_guilty: suspect == week.key.solution.culprit,
        is_lying: week.key.solution.verdict(suspect) == :lying,
      })
    })
    .flat_map(lineup => lineup)
}

// Lists the features whose owners are marked more often than others, or less often, by over four
// standard deviations. Chance alone does that to about one feature in 16,000.
fn tells(seen: [Sighting], is_marked: fn(Sighting) -> Bool) -> List<Text> {
  share = F64(seen.count(is_marked)) / F64(seen.size)
  var owners = Map<Text, Int>(), marked = Map<Text, Int>()
  for sighting in seen {
    for feature in sighting.features {
      owners.increment(feature)
      if is_marked(sighting) { marked.increment(feature) }
    }
  }

  owners.keys().filter(feature => {
    expected = share * F64(owners[feature])
    (F64(marked.get(feature) else 0) - expected).abs() > 4.0 * (expected * (1.0 - share)).sqrt()
  })
}

test "no name, color or part of a face hints at who is guilty or who is lying" {
  set_time_limit(120s)
  (suspect_count, liar_count) = each((3, 1), (4, 2), (6, 3))
  seen = sightings(500, suspect_count, liar_count)
  expect tells(seen, sighting => sighting.is_guilty) == []
  expect tells(seen, sighting => sighting.is_lying) == []
}

test "it would be noticed if one culprit in five looked smug on purpose" {
  set_time_limit(120s)
  var seen = sightings(500, 4, 2)
  for at in 0..seen.size / 5 {
    if seen[at].is_guilty { seen[at].features[9] = "expression smug" }
  }

  expect tells(seen, sighting => sighting.is_guilty) == ["expression smug"]
}
