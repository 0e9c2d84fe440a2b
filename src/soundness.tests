import ./puzzle { Fact, Statement }
import ./samples { ada, ben, cleo, guilty, innocent, lying, truthful }

fn key_with_one_liar(facts: [Fact]) -> Key {
  sound_key(Puzzle { statements: facts.map(fact => Statement.plain(fact)), liar_count: 1 })
}

expect key_with_one_liar([truthful(ben), lying(ada), guilty(ben)]) fails :no_culprit
expect key_with_one_liar([guilty(ben), innocent(ben), lying(ada)]) fails :several_culprits([0, 2])
expect key_with_one_liar([lying(ben), lying(ada), guilty(ben)]) fails :no_liar
expect key_with_one_liar([truthful(ben), truthful(ada), innocent(ben)]) fails :second_guess

test "a sound puzzle needn't mix the forms or mention everyone, and may have a confession" {
  key = key_with_one_liar([guilty(ada), guilty(ada), innocent(ada)])
  expect key.solution.culprit == ada and key.solution.suspects_found(:lying) == [cleo]
}
