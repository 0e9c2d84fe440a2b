import ./puzzle { Connective, Statement }
import ./samples { ada, ben, cleo, dev, guilty, innocent, lying, settled_puzzle }

test "swapping the parts of an and or an or says the same thing, but not those of an if" {
  connective = each(Connective.all)
  statements: List<Statement> = [
    :joined(lying(cleo), connective, innocent(ben)),
    :joined(innocent(ben), connective, lying(cleo)),
    :plain(guilty(ada)),
  ]

  expect flaws(Puzzle { statements, liar_count: 1 }).is_empty() == (connective == :if_then)
  expect flaws(settled_puzzle()).is_empty()
}

test "confessions come first, and then every pair, by its earlier suspect and then by the other" {
  statements = [ben, ben, dev, dev, ben].map(accused => Statement.plain(guilty(accused)))
  eva = 4
  expect flaws(Puzzle { statements, liar_count: 1 }) == [
    :confession(ben),
    :confession(dev),
    :echo(ada, ben),
    :echo(ada, eva),
    :echo(ben, eva),
    :echo(cleo, dev),
  ]
}

test "a statement that can never be true isn't a confession, but has the same place in the order" {
  statements: List<Statement> = [
    :plain(guilty(ada)),
    :joined(guilty(ada), :both, guilty(cleo)),
    :plain(guilty(cleo)),
    :joined(guilty(dev), :both, guilty(ben)),
  ]

  expect flaws(Puzzle { statements, liar_count: 1 })
    == [:confession(ada), :never_true(ben), :confession(cleo), :never_true(dev), :echo(ben, dev)]
}

test "a statement that only the count of liars rules out has no flaw" {
  statements: List<Statement> = [
    :joined(lying(ben), :both, lying(cleo)),
    :plain(innocent(ben)),
    :plain(innocent(cleo)),
  ]
  expect flaws(Puzzle { statements, liar_count: 1 }) == []
}
