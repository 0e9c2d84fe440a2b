// What the suspects can say, and what it takes for an account of the crime to fit a puzzle.

pub const min_suspects = 3
pub const max_suspects = 6

pub type SuspectCount = Int where min_suspects <= it <= max_suspects
pub type LiarCount = Int where 1 <= it < max_suspects

// A suspect is known by their place in the lineup.
pub type Suspect = Int where 0 <= it < max_suspects

// Has one bit for each suspect.
pub type SuspectBits = Int where 0 <= it < 1 << max_suspects

// One account of what happened: who ate the cake, and who is lying about it.
pub data Account { culprit: Suspect, liars: SuspectBits }

pub fn Account.is_liar(self, suspect: Suspect) -> Bool { ((@liars >> suspect) & 1) == 1 }

// Any set of liars has its bits, so trying every account leaves out no combination.
pub proof fn any_suspects_can_be_the_liars(culprit: Suspect, is_lying: [Bool; max_suspects]) {
  claim any liars: SuspectBits {
    every suspect: Suspect {
      Account { culprit, liars }.is_liar(suspect) == is_lying[suspect]
    }
  }
}

pub fn Account.liar_count(self) -> Int {
  claim result == range_list(0, max_suspects).count(suspect => @is_liar(suspect))

  var count = 0
  for suspect in 0..max_suspects {
    if @is_liar(suspect) { count += 1 }
  }

  count
}

pub table Quality | is_about_honesty: Bool | opposite: Quality {
  guilty          | false                  | :innocent
  innocent        | false                  | :guilty
  lying           | true                   | :truthful
  truthful        | true                   | :lying
}

// The smallest thing that can be said, such as "Ben is lying". It may be false.
pub data Fact { about: Suspect, quality: Quality }

pub fn honesty_fact(about: Suspect, is_lying: Bool) -> Fact {
  Fact { about, quality: if is_lying { :lying } else { :truthful } }
}

pub fn Fact.opposite(self) -> Fact {
  claim every account: Account { result.holds(account) != @holds(account) }

  Fact { about: @about, quality: @quality.opposite }
}

pub fn Fact.holds(self, account: Account) -> Bool {
  match @quality {
    :guilty => account.culprit == @about
    :innocent => account.culprit != @about
    :lying => account.is_liar(@about)
    :truthful => not account.is_liar(@about)
  }
}

// There's no bare "or", so a statement can't leave it open whether both parts may be true.
pub type Connective = both | one_or_both | one_not_both | if_then

pub fn Connective.is_true(self, first: Bool, second: Bool) -> Bool {
  match self {
    :both => first and second
    :one_or_both => first or second
    :one_not_both => first != second
    :if_then => not first or second
  }
}

pub type Statement = plain(Fact) | joined(Fact, Connective, Fact)

pub fn Statement.holds(self, account: Account) -> Bool {
  match self {
    :plain(fact) => fact.holds(account)
    :joined(first, connective, second) =>
      connective.is_true(first.holds(account), second.holds(account))
  }
}

pub fn Statement.parts(self) -> List<Fact> {
  match self {
    :plain(fact) => [fact]
    :joined(first, _, second) => [first, second]
  }
}

// Each suspect makes one statement, and the printed rule is that exactly `liar_count` are false.
pub data Puzzle { statements: List<Statement>, liar_count: LiarCount }
  where min_suspects <= statements.size <= max_suspects, liar_count < statements.size

pub fn Puzzle.size(self) -> SuspectCount { @statements.size }

pub fn Puzzle.suspects(self) -> List<Suspect> { List.filled_by(@size(), suspect => suspect) }

// One thing that the reader is told.
pub type Clue = statement(speaker: Suspect) | liar_count

pub fn Puzzle.clues(self) -> List<Clue> {
  List.filled_by(@size(), speaker => Clue.statement(speaker)) + [:liar_count]
}

// Reports whether the account's culprit and liars are all in the lineup.
pub fn Puzzle.covers(self, account: Account) -> Bool {
  claim result
    == (account.culprit < @statements.size
      and every suspect in @statements.size..max_suspects { not account.is_liar(suspect) })

  account.culprit < @size() and account.liars < 1 << @size()
}

// Reports whether the account fits this one clue, whatever the others say.
pub fn Puzzle.agrees(self, clue: Clue, account: Account) -> Bool {
  claim if clue is :liar_count { result == (account.liar_count() == @liar_count) }
  claim if clue is :statement(speaker) and speaker < @statements.size {
    result == (account.is_liar(speaker) == not @statements[speaker].holds(account))
  }

  match clue {
    :statement(speaker) =>
      speaker < @size() and @statements[speaker].holds(account) != account.is_liar(speaker)
    :liar_count => account.liar_count() == @liar_count
  }
}

// Reports whether the account fits everything that the reader is told.
pub fn Puzzle.allows(self, account: Account) -> Bool {
  claim result
    == (@covers(account)
      and account.liar_count() == @liar_count
      and every speaker, statement in @statements {
        account.is_liar(speaker) == not statement.holds(account)
      })

  // The printed count is exactly the number of false statements.
  claim if result {
    @statements.count(statement => not statement.holds(account)) == @liar_count
  } by {
    if result { each_liar_has_a_false_statement(@statements, account) }
  }

  @covers(account)
    and @agrees(:liar_count, account)
    and every speaker in 0..@size() { @agrees(:statement(speaker), account) }
}

proof fn each_liar_has_a_false_statement(statements: [Statement], account: Account) {
  require statements.size <= max_suspects
  require every speaker, statement in statements {
    account.is_liar(speaker) == not statement.holds(account)
  }

  claim statements.count(statement => not statement.holds(account))
    == range_list(0, statements.size).count(suspect => account.is_liar(suspect))

  if not statements.is_empty() {
    each_liar_has_a_false_statement(statements[..statements.size - 1], account)
  }
}

// Returns every combination of a culprit and a set of liars that `is_wanted` accepts.
pub fn accounts_where(is_wanted: pure fn(Account) -> Bool) -> List<Account> {
  claim every account: Account { result.has(account) == is_wanted(account) }

  var wanted = List<Account>()
  for culprit in 0..max_suspects {
    for liars in 0..1 << max_suspects {
      invariant every account: Account {
        wanted.has(account)
          == ((account.culprit < culprit or (account.culprit == culprit and account.liars < liars))
            and is_wanted(account))
      }

      candidate = Account { culprit, liars }
      if is_wanted(candidate) { wanted.push(candidate) }
    }
  }

  wanted
}
