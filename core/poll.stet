// Counts the votes in one cluster for the values that could be its defaults. A vote is a style.
import ./numbering { Numbered, has_valid_numbers }
import ./style { Attributes }

// A poll is `empty` until something votes. It's then `unopposed`, which is too few votes for a
// default, so that style is only passed on to the parent's poll. It's `Frozen` so that this takes
// no copy, however many clusters it goes through. From the second vote on, the poll is `counted`.
pub type Poll = empty | unopposed(Frozen<Numbered>) | counted(Tally)

// For each attribute that every voter has set, how many of them gave it each value.
pub type Tally { counts: Map<Text, Map<Size, Int>> }
  claim every _, values in @counts {
    every _, count in values { count >= 0 }
  }

pub fn Poll.vote(edit self, take style: Frozen<Numbered>) {
  claim self is not :empty and every name: Text {
    @has(name) == ((old style).value.has(name) and (old self is :empty or (old self).has(name)))
  }

  claim every value_count: Size {
    if (old self).has_valid_votes(value_count)
        and has_valid_numbers((old style).value, value_count) {
      @has_valid_votes(value_count)
    }
  }

  match edit self {
    :empty => self = :unopposed(style)
    :unopposed(first) => {
      var tally = Tally(first.value)
      tally.add(style.value)
      self = :counted(tally)
    }
    :counted(tally) => tally.add(style.value)
  }
}

// Returns what the poll's cluster votes for in its parent.
pub fn Poll.outcome(self) -> Frozen<Numbered>? {
  match self {
    :empty => none
    :unopposed(style) => style
    :counted(tally) => Frozen.of(tally.winners())
  }
}

fn Tally.new(first: Numbered) -> Tally {
  claim every name: Text { result.counts.has(name) == first.has(name) }
  claim every value_count: Size {
    if has_valid_numbers(first, value_count) { result.has_valid_candidates(value_count) }
  }

  var counts = Map<Text, Map<Size, Int>>()
  for name, value in first { counts.get_or_insert(name, Map()).increment(value) }
  Tally { counts }
}

fn Tally.add(edit self, style: Numbered) {
  claim every name: Text {
    @counts.has(name) == ((old @counts).has(name) and style.has(name))
  }

  claim every value_count: Size {
    if (old self).has_valid_candidates(value_count) and has_valid_numbers(style, value_count) {
      @has_valid_candidates(value_count)
    }
  }

  @counts.retain((name, _) => style.has(name))
  for name, value in style {
    if edit @counts.get(name) is some(counts) { counts.increment(value) }
  }
}

// Returns the commonest value of each attribute. In a tie, the value that came first wins.
fn Tally.winners(self) -> Numbered {
  claim every name: Text { result.has(name) == @counts.has(name) }
  claim every value_count: Size {
    if @has_valid_candidates(value_count) { has_valid_numbers(result, value_count) }
  }

  var winners = Numbered()
  for name, counts in @counts {
    var winner: Size = 0, most = 0
    for value, count in counts {
      if count > most {
        winner = value
        most = count
      }
    }

    winners[name] = winner
  }

  winners
}

// Returns the defaults that the tally's cluster should declare. Declaring one takes a setting
// itself, so a winner is only chosen if it saves at least two more than the inherited value does.
// Those that replace an inherited default come first, in the inherited order.
pub fn Tally.worth_declaring(self, inherited: Numbered) -> Numbered {
  proved require every name, _ in inherited { @counts.has(name) }
  claim every name, _ in result { @counts.has(name) }
  claim every value_count: Size {
    if @has_valid_candidates(value_count) { has_valid_numbers(result, value_count) }
  }

  winners = @winners()
  var chosen = Numbered()
  for name, value in inherited {
    winner = winners[name]
    if @votes_for(name, winner) - @votes_for(name, value) >= 2 { chosen[name] = winner }
  }

  for name, winner in winners {
    if not inherited.has(name) and @votes_for(name, winner) >= 2 { chosen[name] = winner }
  }

  chosen
}

fn Tally.votes_for(self, name: Str, value: Size) -> Int {
  proved require @counts.has(name)

  @counts[name].get(value) else 0
}

// The rest is only for the claims.

// Each vote is for some of the first `value_count` values.
pub spec fn Poll.has_valid_votes(self, value_count: Int) -> Bool {
  match self {
    :empty => true
    :unopposed(style) => has_valid_numbers(style.value, value_count)
    :counted(tally) => tally.has_valid_candidates(value_count)
  }
}

// Any number that could win stands for one of the first `value_count` values. That includes 0,
// which is where the search for a winner starts.
spec fn Tally.has_valid_candidates(self, value_count: Int) -> Bool {
  every _, votes in @counts {
    value_count > 0 and every number, _ in votes { number < value_count }
  }
}

// Whether there are voters, and all of them have set the attribute.
pub spec fn Poll.has(self, name: Text) -> Bool {
  match self {
    :empty => false
    :unopposed(style) => style.value.has(name)
    :counted(tally) => tally.counts.has(name)
  }
}

// The poll only has attributes that a voter with this style has set.
pub spec fn Poll.has_heard(self, style: Attributes) -> Bool {
  self is not :empty and every name: Text { not @has(name) or style.has(name) }
}

// No voter would get an attribute from these defaults that it hadn't set.
pub spec fn Poll.allows(self, defaults: Numbered) -> Bool {
  self is :empty or every name, _ in defaults { @has(name) }
}
