// Moves the attributes that styles have in common into the defaults of their clusters.
//
// A default reaches everything in its cluster, however deep, and can be overridden but not unset.
// So an attribute can only become a default if everything in the cluster sets it to some value.
//
// A style may be large, and there may be many clusters, so no cluster is to pay for a style that
// only passes through it. Values are known by their numbers, and a cluster with fewer than two
// voters shares what it's given.
import ./graph { root }
import ./style { Attributes }

// A node or an edge, and the cluster where it's written.
pub data Member { cluster: Size, style: read Attributes }

// What's left to write: the defaults that each cluster declares, and each member's own attributes.
pub data Factored { declared: List<Attributes>, own: List<Attributes> }

// A style that has each value's position in a set of values, in place of its text.
type Numbered = Map<Text, Size>

type Poll = empty | unopposed(Frozen<Numbered>) | counted(Tally)

// For each attribute that every voter has set, how many of them gave it each value.
type Tally { counts: Map<Text, Map<Size, Int>> }
  claim every _, values in @counts {
    every _, count in values { count >= 0 }
  }

// `parents` has the parent of each cluster, as in a Graph.
pub fn factor(parents: [Size], members: [Member]) -> Factored {
  require is_tree(parents), members.all(member => member.cluster < parents.size)

  // Every attribute of every member has the value that it had, and one that wasn't set still isn't.
  claim result.declared.size == parents.size and result.own.size == members.size
  claim every at, member in members {
    every name: Text {
      (result.own[at].get(name) else default_in(parents, result.declared, member.cluster, name))
        == member.style.get(name)
    }
  }

  (polls, values) = poll_clusters(parents, members)
  (in_force, declared) = declare_defaults(parents, polls, values)
  own = members.map(member => overrides(member.style, in_force[member.cluster].value, values))
  Factored { declared, own }
}

// How DOT finds a default: in the nearest cluster that declares one.
spec fn default_in(parents: [Size], declared: [Attributes], cluster: Int, name: Text) -> Text? {
  decreases max(cluster, 0)

  if not (0 <= cluster < min(parents.size, declared.size)) { return none }
  if declared[cluster].get(name) is some(value) { return value }
  if parents[cluster] < cluster {
    default_in(parents, declared, parents[cluster], name)
  } else {
    none
  }
}

fn is_tree(parents: [Size]) -> Bool {
  parents.first() == root and every cluster in 1..parents.size { parents[cluster] < cluster }
}

// Returns the defaults that are in force in each cluster, and those of them that it has to declare.
fn declare_defaults(
  parents: [Size],
  polls: [Poll],
  values: Set<Text>,
) -> (List<Frozen<Numbered>>, List<Attributes>) {
  proved require is_tree(parents), polls.size == parents.size, is_passed_up(parents, polls, 1)
  proved require every poll in polls { poll.is_below(values.size) }
  claim result.0.size == parents.size and result.1.size == parents.size
  claim every cluster in 0..parents.size {
    every name: Text {
      value_of(result.0[cluster].value, name, values)
        == default_in(parents, result.1, cluster, name)
    }
  }

  claim every cluster, defaults in result.0 {
    polls[cluster].allows(defaults.value) and is_below(defaults.value, values.size)
  }

  var in_force = List<Frozen<Numbered>>(), declared = List<Attributes>()
  for cluster, parent in parents {
    invariant in_force.size == cluster and declared.size == cluster
    invariant every done, defaults in in_force {
      polls[done].allows(defaults.value) and is_below(defaults.value, values.size)
    }

    // Each cluster so far has what it declares in force, and otherwise what its parent has.
    invariant every done in 0..cluster { is_declared(parents, in_force, declared, values, done) }

    inherited = if cluster == root { Frozen.of(Numbered()) } else { in_force[parent] }
    if polls[cluster] is :counted(tally) {
      defaults = tally.choose_defaults(inherited.value)
      declared.push(changes(defaults, inherited.value, values))
      in_force.push(Frozen.of(defaults))
    } else {
      declared.push(Attributes())
      in_force.push(inherited)
    }
  }

  prove every cluster in 0..parents.size {
    every name: Text {
      value_of(in_force[cluster].value, name, values)
        == default_in(parents, declared, cluster, name)
    }
  } by {
    lookup_finds_what_is_in_force(parents, in_force, declared, values, cluster)
  }

  (in_force, declared)
}

// Returns those of a cluster's defaults that it doesn't inherit.
fn changes(defaults: Numbered, inherited: Numbered, values: Set<Text>) -> Attributes {
  proved require is_below(defaults, values.size)
  claim every name: Text {
    result.get(name)
      == if defaults.get(name) == inherited.get(name) {
        none
      } else {
        value_of(defaults, name, values)
      }
  }

  var changed = Attributes()
  for name, number in defaults {
    if inherited.get(name) != number { changed[name] = values.key_at(number) }
  }

  changed
}

// Returns the part of a style that the defaults don't already say.
fn overrides(style: Attributes, defaults: Numbered, values: Set<Text>) -> Attributes {
  proved require is_below(defaults, values.size)
  claim every name: Text {
    result.get(name)
      == if style.get(name) == value_of(defaults, name, values) { none } else { style.get(name) }
  }

  style.filter(
    (name, value) => not (defaults.get(name) is some(number) and values.key_at(number) == value)
  )
}

// A member votes in its own cluster. A cluster that has voters then casts one vote in its parent,
// for the values that won, so the work doesn't grow with the depth of the clusters. Returns the
// polls, and the values that their numbers stand for.
fn poll_clusters(parents: [Size], members: [Member]) -> (List<Poll>, Set<Text>) {
  proved require is_tree(parents), every member in members { member.cluster < parents.size }
  claim result.0.size == parents.size and is_passed_up(parents, result.0, 1)
  claim every member in members { result.0[member.cluster].has_heard(member.style) }
  claim every poll in result.0 { poll.is_below(result.1.size) }

  var polls = List.filled(parents.size, Poll.empty), values = Set<Text>()
  for at, member in members {
    invariant every done in 0..at { polls[members[done].cluster].has_heard(members[done].style) }
    invariant every poll in polls { poll.is_below(values.size) }

    polls[member.cluster].vote(Frozen.of(numbered(member.style, edit values)))
  }

  for cluster in reverse 1..parents.size {
    invariant polls.size == parents.size and is_passed_up(parents, polls, cluster)
    invariant every poll in polls { poll.is_below(values.size) }

    if polls[cluster].outcome() is some(style) { polls[parents[cluster]].vote(style) }
  }

  (polls, values)
}

fn numbered(style: Attributes, edit values: Set<Text>) -> Numbered {
  claim every name: Text { result.has(name) == style.has(name) }
  claim values.size >= old values.size and is_below(result, values.size)

  var numbers = Numbered()
  for name, value in style {
    number = values.position(value) else values.size
    if number == values.size { values.add(value) }
    numbers[name] = number
  }

  numbers
}

fn Poll.vote(edit self, take style: Frozen<Numbered>) {
  claim self is not :empty and every name: Text {
    @has(name) == ((old style).value.has(name) and (old self is :empty or (old self).has(name)))
  }

  claim every count: Size {
    if (old self).is_below(count) and is_below((old style).value, count) { @is_below(count) }
  }

  match edit self {
    :empty => self = :unopposed(style)
    :unopposed(first) => {
      var tally = Tally(first.value)
      tally.add(style.value)
      self = :counted(tally)
    }
    :counted(tally) => tally.add(style.value)
  }
}

// Returns what the poll's cluster votes for in its parent.
fn Poll.outcome(self) -> Frozen<Numbered>? {
  match self {
    :empty => none
    :unopposed(style) => style
    :counted(tally) => Frozen.of(tally.winners())
  }
}

fn Tally.new(first: Numbered) -> Tally {
  claim every name: Text { result.counts.has(name) == first.has(name) }
  claim every count: Size {
    if is_below(first, count) { result.is_below(count) }
  }

  var counts = Map<Text, Map<Size, Int>>()
  for name, value in first { counts.get_or_insert(name, Map()).increment(value) }
  Tally { counts }
}

fn Tally.add(edit self, style: Numbered) {
  claim every name: Text {
    @counts.has(name) == ((old @counts).has(name) and style.has(name))
  }

  claim every count: Size {
    if (old self).is_below(count) and is_below(style, count) { @is_below(count) }
  }

  @counts.retain((name, _) => style.has(name))
  for name, value in style {
    if edit @counts.get(name) is some(counts) { counts.increment(value) }
  }
}

// Returns the commonest value of each attribute. In a tie, the value that came first wins.
fn Tally.winners(self) -> Numbered {
  claim every name: Text { result.has(name) == @counts.has(name) }
  claim every count: Size {
    if @is_below(count) { is_below(result, count) }
  }

  var winners = Numbered()
  for name, counts in @counts {
    var winner: Size = 0, most = 0
    for value, count in counts {
      if count > most {
        winner = value
        most = count
      }
    }

    winners[name] = winner
  }

  winners
}

// Returns the defaults that are to be in force in the tally's cluster. Declaring one takes a
// setting itself, so a winner is only chosen if it saves at least two more than the inherited value
// does.
fn Tally.choose_defaults(self, inherited: Numbered) -> Numbered {
  claim every name, _ in inherited { result.has(name) }
  claim every name, _ in result { inherited.has(name) or @counts.has(name) }

  var defaults = copy inherited
  for name, winner in @winners() {
    already_saved = if inherited.get(name) is some(value) { @votes_for(name, value) } else { 0 }
    if @votes_for(name, winner) - already_saved >= 2 { defaults[name] = winner }
  }

  defaults
}

fn Tally.votes_for(self, name: Str, value: Size) -> Int {
  proved require @counts.has(name)

  @counts[name].get(value) else 0
}

// The rest is only for the proofs.

spec fn value_of(style: Numbered, name: Text, values: Set<Text>) -> Text? {
  values.keys().get(try style.get(name))
}

// These two say that each number stands for one of `count` values.
spec fn is_below(style: Numbered, count: Int) -> Bool {
  every _, number in style { number < count }
}

spec fn Poll.is_below(self, count: Int) -> Bool {
  match self {
    :empty => true
    :unopposed(style) => is_below(style.value, count)
    :counted(tally) => tally.is_below(count)
  }
}

spec fn Tally.is_below(self, count: Int) -> Bool {
  every _, votes in @counts {
    count > 0 and every number, _ in votes { number < count }
  }
}

// Whether there are voters, and all of them have set the attribute.
spec fn Poll.has(self, name: Text) -> Bool {
  match self {
    :empty => false
    :unopposed(style) => style.value.has(name)
    :counted(tally) => tally.counts.has(name)
  }
}

// The poll only has attributes that a voter with this style has set.
spec fn Poll.has_heard(self, style: Attributes) -> Bool {
  self is not :empty and every name: Text { not @has(name) or style.has(name) }
}

// No voter would get an attribute from these defaults that it hadn't set.
spec fn Poll.allows(self, defaults: Numbered) -> Bool {
  self is :empty or every name, _ in defaults { @has(name) }
}

// From the cluster `first` on, an attribute that's missing from a poll is missing from its
// parent's.
spec fn is_passed_up(parents: [Size], polls: [Poll], first: Int) -> Bool {
  every cluster in max(first, 1)..min(parents.size, polls.size) {
    if polls[cluster] is not :empty {
      parents[cluster] < polls.size and polls[parents[cluster]] is not :empty and every name: Text {
        not polls[parents[cluster]].has(name) or polls[cluster].has(name)
      }
    }
  }
}

// What's in force in the cluster is what it declares, or else what's in force in its parent.
spec fn is_declared(
  parents: [Size],
  in_force: [Frozen<Numbered>],
  declared: [Attributes],
  values: Set<Text>,
  cluster: Int,
) -> Bool {
  0 <= cluster < min(parents.size, min(in_force.size, declared.size)) and every name: Text {
    value_of(in_force[cluster].value, name, values)
      == (declared[cluster].get(name)
        else if parents[cluster] < cluster {
          value_of(in_force[parents[cluster]].value, name, values)
        } else {
          none
        })
  }
}

proof fn lookup_finds_what_is_in_force(
  parents: [Size],
  in_force: [Frozen<Numbered>],
  declared: [Attributes],
  values: Set<Text>,
  cluster: Int,
) {
  require 0 <= cluster < parents.size, in_force.size == parents.size, declared.size == parents.size
  require every each in 0..parents.size { is_declared(parents, in_force, declared, values, each) }
  claim every name: Text {
    value_of(in_force[cluster].value, name, values) == default_in(parents, declared, cluster, name)
  }

  decreases cluster

  if parents[cluster] < cluster {
    lookup_finds_what_is_in_force(parents, in_force, declared, values, parents[cluster])
  }
}
