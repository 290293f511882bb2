// Moves the attributes that styles have in common into the defaults of their clusters.
//
// A default reaches everything in its cluster, however deep, and can be overridden but not unset.
// So an attribute can only become a default if everything in the cluster sets it to some value.
import ./graph { root }
import ./style { Attributes }

// A node or an edge, and the cluster where it's written.
pub data Member { cluster: Size, style: Attributes }

// What's left to write: the defaults that each cluster declares, and each member's own attributes.
pub data Factored { declared: List<Attributes>, own: List<Attributes> }

// For each attribute that every voter has set, how many of them gave it each value.
type Poll { has_voters: Bool = false, counts: Map<Text, Map<Text, Int>> = Map() }
  claim every _, values in @counts {
    every _, count in values { count >= 0 }
  }

// `parents` has the parent of each cluster, as in a Graph.
pub fn factor(parents: [Size], members: [Member]) -> Factored {
  require is_tree(parents), members.all(member => member.cluster < parents.size)

  // Every attribute of every member has the value that it had, and one that wasn't set still isn't.
  claim result.declared.size == parents.size and result.own.size == members.size
  claim every at, member in members {
    every name: Text {
      (result.own[at].get(name) else default_in(parents, result.declared, member.cluster, name))
        == member.style.get(name)
    }
  }

  (in_force, declared) = declare_defaults(parents, poll_clusters(parents, members))
  own = members.map(member => overrides(member.style, in_force[member.cluster]))
  Factored { declared, own }
}

// How DOT finds a default: in the nearest cluster that declares one.
spec fn default_in(parents: [Size], declared: [Attributes], cluster: Int, name: Text) -> Text? {
  decreases max(cluster, 0)

  if not (0 <= cluster < min(parents.size, declared.size)) { return none }
  if declared[cluster].get(name) is some(value) { return value }
  if parents[cluster] < cluster {
    default_in(parents, declared, parents[cluster], name)
  } else {
    none
  }
}

fn is_tree(parents: [Size]) -> Bool {
  parents.first() == root and every cluster in 1..parents.size { parents[cluster] < cluster }
}

// Returns the defaults that are in force in each cluster, and those of them that it has to declare.
fn declare_defaults(parents: [Size], polls: [Poll]) -> (List<Attributes>, List<Attributes>) {
  proved require is_tree(parents), polls.size == parents.size, is_passed_up(parents, polls, 1)
  claim result.0.size == parents.size and result.1.size == parents.size
  claim every cluster in 0..parents.size {
    every name: Text {
      result.0[cluster].get(name) == default_in(parents, result.1, cluster, name)
    }
  }

  claim every cluster, defaults in result.0 { polls[cluster].allows(defaults) }

  var in_force = List<Attributes>(), declared = List<Attributes>()
  for cluster, parent in parents {
    invariant in_force.size == cluster and declared.size == cluster

    // Each cluster so far has what it declares in force, and otherwise what its parent has.
    invariant every done in 0..cluster { is_declared(parents, in_force, declared, done) }

    inherited = if cluster == root { Attributes() } else { in_force[parent] }
    defaults = polls[cluster].choose_defaults(inherited)
    declared.push(overrides(defaults, inherited))
    in_force.push(defaults)
  }

  prove every cluster in 0..parents.size {
    every name: Text {
      in_force[cluster].get(name) == default_in(parents, declared, cluster, name)
    }
  } by {
    lookup_finds_what_is_in_force(parents, in_force, declared, cluster)
  }

  (in_force, declared)
}

// Returns the part of a style that the defaults don't already say.
fn overrides(style: Attributes, defaults: Attributes) -> Attributes {
  claim every name: Text {
    result.get(name) == if style.get(name) == defaults.get(name) { none } else { style.get(name) }
  }

  style.filter((name, value) => defaults.get(name) != value)
}

// A member votes in its own cluster. A cluster that has voters then casts one vote in its parent,
// for the values that won, so the work doesn't grow with the depth of the clusters.
fn poll_clusters(parents: [Size], members: [Member]) -> List<Poll> {
  proved require is_tree(parents), every member in members { member.cluster < parents.size }
  claim result.size == parents.size and is_passed_up(parents, result, 1)
  claim every member in members { result[member.cluster].has_heard(member.style) }

  var polls = List.filled(parents.size, Poll {})
  for at, member in members {
    invariant every done in 0..at { polls[members[done].cluster].has_heard(members[done].style) }

    polls[member.cluster].vote(member.style)
  }

  for cluster in reverse 1..parents.size {
    invariant polls.size == parents.size and is_passed_up(parents, polls, cluster)

    if polls[cluster].has_voters { polls[parents[cluster]].vote(polls[cluster].winners()) }
  }

  polls
}

fn Poll.vote(edit self, style: Attributes) {
  claim @has_heard(style)
  claim if old @has_voters {
    every name, _ in @counts { (old @counts).has(name) }
  }

  @counts.retain((name, _) => style.has(name))
  for name, value in style {
    if not @has_voters or @counts.has(name) { @counts.get_or_insert(name, Map()).increment(value) }
  }

  @has_voters = true
}

// Returns the commonest value of each attribute. In a tie, the value that came first wins.
fn Poll.winners(self) -> Attributes {
  claim every name: Text { result.has(name) == @counts.has(name) }

  var winners = Attributes()
  for name, counts in @counts {
    var winner = "", most = 0
    for value, count in counts {
      if count > most {
        winner = value
        most = count
      }
    }

    winners[name] = winner
  }

  winners
}

// Returns the defaults that are to be in force in the poll's cluster. Declaring one takes a setting
// itself, so a winner is only chosen if it saves at least two more than the inherited value does.
fn Poll.choose_defaults(self, inherited: Attributes) -> Attributes {
  claim every name, _ in inherited { result.has(name) }
  claim every name, _ in result { inherited.has(name) or @counts.has(name) }

  var defaults = copy inherited
  for name, winner in @winners() {
    already_saved = if inherited.get(name) is some(value) { @votes_for(name, value) } else { 0 }
    if @votes_for(name, winner) - already_saved >= 2 { defaults[name] = winner }
  }

  defaults
}

fn Poll.votes_for(self, name: Str, value: Str) -> Int {
  proved require @counts.has(name)

  @counts[name].get(value) else 0
}

// The rest is only for the proofs.

// The poll only has attributes that a voter with this style has set.
spec fn Poll.has_heard(self, style: Attributes) -> Bool {
  @has_voters and every name, _ in @counts { style.has(name) }
}

// No voter would get an attribute from these defaults that it hadn't set.
spec fn Poll.allows(self, defaults: Attributes) -> Bool {
  not @has_voters or every name, _ in defaults { @counts.has(name) }
}

// From the cluster `first` on, an attribute that's missing from a poll is missing from its
// parent's.
spec fn is_passed_up(parents: [Size], polls: [Poll], first: Int) -> Bool {
  every cluster in max(first, 1)..min(parents.size, polls.size) {
    if polls[cluster].has_voters {
      parents[cluster] < polls.size
        and polls[parents[cluster]].has_voters
        and every name, _ in polls[parents[cluster]].counts { polls[cluster].counts.has(name) }
    }
  }
}

// What's in force in the cluster is what it declares, or else what's in force in its parent.
spec fn is_declared(
  parents: [Size],
  in_force: [Attributes],
  declared: [Attributes],
  cluster: Int,
) -> Bool {
  0 <= cluster < min(parents.size, min(in_force.size, declared.size)) and every name: Text {
    in_force[cluster].get(name)
      == (declared[cluster].get(name)
        else if parents[cluster] < cluster { in_force[parents[cluster]].get(name) } else { none })
  }
}

proof fn lookup_finds_what_is_in_force(
  parents: [Size],
  in_force: [Attributes],
  declared: [Attributes],
  cluster: Int,
) {
  require 0 <= cluster < parents.size, in_force.size == parents.size, declared.size == parents.size
  require every each in 0..parents.size { is_declared(parents, in_force, declared, each) }
  claim every name: Text {
    in_force[cluster].get(name) == default_in(parents, declared, cluster, name)
  }

  decreases cluster

  if parents[cluster] < cluster {
    lookup_finds_what_is_in_force(parents, in_force, declared, parents[cluster])
  }
}
