// Moves the attributes that styles have in common into the defaults of their clusters.
//
// A default reaches everything in its cluster, however deep, and can be overridden but not unset.
// So an attribute can only become a default if everything in the cluster sets it to some value.
//
// A style may be large, and there may be many clusters, so no cluster is to pay for a style that
// only passes through it. Values are known by their numbers, and a `Frozen` style is shared and not
// copied: on its way up as a cluster's vote, and on its way down as the defaults in force.
import ./graph { root }
import ./numbering { Numbered, has_valid_numbers, numbered, overlaid, spelled_out, value_of }
import ./poll { Poll }
import ./style { Attributes }

// A node or an edge, and the cluster where it's written.
pub data Member { cluster: Size, style: read Attributes }

// What's left to write: the defaults that each cluster declares, and each member's own attributes.
pub data Factored { declared: List<Attributes>, own: List<Attributes> }

// The poll of each cluster, and the values that their numbers stand for.
type Election { polls: List<Poll>, values: Set<Text> }

// For each cluster, all the defaults that reach its members, and those of them that it declares.
type Defaults { in_force: List<Frozen<Numbered>>, declared: List<Attributes> }

// `parents` has the parent of each cluster, as in a Graph.
pub fn factor(parents: [Size], members: [Member]) -> Factored {
  require is_tree(parents), members.all(member => member.cluster < parents.size)

  // Every attribute of every member has the value that it had, and one that wasn't set still isn't.
  claim result.declared.size == parents.size and result.own.size == members.size
  claim every at, member in members {
    every name: Text {
      (result.own[at].get(name) else default_in(parents, result.declared, member.cluster, name))
        == member.style.get(name)
    }
  }

  Election { polls, values } = poll_clusters(parents, members)
  Defaults { in_force, declared } = declare_defaults(parents, polls, values)
  own = members.map(member => overrides(member.style, in_force[member.cluster].value, values))
  Factored { declared, own }
}

// How DOT finds a default: in the nearest cluster that declares one.
spec fn default_in(parents: [Size], declared: [Attributes], cluster: Int, name: Text) -> Text? {
  decreases max(cluster, 0)

  if not (0 <= cluster < min(parents.size, declared.size)) { return none }
  if declared[cluster].get(name) is some(value) { return value }
  if parents[cluster] < cluster {
    default_in(parents, declared, parents[cluster], name)
  } else {
    none
  }
}

fn is_tree(parents: [Size]) -> Bool {
  parents.first() == root and every cluster in 1..parents.size { parents[cluster] < cluster }
}

// A member votes in its own cluster. A cluster that has voters then casts one vote in its parent,
// for the values that won, so the work doesn't grow with the depth of the clusters.
fn poll_clusters(parents: [Size], members: [Member]) -> Election {
  proved require is_tree(parents), every member in members { member.cluster < parents.size }
  claim result.polls.size == parents.size and is_passed_up(parents, result.polls, 1)
  claim every member in members { result.polls[member.cluster].has_heard(member.style) }
  claim every poll in result.polls { poll.has_valid_votes(result.values.size) }

  var polls = List.filled(parents.size, Poll.empty), values = Set<Text>()
  for at, member in members {
    invariant every done in 0..at { polls[members[done].cluster].has_heard(members[done].style) }
    invariant every poll in polls { poll.has_valid_votes(values.size) }

    polls[member.cluster].vote(Frozen.of(numbered(member.style, edit values)))
  }

  for cluster in reverse 1..parents.size {
    invariant polls.size == parents.size and is_passed_up(parents, polls, cluster)
    invariant every poll in polls { poll.has_valid_votes(values.size) }

    if polls[cluster].outcome() is some(style) { polls[parents[cluster]].vote(style) }
  }

  Election { polls, values }
}

// Goes from the outside in, since what a cluster should declare depends on what it inherits.
fn declare_defaults(parents: [Size], polls: [Poll], values: Set<Text>) -> Defaults {
  proved require is_tree(parents), polls.size == parents.size, is_passed_up(parents, polls, 1)
  proved require every poll in polls { poll.has_valid_votes(values.size) }
  claim result.in_force.size == parents.size and result.declared.size == parents.size
  claim every cluster in 0..parents.size {
    every name: Text {
      value_of(result.in_force[cluster].value, name, values)
        == default_in(parents, result.declared, cluster, name)
    }
  }

  claim every cluster, defaults in result.in_force {
    polls[cluster].allows(defaults.value) and has_valid_numbers(defaults.value, values.size)
  }

  var in_force = List<Frozen<Numbered>>(), declared = List<Attributes>()
  for cluster, parent in parents {
    invariant in_force.size == cluster and declared.size == cluster
    invariant every done, defaults in in_force {
      polls[done].allows(defaults.value) and has_valid_numbers(defaults.value, values.size)
    }

    // Each cluster so far has what it declares in force, and otherwise what its parent has.
    invariant every done in 0..cluster { is_declared(parents, in_force, declared, values, done) }

    inherited = if cluster == root { Frozen.of(Numbered()) } else { in_force[parent] }
    if polls[cluster] is :counted(tally) {
      chosen = tally.worth_declaring(inherited.value)
      declared.push(spelled_out(chosen, values))
      in_force.push(Frozen.of(overlaid(inherited.value, chosen)))
    } else {
      declared.push(Attributes())
      in_force.push(inherited)
    }
  }

  prove every cluster in 0..parents.size {
    every name: Text {
      value_of(in_force[cluster].value, name, values)
        == default_in(parents, declared, cluster, name)
    }
  } by {
    lookup_finds_what_is_in_force(parents, in_force, declared, values, cluster)
  }

  Defaults { in_force, declared }
}

// Returns the part of a style that the defaults don't already say.
fn overrides(style: Attributes, defaults: Numbered, values: Set<Text>) -> Attributes {
  proved require has_valid_numbers(defaults, values.size)
  claim every name: Text {
    result.get(name)
      == if style.get(name) == value_of(defaults, name, values) { none } else { style.get(name) }
  }

  style.filter(
    (name, value) => not (defaults.get(name) is some(number) and values.key_at(number) == value)
  )
}

// The rest is only for the proofs.

// From the cluster `first` on, an attribute that's missing from a poll is missing from its
// parent's.
spec fn is_passed_up(parents: [Size], polls: [Poll], first: Int) -> Bool {
  every cluster in max(first, 1)..min(parents.size, polls.size) {
    if polls[cluster] is not :empty {
      parents[cluster] < polls.size and polls[parents[cluster]] is not :empty and every name: Text {
        not polls[parents[cluster]].has(name) or polls[cluster].has(name)
      }
    }
  }
}

// What's in force in the cluster is what it declares, or else what's in force in its parent.
spec fn is_declared(
  parents: [Size],
  in_force: [Frozen<Numbered>],
  declared: [Attributes],
  values: Set<Text>,
  cluster: Int,
) -> Bool {
  0 <= cluster < min(parents.size, min(in_force.size, declared.size)) and every name: Text {
    value_of(in_force[cluster].value, name, values)
      == (declared[cluster].get(name)
        else if parents[cluster] < cluster {
          value_of(in_force[parents[cluster]].value, name, values)
        } else {
          none
        })
  }
}

proof fn lookup_finds_what_is_in_force(
  parents: [Size],
  in_force: [Frozen<Numbered>],
  declared: [Attributes],
  values: Set<Text>,
  cluster: Int,
) {
  require 0 <= cluster < parents.size, in_force.size == parents.size, declared.size == parents.size
  require every each in 0..parents.size { is_declared(parents, in_force, declared, values, each) }
  claim every name: Text {
    value_of(in_force[cluster].value, name, values) == default_in(parents, declared, cluster, name)
  }

  decreases cluster

  if parents[cluster] < cluster {
    lookup_finds_what_is_in_force(parents, in_force, declared, values, parents[cluster])
  }
}
