// Moves the attributes that styles have in common into the defaults of their clusters.
//
// A default reaches everything in its cluster, however deep, and can be overridden but not unset.
// So an attribute can only become a default if everything in the cluster sets it to some value.
import ./graph { root }
import ./style { Attributes }

// A node or an edge, and the cluster where it's written.
pub data Member { cluster: Size, style: Attributes }

// What's left to write: the defaults that each cluster declares, and each member's own attributes.
pub data Factored { declared: List<Attributes>, own: List<Attributes> }

// For each attribute that every voter has set, how many of them gave it each value.
type Poll { has_voters: Bool = false, counts: Map<Text, Map<Text, Int>> = Map() }

// `parents` has the parent of each cluster, as in a Graph.
pub fn factor(parents: [Size], members: [Member]) -> Factored {
  polls = poll_clusters(parents, members)
  var in_force = List<Attributes>(), declared = List<Attributes>()
  for cluster, parent in parents {
    inherited = if cluster == root { Attributes() } else { in_force[parent] }
    defaults = polls[cluster].choose_defaults(inherited)
    declared.push(overrides(defaults, inherited))
    in_force.push(defaults)
  }

  Factored {
    declared,
    own: members.map(member => overrides(member.style, in_force[member.cluster])),
  }
}

// Returns the part of a style that the defaults don't already say.
fn overrides(style: Attributes, defaults: Attributes) -> Attributes {
  style.filter((name, value) => defaults.get(name) != value)
}

// A member votes in its own cluster. A cluster that has voters then casts one vote in its parent,
// for the values that won, so the work doesn't grow with the depth of the clusters.
fn poll_clusters(parents: [Size], members: [Member]) -> List<Poll> {
  var polls = List.filled(parents.size, Poll {})
  for member in members { polls[member.cluster].vote(member.style) }
  for cluster in reverse 1..parents.size {
    if polls[cluster].has_voters { polls[parents[cluster]].vote(polls[cluster].winners()) }
  }

  polls
}

fn Poll.vote(edit self, style: Attributes) {
  @counts.retain((name, _) => style.has(name))
  for name, value in style {
    if not @has_voters or @counts.has(name) { @counts.get_or_insert(name, Map()).increment(value) }
  }

  @has_voters = true
}

// Returns the commonest value of each attribute. In a tie, the value that came first wins.
fn Poll.winners(self) -> Attributes {
  var winners = Attributes()
  for name, counts in @counts {
    var winner = "", most = 0
    for value, count in counts {
      if count > most {
        winner = value
        most = count
      }
    }

    winners[name] = winner
  }

  winners
}

// Returns the defaults that are to be in force in the poll's cluster. Declaring one takes a setting
// itself, so a winner is only chosen if it saves at least two more than the inherited value does.
fn Poll.choose_defaults(self, inherited: Attributes) -> Attributes {
  var defaults = copy inherited
  for name, winner in @winners() {
    already_saved = if inherited.get(name) is some(value) { @votes_for(name, value) } else { 0 }
    if @votes_for(name, winner) - already_saved >= 2 { defaults[name] = winner }
  }

  defaults
}

fn Poll.votes_for(self, name: Str, value: Str) -> Int { @counts[name].get(value) else 0 }
