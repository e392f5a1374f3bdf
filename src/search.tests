// Tries the nodes' rules on every quorum and every toss, even from a start that no Cluster allows.
//
// Any node can be given any quorum. So whatever one node can do in a step, any number of them can.
import ./cluster { Crashes, is_down }
import ./messages { NodeId, Round, Tally, Value, Vote }
import ./node { Conclusion, Membership, conclusion_for, proposal_for }

// What each node prefers between two rounds, and the values that have been decided.
type State { prefers: List<Vote>, decided: List<Vote> }

const both: List<Vote> = [:yes, :no]

pub fn finds_disagreement(
  membership: Membership,
  votes: [Vote],
  crashes: Crashes,
  limit: Round,
) -> Bool {
  everyone = List.filled_by(votes.size, id => Size(id))
  var states = Set.of([State { prefers: votes, decided: [] }])
  for round in 1..=limit {
    alive = everyone.filter(id => not is_down(crashes, id, round))
    groups = subsets(alive)
    quorums = groups.filter(group => group.size == membership.quorum())
    midway =
      Set.of(states.map(state => (proposable(state.prefers, quorums, membership), state.decided)))

    var endings = Set<(List<Conclusion>, List<Vote>)>()
    for (values, decided) in midway {
      for sent in tallies(alive.size) {
        if Value.all.any(value => sent.of(value) > 0 and not values.has(value)) { continue }
        endings.add((conclusions_from(sent, membership), decided))
      }
    }

    states = Set()
    for (conclusions, earlier) in endings {
      for for_yes in groups {
        prefers = everyone.map(id => if for_yes.has(id) { Vote(:yes) } else { Vote(:no) })
        held = alive.map(id => prefers[id])
        if not held.all(vote => can_prefer(vote, conclusions)) { continue }
        decided = both.filter(
          vote => earlier.has(vote) or (held.has(vote) and conclusions.has(:decide(vote)))
        )
        if decided == both { return true }
        states.add(State { prefers, decided })
      }
    }
  }

  false
}

pub fn proposable(prefers: [Vote], quorums: [List<NodeId>], membership: Membership) -> List<Value> {
  proposed = quorums.map(quorum => {
    var heard = Tally {}, casting_vote: Value? = none
    for id in quorum {
      heard.add(prefers[id])
      if id == membership.caster { casting_vote = prefers[id] }
    }

    proposal_for(heard, membership, casting_vote)
  })

  Value.all.filter(value => proposed.has(value))
}

fn conclusions_from(sent: Tally, membership: Membership) -> List<Conclusion> {
  quorums = tallies(membership.quorum())
    .filter(heard => Value.all.all(value => heard.of(value) <= sent.of(value)))
  Set.of(quorums.map(heard => conclusion_for(heard, membership))).keys()
}

fn can_prefer(vote: Vote, conclusions: [Conclusion]) -> Bool {
  conclusions.has(:toss) or conclusions.has(:adopt(vote)) or conclusions.has(:decide(vote))
}

pub fn subsets(ids: [NodeId]) -> List<List<NodeId>> {
  List.filled_by(1 << ids.size, mask => {
    var subset = List<NodeId>()
    for at, id in ids {
      if ((mask >> at) & 1) == 1 { subset.push(id) }
    }

    subset
  })
}

fn tallies(total: Size) -> List<Tally> {
  var all = List<Tally>()
  for yes in 0..=total {
    for no in 0..=total - yes { all.push(Tally { yes, no, unsure: total - yes - no }) }
  }

  all
}
