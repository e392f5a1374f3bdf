// The strategy that takes all the nodes through each step together. So a round's proposal is fixed
// before its coins are tossed, and a shared coin matches it half of the time.
import ./cluster { Cluster }
import ./messages { NodeId, Round, Vote, preferences }
import ./tactics { Plan, count_sent, is_caster_up, keep_divided, left_over }

// Serves the node that's furthest behind, so all of its step's messages are there to choose from.
pub fn plan(cluster: Cluster, behind: NodeId) -> Plan {
  proved require behind < cluster.nodes.size

  wanted = keep_divided(cluster, cluster.nodes[behind].step, (round, dissent) => {
    if must_hear_caster(cluster, round) {
      balances_caster(cluster, round, dissent, behind)
    } else {
      cluster.sent.tally(preferences(round)).of(dissent) >= smallest_minority(cluster)
    }
  })

  Plan { receiver: behind, wanted }
}

// The fewest nodes that can fill up a quorum, so that it shows no majority.
fn smallest_minority(cluster: Cluster) -> Int {
  cluster.membership.quorum() - (cluster.membership.majority() - 1)
}

fn must_hear_caster(cluster: Cluster, round: Round) -> Bool {
  is_caster_up(cluster, round) and left_over(cluster, round) == 0
}

// What the caster's preference adds to a value's count.
const casters_weight = 2

// A casting vote that can't be hidden takes one more dissenter to balance. The caster itself stops
// short of that, if its own toss could give the dissenters a majority.
fn balances_caster(cluster: Cluster, round: Round, dissent: Vote, receiver: NodeId) -> Bool {
  count = count_sent(cluster, round, dissent)
  could_overshoot = receiver == cluster.membership.caster
    and count + casters_weight >= cluster.membership.majority()
  count > smallest_minority(cluster) or could_overshoot
}
