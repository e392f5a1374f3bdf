import random
import ./coins { Coins, Kind }
import ./node { Decision, Membership }
import ./opponent { alive_in, mean_rounds }
import ./setup { Setup, draw_votes, split_votes }
import ./simulation { Outcome, run }

// Predicts a lockstep run from its coins alone, without any nodes or messages.
fn lockstep_model(start: Cluster, coins: Coins) -> Outcome {
  Membership { size, tolerated, .. } = start.membership

  // With a smaller minority than this, every quorum holds a majority of the cluster.
  needed = size - tolerated - size / 2
  var yes: Int = alive_in(start, 1).count(id => start.votes[id] is :yes)
  for round in 1..=start.round_limit {
    alive = alive_in(start, round).size
    no = alive - yes
    leading: Vote = if yes > no { :yes } else { :no }
    if min(yes, no) < needed { return :decided(Decision { vote: leading, round }) }

    survivors = alive_in(start, round + 1)
    yes_coins = survivors.count(id => coins.toss(round, id) is :yes)
    yes = if 2 * max(yes, no) <= size {
      yes_coins
    } else if leading is :no {
      min(yes_coins, needed)
    } else {
      max(yes_coins, survivors.size - needed)
    }
  }

  :undecided
}

test "lockstep loses in just the round in which too few coins go against the majority" {
  size = each(1..=9)
  (tolerated, yes) = (each(0..=(size - 1) / 2), each(0..=size))
  start = Setup.of(split_votes(size, yes), tolerated, limit: 20).cluster()
  kind = each(Kind.all)
  for index in 0..4 {
    coins = Coins { kind, seed: 4 * yes + index }
    expect run(start, coins).outcome == lockstep_model(start, coins)
  }
}

test "lockstep holds out just as long as the survivors' coins allow, whoever crashes" {
  size = each(3..=9)
  tolerated = each(1..=(size - 1) / 2)
  (crash_count, kind) = (each(1..=tolerated), each(Kind.all))
  var rng = random.new(size)
  for seed in 0..20 {
    start =
      Setup.draw(draw_votes(size, edit rng), edit rng, tolerated, crash_count, limit: 8).cluster()
    coins = Coins { kind, seed }
    expect run(start, coins).outcome == lockstep_model(start, coins)
  }
}

// With the most crashes tolerated, the opponent loses only when every coin shows the proposed
// value, and the nodes then decide in the next round. With n private coins that takes 2^n + 1
// rounds on average, and with one, 3. The margins are three standard errors.
test "lockstep holds out for as long as the theory says" {
  expect (mean_rounds(Setup.of("YYN"), :private) - 9.0).abs() < 1.2
  expect (mean_rounds(Setup.of("YYNNY"), :private) - 33.0).abs() < 4.8
  expect (mean_rounds(Setup.of(each("YYN", "YYNNY", "NNNNNNNNY")), :shared) - 3.0).abs() < 0.22
}

// Seven nodes that tolerate one crash stay divided if three coins go against the proposal, which
// fails 1 + 7 + 21 times in 128. If they tolerate two, it takes two coins, and fails 1 + 7 times.
test "lockstep holds out for less long when fewer crashes are tolerated" {
  (tolerated, failures, margin) = each((1, 29.0, 0.6), (2, 8.0, 2.4))
  setup = Setup.of("YYYYNNN", tolerated)
  expect (mean_rounds(setup, :private) - (128.0 / failures + 1.0)).abs() < margin
  expect (mean_rounds(setup, :shared) - 3.0).abs() < 0.22
}

test "lockstep plays a broken tie like any other majority" {
  setup = Setup.of("YYNN").with_each_caster()[each(0..4)]
  expect (mean_rounds(setup, :private) - 17.0).abs() < 2.4
  expect (mean_rounds(setup, :shared) - 3.0).abs() < 0.22
}
