# Agreement by Coin Toss

Nodes with no leader and no timeouts settle a yes-or-no question by Ben-Or's randomized protocol, while an opponent delays and repeats their messages to keep them divided. The command plays each seed twice, with private coins and with a shared coin, and prints every round and how long each kind took.

In each round, a node in a cluster of n that tolerates f crashes:
1. sends its preference, and waits to hear from n - f nodes.
2. proposes a value if more than half of the whole cluster prefers it, and otherwise sends `?`. It waits for n - f again.
3. decides a value that has more than f proposals, adopts one that has any, and otherwise tosses a coin.

## Running it
`stet build` writes tmp/main. Give it a Y or an N for each node, and one or more seeds.

    $ tmp/main YYN 1
    3 nodes, of which 1 may crash. Each waits to hear from 2.
    Each letter is one node: Y yes, N no, ? saw no majority, . nothing, x crashed.

    Seed 1, private coins
    round  prefers  proposes  tosses  decides
        1  YYN      Y??       YYY     ...
        2  YYY      YYY       ...     YYY
    Decided yes in round 2. Messages: 60 delivered, 36 of them repeated or late.

    Seed 1, shared coin
    round  prefers  proposes  tosses  decides
        1  YYN      Y??       N..     ...
        2  NYY      Y??       YYY     ...
        3  YYY      YYY       ...     YYY
    Decided yes in round 3. Messages: 96 delivered, 60 of them repeated or late.

    How the runs ended, and how many rounds they took
                   runs  yes  no  undecided  fewest  mean  most
    private coins     1    1   0          0       2   2.0     2
    shared coin       1    1   0          0       3   3.0     3

| Option | What it does |
|-|-|
| `-r`, `--rounds N` | Gives up as undecided after N rounds. The default is 1,000. |
| `-f`, `--tolerate N` | Sets f. The default is the most that's under half of the nodes. |
| `-c`, `--crash NODE@ROUND` | Silences a node, counted from 1, from that round on, or from the start if there's no `@ROUND`. Repeat it for up to f nodes. |
| `-o`, `--opponent NAME` | Chooses `lockstep`, which is the default, or `ambush`. |
| `-s`, `--summary` | Leaves out the histories. |

## Three things to show a class
**A shared coin is much faster.** The `lockstep` opponent takes all the nodes through each step together. It lets one node propose the majority's value, and the nodes toss until a coin goes against that. With the default `--tolerate`, it loses only when every coin matches, so five private coins take 2^5 + 1 rounds on average, and a shared coin takes 3.

    $ tmp/main YYNNY 1..1000 --summary
    5 nodes, of which 2 may crash. Each waits to hear from 3.

    How the runs ended, and how many rounds they took
                   runs   yes  no  undecided  fewest  mean  most
    private coins  1000  1000   0          0       2  31.7   214
    shared coin    1000  1000   0          0       2   3.0    10

Every run ends in yes because this opponent keeps the starting majority alive. The protocol doesn't promise that.

A smaller `--tolerate` makes each node hear more of the others, so hiding the majority takes a minority of at least n - f - n/2 nodes, with n/2 rounded down. The opponent loses as soon as fewer votes or coins than that go against the majority. So `YYYYNNN 1..1000 -s -f 1` needs three, and its private coins take only 5.3 rounds.

**Unless the opponent waits to see it.** The `ambush` opponent holds a few nodes back until another has tossed, and then uses them to build a majority against that coin. One toss gives a shared coin away, so if the first round doesn't settle it here, no round does. A figure with `>` is a lower bound, because some runs were undecided.

    $ tmp/main YYNNY 1..400 --summary --opponent ambush
    5 nodes, of which 2 may crash. Each waits to hear from 3.

    How the runs ended, and how many rounds they took
                   runs  yes   no  undecided  fewest    mean   most
    private coins   400  222  178          0       2    45.5    228
    shared coin     400  208    0        192       2  >481.0  >1000

An ambush needs a starting majority that it can hide, and enough nodes to hold back. It can hold back f nodes, less any that have crashed, and those plus half of the n - f, rounded down, must be a majority. With no crashes, that means an f of at least 1 if n is odd, and at least 2 if it's even. With too few, it plays like `lockstep`. After a tied start, a shared coin decides in round 2 against either opponent.

**Nobody has to notice a crash.** Try `tmp/main YYNNY 2 --crash 1@2 --crash 5@3`. Once f nodes have crashed, every survivor has to hear all the others. The opponent then has no choices left, and only the coins matter.

## What's proved, and what's tested
These are proved of the cluster, for any number of nodes, any coins, up to f crashes, and any way of delaying, reordering or repeating messages. The rules are in src/node.stet, the network is in src/cluster.stet, and the argument for agreement is in src/safety.stet.
- No two nodes ever decide differently, and none takes back a decision.
- Once one node decides, no other gets past the next round without deciding.
- A node hears only messages that were sent, counts each sender once in a step, and acts on them by the three rules above. It keeps an early message until it has finished that message's step.
- Under each node's name, the network holds just what that node said, starting with its vote, and never changes it. A crashed node sends nothing.
- A coin is on show once its node has tossed it, and only then. A coin that isn't tossed leaves no trace in the cluster.

These are proved of every run, with either opponent, in src/simulation.stet.
- It ends, so nobody waits for a crashed node. It can't panic, short of running out of memory or counting 2^63 rounds or messages.
- Each node tosses its own coin for the round that it's in, and a shared coin shows every node the same.
- A unanimous start ends with that value decided in round 1.
- If its outcome is decided, every node that hasn't crashed decided that value within the limit. If it's undecided, some node that hasn't crashed played up to the limit without deciding.

Of the comparison, it's proved that both kinds of coin face the same start and the same opponent, and that an outcome is counted only for its own kind. The counts, and the fewest, most and total rounds, are proved to match the outcomes that were counted.

These are only tested.
- **What's read and printed.** That covers the command line, that each seed is played and counted, the mean, and all of the text. For drawn command lines of up to 7 nodes, the histories are read back and checked against the rules, and the comparison against the histories.
- **That a whole run hides its untossed coins.** The proof stops at the cluster, which is all that the opponent is given besides its strategy. The build refuses any module but the simulation that tosses a coin, and a test checks that seeds which differ only in untossed coins give the same run.
- **How soon a run decides.** The proofs allow any divided start to end undecided. For up to 9 nodes and every tolerance, `lockstep` is compared with an exact model, for every split and for drawn crashes, and `ambush` has to hold off a shared coin at least as long. Both opponents are compared with what theory gives for a few clusters, at the default tolerance and below it.
- **The coins' fairness,** that private coins are independent of each other, and that a seed repeats its run.

A run keeps its whole history, even with `--summary`, at a few hundred bytes a round for a small cluster. So a stalled ambush with a huge `--rounds` goes on until memory runs out. A round's time grows with the square of the nodes: 1,000 rounds take about a second with 101 nodes, and 25 seconds with 501.
