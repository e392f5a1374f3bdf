# Notes

## Open questions
- **How strong should the opponent be?** SPEC.md lets it see any coin that has been tossed. One that works a round at a time loses quickly to a shared coin. One that holds nodes back across rounds until it has seen the shared coin can stall that coin for ever. Both fit SPEC.md, and they teach opposite lessons, so the command offers both, with the first as the default. The second is aimed at the shared coin, and against private coins it can do slightly worse: 18.8 rounds against 19.4 for `YYYYYYYNNN 1..10000 -s -f 2`. With either one, all the nodes that decide do so in the same round, so a class never sees one node decide ahead of the others.
- **Should a very long run be possible?** A run keeps its history even with `--summary`, and `--rounds` has no cap. `YYN 1 -s -o ambush -r 1000000` takes 280 MB in under two seconds, so a limit of a billion would run out of memory before it printed a result. The alternatives are to cap `--rounds`, or to drop old rounds for a summary, though the proof of agreement rests on all the messages ever sent.
- **What is "how long"?** There are no clocks in the protocol, so it's counted in rounds.

## Rules that must always hold
1. No two nodes ever decide differently, whatever the coins show and however messages are delayed or repeated.
2. A node never takes back a decision.
3. If every node starts with the same vote, that value is decided in the first round.
4. A run that reaches its round limit is reported as undecided, and a run that's reported as decided really was.
5. The opponent only delays and repeats. It can't forge a message, and it can't see a coin before a node has tossed it.
6. Nobody waits for a crashed node: the others carry on, with no timeout.
7. The same votes, options and seed always give the same history.
8. A history shows under each node just what that node said and tossed. A crashed node sends nothing.
9. Each node tosses its own coin for its own round, and both kinds of coin face the same start and the same opponent.
10. The comparison counts every run once, for its own kind of coin.
11. With the same start and seed, `ambush` never loses to a shared coin sooner than `lockstep` does.

## Other rules
- A run takes as many rounds as its slowest node needed to decide.
- A run is undecided if any node that hasn't crashed is undecided at the limit, even if others have decided. Their decisions still show in the history.
- A higher `--rounds` carries on the same history. Only an ambush's tosses in the old last round can change, since there was no next coin to wait for.
- A node keeps taking part after it decides, since others may need it for a quorum.
- A node's message to itself goes through the network, and the opponent may delay it like any other.
- A crash falls between rounds. What the node sent before then can still be delivered, and a decision that it made still counts.
- A toss depends only on the seed, the round and, for private coins, the node. The opponents use no randomness.
- Votes may be in either case. A seed is any 64-bit integer, a range includes both of its ends, and a seed that's given twice is played twice.
- The exit code is 0 even if runs are undecided, 2 for a wrong command line, 101 if output was lost, 102 if memory ran out, and 141 if its reader closed the pipe.
