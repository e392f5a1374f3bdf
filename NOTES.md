# Notes

## Rules that must always hold
1. No two nodes ever decide differently, and none takes back a decision, whatever the coins show, however messages are delayed or repeated, and whatever a script says.
2. If every node starts with the same vote, that value is decided in the first round.
3. A run is reported as undecided if a node that hasn't crashed reaches the round limit without deciding, even if others have decided. A run that's reported as decided really was.
4. The opponent only delays and repeats. It can't forge a message, and it can't see a coin before a node has tossed it. Nor can a script let a node hear something that wasn't sent.
5. A crashed node sends nothing, and nobody waits for it: the others carry on, with no timeout.
6. The same votes, options, script and seed always give the same history.
7. A history shows under each node just what that node said, tossed and decided. If the run is decided, it shows a decision or a crash for every node.
8. The comparison is fair. Each node tosses its own coin for its own round, both kinds of coin face the same start, script and opponent, and every run counts once, for its own kind of coin.
9. The printed moves are just what each node acted on, and asking for them never changes a run. Given back as a script with the same votes, seed, tolerance, crashes, casting vote and limit, they repeat that coin's history exactly, with either opponent.
10. Whether a script is accepted never depends on the seeds, the coins or `--rounds`, and nothing is printed for one that's refused. It gives the same output, or the same refusal, whether its lines end in LF, CRLF or a bare CR.
11. The casting vote counts twice only toward a proposal, never toward a quorum or a decision, and only for a node that heard it in that step. Repeating its message adds nothing, nobody waits for it, and nobody inherits it.
12. With the same start and seed, and no script, `ambush` never loses to a shared coin sooner than `lockstep` does. If there's also no crash after the start, and it has enough nodes to hold back by README.md's sum, it stalls every run whose first shared coin goes against a value that round 1 can both propose and hide.

## Other rules
- Without a script, a higher `--rounds` carries on the same history. Only an ambush's tosses in the old last round can change, since there was no next coin to wait for.
- A node keeps taking part after it decides, since others may need it for a quorum.
- A node's message to itself goes through the network, and the opponent may delay it like any other.
- A crash falls between rounds. What the node sent before then can still be delivered, and a decision that it made still counts. Its cells show `x` from its crash round on, even if the run ends before it gets there.
- A toss depends only on the seed, the round and, for private coins, the node. The opponents use no randomness.
- If a casting vote lets both values reach the count to propose, as in `YNN -f 0 --casting-vote 1`, the one that more nodes prefer wins.
- Whether a casting vote is refused never depends on the seeds, the opponent, a script or `--rounds`.
- While `ambush` has enough nodes to hold back, the node with the casting vote moves after any other that's in the same step, even if there would be enough without it.
- A scripted move's messages are repeated and counted just as an opponent's are. A skipped move is neither printed nor counted.
- A script's nodes are written in digits alone, and `hears` in lower case. A comment may hold any bytes, a byte-order mark at the start is ignored, and a script with no moves changes nothing.
- Votes may be in either case. A seed is any 64-bit integer, a range includes both of its ends, and a seed that's given twice is played twice.
- The exit code is 0 even if runs are undecided, 2 for a wrong command line or a script that's refused or can't be read, 101 if output was lost, 102 if memory ran out, and 141 if its reader closed the pipe.
