# Reviews

## 2027-01-07, at 5c072a5
**No bug found.**

What I tried, all on the built program:
- 12,000 drawn command lines of up to 14 nodes, with crashes, casting votes, low limits, both opponents, and scripts in which nodes run far ahead. Of those, 1,659 were refused for a casting vote in an odd cluster. In the rest, every move, table, verdict, message count and comparison matched a model written for this review, and one history from each was replayed exactly against both opponents.
- About 10,000 starts of up to 20 nodes: `ambush` never lost to a shared coin sooner than `lockstep`, and a higher limit carried on the same history. About 8,600 of up to 30 nodes: both opponents showed a majority to just one node whenever they could, with a casting vote or without.
- The ends of each number's range, clusters of one and two, repeated options, and a full or closed output.
- Scripts with a byte-order mark, CRLF, bad UTF-8, UTF-16 or a 100 MB comment, and ones that were cut short, doubled, linked or piped, including the program's own output.
- The averages that README.md quotes, and large runs: 500 nodes stalled for 1,000 rounds with each coin (32 s), 10,000 unanimous nodes (8 s), a million seeds (14 s), a million rounds (3 s) and a script of 800,000 moves (under 1 s).

For the owner to decide. None of these breaks a stated rule.
1. **An odd cluster can hardly show a casting vote.** With the default tolerance and no crash, every divided start is refused, so `YYN 1 --casting-vote 1` exits with 2. So does `YYYYN 1 --rounds 1 --casting-vote 1`, which is too short to go wrong. This protects agreement, and is an open question in NOTES.md.
2. **A run can be called decided while its table shows a node that neither decided nor crashed.** Run `YYN 1 -r 1 -c 3@2` with the moves `1 hears 1 2`, `2 hears 1 2`, `3 hears 2 3`, and then the same three again. It prints `YY.` and "Decided yes in round 1", and nothing mentions node 3's crash. NOTES.md and one of the owner's cases ask for this, but a class may be puzzled.
3. **A script whose lines end in a bare CR is read as one line.** If it opens with a comment, all of its moves are dropped without a word. `# demo\r1 hears 1 2\r2 hears 1 2\r3 hears 1 2\r` leaves `YYN 1` as it is with no script, whereas with LF it decides in round 1. Few editors still write such files.
4. **A stalled run's memory keeps growing, even with `--summary`,** as README.md says. `YYN 1 -s -o ambush -r 1000000` takes 280 MB in 2 s, so a limit of a billion would fill a laptop within minutes.

On what's called proved: in a scratch copy, I had the shared coin skip the script and always face `ambush`, and let a node decide before it had heard a whole quorum. All 156 claims still held. The committed code has none of those slips, and README.md now lists those parts as only tested.

## 2027-01-07, at 34b44f6
**No bug found.** This second review looked where the one above didn't.

What I tried, all on the built program:
- **The coins.** 9 million private tosses, from seeds -300 to 299, show no bias and no link between nodes, rounds or seeds. The shared coin shows no bias either, and no stretch of 48 tosses repeats in 1,005 stalled runs.
- **Whether an opponent gives a run away.** I tried 52,000 starts of up to 6 nodes, with every place for the casting vote and for crashes in rounds 1 to 3, and 15,000 drawn ones of 7 to 22 nodes. About 5,900 were refused. In the rest, no run decided while its majority could be hidden, or where stopping the round before's tosses sooner would have kept it divided.
- **Casting votes with two or three crashes,** which the project's own search leaves out. Of 1,500 drawn starts of 5 or 7 nodes, a three-round search found a disagreement from each of the 616 that were refused, and from no other.
- **Scripts.** Of 6,000 drawn with occasional mistakes, each bad one was refused at its first bad line with no output, and each good one was accepted. In 11,500 runs, the printed moves were cut at a drawn point, and the same opponent finished the same history.
- **Arguments.** Negative seed ranges, joined and misspelled options, 24 odd file names, a loop of links, named pipes, and a writer that paused for 12 s in the middle of a line.
- **Both tickets' promise that nothing else changes.** 3,304 command lines print the same as builds from before each ticket, and five large runs take the same time and memory.
- Every sample of output in README.md matches the program. Running out of memory exits with 102, and keeps the history that was finished.

For the owner to decide, besides the four above. None of these breaks a stated rule.
1. **`ambush` understates the harm of a casting vote in YYNN, the ticket's own example.** `YYNN 1..100 -s -o ambush --casting-vote 1 -r 30` decides all 100 shared-coin runs, in 2.8 rounds on average. But an opponent that holds back node 1 left 46 of them undecided. I played it by `--script`, using only coins already tossed. In each round, nodes 2 to 4 hear each other's preferences, and node 2 tosses. Node 1 then finishes its previous round on the value against that coin, and proposes it for nodes 3 and 4 to adopt. That works for as long as you like, if the first coin is N. NOTES.md says that `ambush` doesn't single out that node, but a class could conclude that four nodes can't be stalled.
2. **Against private coins, `ambush` can be nearly a fifth weaker than `lockstep`,** which NOTES.md calls slightly worse. `YYYYYYYNNNNN 1..1000 -s -f 4 -c 12@2` takes about 182 rounds on average, and about 149 with `-o ambush`.
3. **A second node after `--crash` is taken as a seed.** `YYNNY 1 -c 1 2` crashes only node 1, and plays seeds 1 and 2. The help says to repeat the option, but with `--summary`, the only sign of the slip is one more run.
