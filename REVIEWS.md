# Reviews

## 2027-01-07, at 5c072a5
**No bug found.**

What I tried, all on the built program:
- 12,000 drawn command lines of up to 14 nodes, with crashes, casting votes, low limits, both opponents, and scripts in which nodes run far ahead. Of those, 1,659 were refused for a casting vote in an odd cluster. In the rest, every move, table, verdict, message count and comparison matched a model written for this review, and one history from each was replayed exactly against both opponents.
- About 10,000 starts of up to 20 nodes: `ambush` never lost to a shared coin sooner than `lockstep`, and a higher limit carried on the same history. About 8,600 of up to 30 nodes: both opponents showed a majority to just one node whenever they could, with a casting vote or without.
- The ends of each number's range, clusters of one and two, repeated options, and a full or closed output.
- Scripts with a byte-order mark, CRLF, bad UTF-8, UTF-16 or a 100 MB comment, and ones that were cut short, doubled, linked or piped, including the program's own output.
- The averages that README.md quotes, and large runs: 500 nodes stalled for 1,000 rounds with each coin (32 s), 10,000 unanimous nodes (8 s), a million seeds (14 s), a million rounds (3 s) and a script of 800,000 moves (under 1 s).

For the owner to decide. None of these breaks a stated rule.
1. **An odd cluster can hardly show a casting vote.** With the default tolerance and no crash, every divided start is refused, so `YYN 1 --casting-vote 1` exits with 2. So does `YYYYN 1 --rounds 1 --casting-vote 1`, which is too short to go wrong. This protects agreement, and is an open question in NOTES.md.
2. **A run can be called decided while its table shows a node that neither decided nor crashed.** Run `YYN 1 -r 1 -c 3@2` with the moves `1 hears 1 2`, `2 hears 1 2`, `3 hears 2 3`, and then the same three again. It prints `YY.` and "Decided yes in round 1", and nothing mentions node 3's crash. NOTES.md and one of the owner's cases ask for this, but a class may be puzzled.
3. **A script whose lines end in a bare CR is read as one line.** If it opens with a comment, all of its moves are dropped without a word. `# demo\r1 hears 1 2\r2 hears 1 2\r3 hears 1 2\r` leaves `YYN 1` as it is with no script, whereas with LF it decides in round 1. Few editors still write such files.
4. **A stalled run's memory keeps growing, even with `--summary`,** as README.md says. `YYN 1 -s -o ambush -r 1000000` takes 280 MB in 2 s, so a limit of a billion would fill a laptop within minutes.

On what's called proved: in a scratch copy, I had the shared coin skip the script and always face `ambush`, and let a node decide before it had heard a whole quorum. All 156 claims still held. The committed code has none of those slips, and README.md now lists those parts as only tested.
