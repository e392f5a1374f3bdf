# Agreement by Coin Toss

This program is for showing a class how a cluster of computers can agree without guessing which of them have crashed. Its nodes have no leader and no timeouts, and they settle a yes-or-no question by Ben-Or's randomized protocol. A simulated opponent delays and repeats their messages to keep them divided, and they toss coins to break the deadlock.

You give the command the starting votes, and seeds for the coins. It plays each seed twice, once with a private coin for each node and once with a coin that they all share. It prints every round, and how long each kind of coin took.

In a cluster of n nodes that tolerates f crashes, any n - f nodes are called a quorum. In each round, a node does three things.
1. It sends its preference, and waits to hear from a quorum.
2. It proposes a value if more than half of the whole cluster prefers it, and otherwise sends `?`. It then waits for a quorum of proposals.
3. It decides a value that has more than f proposals, adopts one that has any, and otherwise tosses a coin.

## Running it
Run `stet build`, which writes the program to tmp/main. Give it a Y or an N for each node, and one or more seeds or ranges of seeds. Here two nodes start with yes and one with no, and the seed is 1.

    $ tmp/main YYN 1
    3 nodes, of which 1 may crash. Each waits to hear from 2.
    Each letter is one node: Y yes, N no, ? saw no majority, . nothing, x crashed.

    Seed 1, private coins
    round  prefers  proposes  tosses  decides
        1  YYN      Y??       YYY     ...
        2  YYY      YYY       ...     YYY
    Decided yes in round 2. Messages: 60 delivered, 36 of them repeated or late.

    Seed 1, shared coin
    round  prefers  proposes  tosses  decides
        1  YYN      Y??       N..     ...
        2  NYY      Y??       YYY     ...
        3  YYY      YYY       ...     YYY
    Decided yes in round 3. Messages: 96 delivered, 60 of them repeated or late.

    How the runs ended, and how many rounds they took
                   runs  yes  no  undecided  fewest  mean  most
    private coins     1    1   0          0       2   2.0     2
    shared coin       1    1   0          0       3   3.0     3

In the first history, only node 1 sees the majority in round 1, and nobody hears its proposal. All three toss Y, and so they decide yes in round 2. A run takes as many rounds as its slowest node needs to decide. It's undecided if a node that hasn't crashed reaches the round limit without deciding.

| Option | What it does |
|-|-|
| `-r`, `--rounds N` | Gives up as undecided after N rounds. The default is 1,000. |
| `-f`, `--tolerate N` | Sets f. The default is the most that's under half of the nodes. |
| `-c`, `--crash NODE@ROUND` | Silences a node, counted from 1, from that round on, or from the start if there's no `@ROUND`. Up to f nodes may crash. |
| `--casting-vote NODE` | Counts that node's preference twice, for any node that hears it. Most divided starts of an odd cluster refuse it, as the fifth lesson explains. |
| `-o`, `--opponent NAME` | Chooses `lockstep`, which is the default, or `ambush`. |
| `-m`, `--moves` | Shows who heard whom, between each table and its verdict. |
| `--script FILE` | Plays the file's moves at the start of every run. The opponent then carries on. |
| `-s`, `--summary` | Leaves out the histories, and so the moves too. |

Each crash needs its own `-c`. To crash nodes 1 and 2, write `-c 1 -c 2`, since `-c 1 2` crashes node 1 and plays seed 2.

## Five things to show a class

### 1. A shared coin is much faster
The `lockstep` opponent takes all the nodes through each step together. It lets one node propose the majority's value, and the nodes toss until a coin goes against that. With the default `--tolerate`, it loses only when every coin matches, so five private coins take 2^5 + 1 rounds on average, and a shared coin takes 3.

    $ tmp/main YYNNY 1..1000 --summary
    5 nodes, of which 2 may crash. Each waits to hear from 3.

    How the runs ended, and how many rounds they took
                   runs   yes  no  undecided  fewest  mean  most
    private coins  1000  1000   0          0       2  31.7   214
    shared coin    1000  1000   0          0       2   3.0    10

Every run ends in yes because this opponent keeps the starting majority alive. The protocol doesn't promise that.

A smaller `--tolerate` makes each node hear more of the others, so hiding the majority takes a minority of at least n - f - n/2 nodes, with n/2 rounded down. The opponent loses as soon as fewer votes or coins than that go against the majority. So `YYYYNNN 1..1000 -s -f 1` needs three, and its private coins take only 5.3 rounds.

### 2. An opponent that waits to see a shared coin can stall it
The `ambush` opponent holds a few nodes back until another has tossed, and then uses them to build a majority against that coin. One toss gives a shared coin away, so if the first round doesn't settle it here, no round does. A figure with `>` is a lower bound, because some runs were undecided.

    $ tmp/main YYNNY 1..400 --summary --opponent ambush
    5 nodes, of which 2 may crash. Each waits to hear from 3.

    How the runs ended, and how many rounds they took
                   runs  yes   no  undecided  fewest    mean   most
    private coins   400  222  178          0       2    45.5    228
    shared coin     400  208    0        192       2  >481.0  >1000

To see how, add `--moves`. A move is one node hearing a quorum, and its line shows what that node heard and what it then did. Here is the shared coin's history from `tmp/main YYN 1 --opponent ambush --rounds 2 --moves`. Node 3 is left in round 1 until node 1 has tossed Y in round 2. It's then made to toss round 1's N, which builds a majority against that Y.

    Seed 1, shared coin
    round  prefers  proposes  tosses  decides
        1  YYN      ??Y       N.N     ...
        2  NYN      ??N       Y..     ...
    1 hears 1 3  # round 1 preferences Y.N -> proposes ?
    2 hears 1 3  # round 1 preferences Y.N -> proposes ?
    1 hears 1 2  # round 1 proposals ??. -> tosses N
    3 hears 1 2  # round 1 preferences YY. -> proposes Y
    2 hears 1 3  # round 1 proposals ?.Y -> adopts Y
    1 hears 1 2  # round 2 preferences NY. -> proposes ?
    2 hears 1 2  # round 2 preferences NY. -> proposes ?
    1 hears 1 2  # round 2 proposals ??. -> tosses Y
    3 hears 1 2  # round 1 proposals ??. -> tosses N
    3 hears 1 3  # round 2 preferences N.N -> proposes N
    2 hears 1 3  # round 2 proposals ?.N -> adopts N
    3 hears 1 3  # round 2 proposals ?.N -> adopts N
    Undecided at the limit of 2 rounds. Messages: 60 delivered, 36 of them repeated or late.

An ambush needs a starting majority that it can hide, and enough nodes to hold back. It can hold back f nodes, less any that have crashed, and those plus half of the n - f, rounded down, must be a majority. In that sum, a node with the casting vote (see the fifth lesson) counts twice, if it hasn't crashed and at least one node can be held back. With no crashes, that means an f of at least 1, or at least 2 if n is even and there's no casting vote. With too few, it plays like `lockstep`. After a tied start with no casting vote, a shared coin decides in round 2 against either opponent.

Neither opponent is promised to be the strongest possible, so a run that decides doesn't show that it couldn't have been stalled. `ambush` is aimed at the shared coin, and against private coins it can do markedly worse than `lockstep`. With `YYYYYYYNNNNN 1..1000 -s -f 4 -c 12@2`, it lasts about 149 rounds against 182.

### 3. Nobody has to notice a crash
A node waits for any quorum, and never for a particular node. Once f nodes have crashed, every survivor has to hear all the others. The opponent then has no choices left, and only the coins matter. Here is the first history from `tmp/main YYNNY 2 --crash 1@2 --crash 5@3`.

    Seed 2, private coins
    round  prefers  proposes  tosses  decides
        1  YYNNY    Y????     YN...   .....
        2  xNYYY    xY???     xN...   x....
        3  xNYYx    x???x     xNNYx   x...x
        4  xNNYx    x???x     xNNNx   x...x
        5  xNNNx    xNNNx     x...x   xNNNx
    Decided no in round 5. Messages: 294 delivered, 186 of them repeated or late.

### 4. One node's decision binds the rest, even if it then crashes
Both opponents put off every decision, so this takes a script, which is a file of moves to play before the opponent takes over. Save this one as early.txt.

    # Nodes 1 and 2 see the majority, and node 3 doesn't.
    1 hears 1 2
    2 hears 1 2
    3 hears 1 3

    # Only node 1 hears both proposals.
    1 hears 1 2
    2 hears 2 3
    3 hears 2 3

Then run `tmp/main YYN 1 --crash 1@2 --script early.txt --moves`. The others never learn that node 1 decided, but any quorum holds one of the proposals that it heard, so they adopt Y and don't toss. Here is the first history.

    Seed 1, private coins
    round  prefers  proposes  tosses  decides
        1  YYN      YY?       ...     Y..
        2  xYY      xYY       x..     xYY
    1 hears 1 2  # round 1 preferences YY. -> proposes Y
    2 hears 1 2  # round 1 preferences YY. -> proposes Y
    3 hears 1 3  # round 1 preferences Y.N -> proposes ?
    1 hears 1 2  # round 1 proposals YY. -> decides Y
    2 hears 2 3  # round 1 proposals .Y? -> adopts Y
    3 hears 2 3  # round 1 proposals .Y? -> adopts Y
    2 hears 2 3  # round 2 preferences .YY -> proposes Y
    3 hears 2 3  # round 2 preferences .YY -> proposes Y
    2 hears 2 3  # round 2 proposals .YY -> decides Y
    3 hears 2 3  # round 2 proposals .YY -> decides Y
    Decided yes in round 2. Messages: 48 delivered, 28 of them repeated or late.

### 5. One node can't simply break the tie
A class may ask why the nodes toss at all, when one of them could have a casting vote. With `--casting-vote NODE`, a node that hears NODE's preference counts it twice in step 2. The count that it takes to propose stays the same. NODE is still one sender in a quorum, and its proposal counts once. Here is the first history from `tmp/main YYNN 1 -f 0 --casting-vote 3`, in which everyone hears it.

    Seed 1, private coins
    round  prefers  proposes  tosses  decides
        1  YYNN     NNNN      ....    NNNN
    Decided no in round 1. Messages: 64 delivered, 32 of them repeated or late.

**If it may crash, nobody can wait for it.** So the opponent can hide its vote, like any other majority. In `tmp/main YYNN 1 --casting-vote 1 --moves`, the tie is broken for only one node, which is too few to decide. These are its first four moves.

    1 hears 1 2 3  # round 1 preferences YYN. -> proposes Y
    2 hears 2 3 4  # round 1 preferences .YNN -> proposes ?
    3 hears 2 3 4  # round 1 preferences .YNN -> proposes ?
    4 hears 2 3 4  # round 1 preferences .YNN -> proposes ?

That proposal even gives the opponent something to set against the coin. A shared coin settles a plain tie in round 2, but here it takes 3 rounds on average. An ambush does more harm, by holding back the node that counts twice. With `YYNN 1..100 -s -o ambush --casting-vote 1 -r 30`, 54 of the shared coin's runs decide yes. The other 46, whose first coin is N, never decide.

**In an odd cluster, it makes ties.** With YNN and `--casting-vote 1`, a node that hears 1 and 2 would propose Y, and one that hears 2 and 3 would propose N. Say that the proposals are YNN. One node hears both Ns and decides no. The other two hear a Y and an N, adopt Y, and decide yes between themselves in round 2.

No two nodes may ever decide differently, so the command refuses any start from which they could, and exits with 2. An even cluster can always have a casting vote. An odd one can if any of these holds:
- Every quorum holds a majority of the cluster for the same starting vote, as after a unanimous start or with `-f 0`. That value wins in round 1, even if the casting vote gives the other one the count too.
- A node crashes from the start, which leaves too few votes for both values to reach the count.
- A node crashes from round 2, and the starting votes don't give both values the count.

## Moves and scripts
A move is one node hearing a quorum, and so finishing its current step. `--moves` prints them in the order that they happened. This one is from `tmp/main YYN 1 --moves`.

    2 hears 1 3  # round 1 preferences Y.N -> proposes ?

The letters are what node 2 heard from each node, with `.` for all the rest. A move ends with `proposes`, `decides`, `adopts` or `tosses`, or with `keeps` when a node that has already decided finishes another round.

A script is a file with a line `NODE hears SENDER...` for each move, which applies to the step that the node has reached. Senders may be in any order. Blank lines and anything from `#` on are ignored, so you can paste in a run's printed moves. With the same votes, seed, tolerance, crashes, casting vote and limit, they repeat that coin's history against either opponent.
- LF, CRLF and a bare CR each end one line, and any comment on it. A file may mix them.
- Every seed and both kinds of coin play the script, and the coins still come from the seed.
- A run ends as soon as every node has decided, crashed or played to the limit. Moves left over are skipped, and so is any move in a round past the limit.
- A node that has decided can still be moved, and nodes may run far ahead. The table goes up to the last round in which any node moved, but the verdict and the comparison count to the last decision.
- The whole file is checked before anything is printed, including moves that would be skipped. A move needs exactly a quorum of different senders that have each sent that step's message, and a node that hasn't crashed. Otherwise the command exits with 2, and says which line is the first bad one and why.

A decided run's history shows a decision or a crash for every node. If a script ends the table before an undecided node's first `x`, a line just before the verdict says what became of it. To see that, save this as missed.txt.

    # Nodes 1 and 2 decide in round 1, and node 3 doesn't.
    1 hears 1 2
    2 hears 1 2
    3 hears 2 3
    1 hears 1 2
    2 hears 1 2
    3 hears 2 3

Here is the first history from `tmp/main YYN 1 --crash 3@2 --script missed.txt`.

    Seed 1, private coins
    round  prefers  proposes  tosses  decides
        1  YYN      YY?       ...     YY.
    Node 3 crashed after round 1, without deciding.
    Decided yes in round 1. Messages: 24 delivered, 12 of them repeated or late.

## Time and memory
A round's time grows with the square of the number of nodes. Playing 1,000 rounds takes about a second with 101 nodes, and 25 seconds with 501.

A run keeps its whole history, even with `--summary`, at a few hundred bytes a round for a small cluster. So a stalled ambush with a huge `--rounds` goes on until memory runs out.

`--moves` keeps each run's moves until they're printed, and a script is held in memory throughout. For those 1,000 rounds, the moves take about 60 MB with 101 nodes and 1 GB with 501, or 2 GB as a script. A script with only bare CRs also needs room for its whole text while it's read, which makes that 3.5 GB.

## What's proved, and what's tested
`stet prove` checks the proofs, which cover every input. `stet test --scripts` runs the tests, which try only some.

These are proved of the cluster, for any number of nodes, any coins, up to f crashes, any casting vote that isn't refused, and any way of delaying, reordering or repeating messages. The rules are in src/node.stet, the network is in src/cluster.stet, and the argument for agreement is in src/safety.stet.
- No two nodes ever decide differently, and none takes back a decision.
- Y and N are never both proposed in one round.
- Once one node decides, no other gets past the next round without deciding.
- A node hears only messages that were sent, and counts each sender once in a step. A message that comes early is kept for its step.
- What a node proposes, decides or adopts, and whether it tosses, follows from what it has heard, by the three rules at the top of this page. That it always waits for a whole quorum of n - f is only tested.
- A casting vote adds one to the count for a proposal, and only for a node that heard it in that step. It adds nothing toward a decision.
- Under each node's name, the network holds just what that node said, starting with its vote, and never changes it. A crashed node sends nothing.
- A coin can be seen in the cluster once its node has tossed it. One that isn't tossed leaves no trace there.

These are proved of every run, with either opponent and any accepted script, in src/simulation.stet. A script drives the same cluster, so all of the above holds for it too.
- It ends, so nobody waits for a crashed node. It can't panic, short of running out of memory or counting 2^63 rounds or messages.
- Each node tosses its own coin for the round that it's in, and a shared coin shows every node the same.
- A unanimous start ends with that value decided in round 1.
- If its outcome is decided, every node that hasn't crashed decided that value within the limit. If it's undecided, some node that hasn't crashed played up to the limit without deciding. A node that finishes its last round before a crash counts as crashed, even if that round is the limit.
- If moves are asked for, one is recorded for each step taken, with just what that node had heard and what it then did. Otherwise none is kept.

These are proved of a script, in src/script.stet and src/simulation.stet.
- A move is accepted if it could be made after the earlier ones, and refused if not, whatever the votes, the coins or the limit.
- When a script is played, each node takes one step for each of its moves within the limit, unless the run ends first.

These are proved of the comparison, in src/main.stet and src/comparison.stet.
- Runs with both kinds of coin are given the same start, the same script and the same opponent.
- A run is counted only for its own kind of coin.
- The numbers of yes, no and undecided match the runs that were counted. So do the fewest, most and total rounds of those that decided.

These are only tested.
- **What's read and printed.** That covers the command line, a script's words, line endings and line numbers, that each seed is played and counted, the mean, the figures with `>`, and all of the text. For drawn command lines of up to 9 nodes, the histories are read back and checked against the rules, and the comparison against the histories.
- **That a decided history shows a decision or a crash for every node.** That's read back from drawn histories of up to 9 nodes, including ones of up to 7 with crashes just after the first decision.
- **That a run uses the script and the opponent that it's given.** That covers playing the script first with either coin, and hearing just the senders that each move names.
- **That printed moves repeat their run,** and that asking for them changes nothing. For up to 9 nodes, with drawn scripts and without, every line of a history is compared with a plain model, and its moves are played back against both opponents.
- **That a casting vote isn't refused needlessly.** A search tries every quorum and toss for three rounds, with up to 7 nodes, every tolerance and split, and at most one crash. It finds two different decisions from each start that's refused, and from no other. The drawn histories above are checked with a casting vote and without.
- **That a whole run hides its untossed coins.** The proof stops at the cluster, which is all that the opponent is given besides its strategy. The build refuses any module but the simulation that tosses a coin, and a test checks that seeds which differ only in untossed coins give the same run.
- **How soon a run decides.** The proofs allow any divided start to end undecided. These tests use no script.
  - Without a casting vote, `lockstep` matches an exact model for up to 9 nodes, with every tolerance and split, and with drawn crashes.
  - With one, for up to 8 nodes, both opponents show a majority to just one node whenever they can.
  - With or without, for up to 9 nodes, `ambush` holds off a shared coin at least as long as `lockstep`.
  - With enough nodes to hold back, `ambush` stalls a shared coin whose first toss goes against a value that round 1 can both propose and hide. That's tried for 16 rounds, with up to 10 nodes, and every tolerance, split, number of crashes from the start and place for a casting vote.
  - For a few clusters, both opponents last as long as theory says.
- **The coins' fairness,** that private coins are independent of each other, and that a seed repeats its run.

## Finding your way in the code
Everything is in src/. NOTES.md lists the rules that a change has to keep.
- main.stet is the command, and arguments.stet and script.stet read and check what it's given.
- node.stet has each node's rules, and cluster.stet has the network between the nodes.
- simulation.stet plays one run, a move at a time. deliveries.stet turns each move into messages, and moves.stet records it.
- opponent.stet chooses the moves that a script doesn't give. Its strategies are in lockstep.stet and ambush.stet, and what they share is in tactics.stet.
- history.stet and comparison.stet write the output.
- Tests build their starts with setup.tests, and run the whole command with the helpers in main.tests. They check its output against readback.tests and model.tests, which are kept apart from the code that they check.
