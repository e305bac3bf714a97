# erasure

Simulates a replicated log of orders from which a customer's details can be erased. The nodes agree
by Raft, and an erasure is an entry like any other. Once it's committed:

1. Each node **applies** it, by saving the customer's number. From then on it blanks that customer's
   details in all that it stores or sends. A leader names the erasure in each message until the
   receiver confirms it, so a straggler learns of it at first contact, even in the middle of a download.
2. Each node **rewrites** its log, its partial download and its snapshots, one write for each tick.
   A blanked order keeps its entry number and its amount. A crash only delays this.
3. Each node **confirms** once no file holds the details. When every member has, the leader commits
   an entry that calls the erasure **complete**.

## Running it

    stet build                                        # writes tmp/main
    tmp/main run examples/straggler.txt               # carry out a script
    tmp/main generate --seed 7 | tmp/main run         # make up a script full of faults, and run it
    tmp/main stress --runs 1000 --nodes 5 --steps 300 # run many, and count the hazards that they met

A run prints what happens at each tick, and any reports that the script asks for. The same script and
seed always give the same run. This is the first example's first report:

    Report at tick 18
      node  state   term  committed  orders  total
      n1    leader  1     5          3       67.49
      n2    up      1     5          3       67.49
      n3    down    1     4          3       67.49
    Customer 1: erasure not complete, waiting for n3
      n1  cleared  nothing
      n2  cleared  nothing
      n3  unaware  log: 2, 4
    Customer 2: not erased
      n1  log: 3
      n2  log: 3
      n3  log: 3

So n3 still holds customer 1's details, in entries 2 and 4 of its log. The other scripts in examples/
show an interrupted rewrite, a transfer under way and a stale leader.

The exit code is 1 if a rule was broken, 2 for a bad command line or script, and 3 if output was lost.

## Scripts

A script has one step on each line. A line that begins with `#` is a comment.

| Line | What it does |
|-|-|
| `set nodes 3`, `set seed 1` | Settings come first, and these are the defaults. There can be up to 99 nodes, named from n1 |
| `set batch 4` | The most entries in one message, or in one write of a snapshot's new copy |
| `set snapshot-every 10` | How many committed entries a log holds before its node takes a snapshot |
| `order 1 19.99 Ada Quill, 4 Elm Row` | Gives the leader customer 1's order and details, and waits for the outcome |
| `erase 1` | The same, for customer 1's erasure. It waits for the commit, and not for completion |
| `at n2 erase 1`, `at leader order …` | Gives a request to that node, and doesn't wait |
| `elect n1`, `snapshot n1` | Has a node stand for election, or take a snapshot |
| `crash n3`, `revive n3` | Stops a node, or starts it again from its disk |
| `crash n3 at write 2` | Sets a node to lose power just before its second write from now, even in the middle of handling a message |
| `interrupt n3 2` | Sets a node to crash after 2 more writes of a rewrite |
| `isolate n1 n2`, `heal` | Cuts these nodes off from the rest, in place of any earlier cut, or ends the cut |
| `network loss 10 repeats 5 delay 3` | Loses 10% of messages, repeats 5%, and delivers each in 1 to 3 ticks |
| `hold n3`, `release` | Keeps back the messages now on their way to n3, or sends on all that are held |
| `recover` | Ends every fault |
| `wait 20`, `settle` | Runs for 20 ticks, or until the leader and the nodes that it reaches have nothing left to do |
| `report`, `dump n1` | Prints which nodes hold what, or every entry in one node's files |

## What's proved, and what's only tested

Proved, for any messages in any order, and a crash between any two writes:
- A completion can only be made from a confirmation of that erasure by every member. A node can only
  confirm when none of its files holds the customer's details, and none of them ever will again.
- A node never forgets an erasure that it has applied. After that it never writes those details to a
  file, and never sends them. They only stay where they were, until the rewrite reaches them.
- A rewrite changes no entry number, no amount, and no record of a customer whom that node hasn't
  erased. Nor does screening an entry on its way into the log or a new snapshot.

Only tested, by hand-made cases and by thousands of made-up runs:
- The nodes agree on one log, lose no committed entry, and apply only committed erasures.
- A snapshot that's sent in chunks arrives with every record.
- A node is given the cluster's true size, and each has a number of its own.
- Rewrites finish, and every erasure completes once the faults end.
- Scripts are read correctly, and reports say what's on the disks.

Every run is also audited. Each time that a node acts, src/audit.stet compares its files and messages
with what clients submitted and what was committed, and stops the run if one of the first five rules in
NOTES.md is broken. `stress` checks the sixth at the end of each run. The audit reads all of the node's
files each time, so a run's time grows with the square of its length: 300 steps take 5 ms, and 40,000
take 40 s.

The disks are simulated. Each write is whole and durable, and what it replaces is gone.

## The code

A node's rules are in src/node.stet, with its parts follower and leader. Its disk is src/store.stet,
with the part rewrite, and src/completion.stet says when an erasure is complete. The simulator is
src/network.stet and src/cluster.stet, and src/runner.stet carries out a script on them.
