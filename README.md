# erasure

Simulates a replicated log of orders from which a customer's details can be erased. The nodes agree
by Raft, and an erasure is an entry like any other. Once it's committed:

1. Each node **applies** it, by saving the customer's number. From then on it blanks that customer's
   details in all that it stores or sends. A leader names the erasure in each message until the
   receiver confirms it, so a straggler learns of it at first contact, even in the middle of a download.
2. Each node **rewrites** its log, its partial download and its snapshots, one write for each tick.
   A blanked order keeps its entry number and its amount. A crash only delays this.
3. Each node **confirms** once no file holds the details. When every member has, the leader commits
   an entry that calls the erasure **complete**.

A snapshot is rewritten by way of a **draft**, a new copy that takes its place once it's whole. A later
erasure doesn't send the draft back, but its quick work comes first: a tick for each entry that it blanks
in the log or the download, and one to record that the node is rid of a customer. Any details that the
draft had already copied stay there, and are blanked as it takes the snapshot's place. A crash or a new
snapshot discards the draft.

Election timeouts grow and shrink with the round trips that a node measures. So a slow network still
elects a leader, and a long cut doesn't make recovery slow. Once an election has come to nothing, a node
stands only when a majority says that it would vote for it. So one that can't win, such as a straggler or a
retired node, doesn't keep unseating leaders.

**A blank order can still identify someone.** It keeps its amount and its place, and the erasure's own
entries keep the customer's number. If only one customer has been erased, every blank order is theirs.

**Backups are outside the cluster,** so an erasure doesn't reach them.

## Running it

    stet build                                        # writes tmp/main
    tmp/main run examples/straggler.txt               # carry out a script
    tmp/main generate --seed 7 | tmp/main run         # make up a script of changes and faults, and run it
    tmp/main stress --runs 1000 --nodes 5 --steps 300 # run many, and count the hazards that they met

A run prints what happens at each tick, and any reports that the script asks for. The same script and
seed always give the same run. This is the first example's first report:

    Report at tick 20
      node  state   term  committed  orders  total
      n1    leader  1     5          3       67.49
      n2    up      1     5          3       67.49
      n3    down    1     4          3       67.49
    Customer 1: erasure not complete, waiting for n3
      n1  cleared  nothing
      n2  cleared  nothing
      n3  unaware  log: 2, 4
    Customer 2: not erased
      n1  log: 3
      n2  log: 3
      n3  log: 3

So n3 still holds customer 1's details, in entries 2 and 4 of its log. If messages that are held or on
their way carry an erased customer's details, a line under that customer's rows counts them:

      in the network: 1 message for n2, 2 messages for n3

Completion doesn't wait for those, since they're screened when they arrive. The other scripts in
examples/ show an interrupted rewrite, a transfer under way, a stale leader and a replacement.

The exit code is 1 if a rule was broken, 2 for a bad command line or script, and 3 if output was lost.

## Replacing a member

A member that's lost for good blocks every erasure until it's retired. examples/replacement.txt has
`set spares 1`, and replaces n3 with the spare:

    retire n3     n1 retires n3
                  n1 calls the erasure of customer 1 complete
    admit n4      n1 admits n4
    settle        n1 promotes n4
    destroy n3    n3's disk is destroyed

Each change is an entry, and they're made one at a time. A newcomer is `joining` at first: it has to
confirm erasures, but counts toward no majority until the leader promotes it. A retired node is sent no
more erasures, so until its disk is destroyed, a report says what that still holds:

    Customer 1: erasure complete, but still held by retired n3

**A retired node that hasn't applied an erasure screens nothing for that customer.** It can still store the
details, from a late message, or from a new order if it believes that it leads. So a report names each such
node even if it holds nothing, whether it's up or down. Destroying it ends the risk.

    Customer 1: erasure complete, but could still reach retired n3
    Customer 2: erasure complete, but still held by retired n3, n5, and could still reach retired n2

**A majority that's lost for good can't be replaced,** since a change has to be committed like any other
entry. And a retirement counts as soon as the leader takes it. So if n2 of three is down, `retire n3`
stops all commits until n2 is back. But if a later leader never had that retirement, the node can still be
elected, even by those who hold it.

**A retired node that's left running may cause an election,** by way of a member that hasn't learned of its
retirement and so takes up its term. Requests can be lost in that election, but erasures that are committed
still complete. Crashing or destroying the retired node prevents it.

## Scripts

A script has one step on each line. A line that begins with `#` is a comment.

| Line | What it does |
|-|-|
| `set nodes 3`, `set seed 1` | Settings come first, and these are the defaults. There can be up to 99 nodes, named from n1 |
| `set spares 0` | Adds empty machines, named after the members. No setting may make over 99 in all |
| `set batch 4` | The most entries in one message, or that one write adds to a draft |
| `set snapshot-every 10` | How many committed entries a log holds before its node takes a snapshot |
| `order 1 19.99 Ada Quill, 4 Elm Row` | Gives the leader customer 1's order and details, and waits for the outcome. It's refused if the leader has that customer's erasure, committed or not |
| `erase 1` | The same, for customer 1's erasure. It waits for the commit, and not for completion |
| `retire n3`, `admit n4` | The same, for a change. It first waits until no other may be under way. A member can be retired unless it's the leader, and a spare can be admitted |
| `destroy n3` | Stops a node for good and removes its files, if its retirement is committed |
| `at n2 erase 1`, `at leader order …` | Gives a request to that node, and doesn't wait |
| `elect n1`, `snapshot n1` | Has a node stand for election, or take a snapshot |
| `crash n3`, `revive n3` | Stops a node, or starts it again from its disk |
| `crash n3 at write 2` | Sets a node to lose power just before its second write from now, even in the middle of handling a message |
| `interrupt n3 2` | Sets a node to crash after 2 more writes of a rewrite |
| `isolate n1 n2`, `heal` | Cuts these nodes off from the rest, in place of any earlier cut, or ends the cut |
| `network loss 10 repeats 5 delay 3` | Loses 10% of messages, repeats 5%, and delivers each in 1 to 3 ticks |
| `hold n3`, `release` | Keeps back the messages now on their way to n3, or sends on all that are held |
| `recover` | Ends every fault |
| `wait 20`, `settle` | Runs for 20 ticks, or until the leader and the members that it reaches have nothing left to do, not even a promotion |
| `report`, `dump n1` | Prints which nodes and messages hold what, or every entry in one node's files |

## What's proved, and what's only tested

The numbers are those of the rules in NOTES.md. Each proof covers a crash between any two writes, and
messages that are lost, repeated or late. None says that a call can't panic, or that an erasure ever
completes, or how soon.

Below, the *first members* are those that the cluster starts with, and the *voters* are the members that
aren't still joining. An *update* is a leader's message to a follower. It carries entries or a *chunk* of a
snapshot, and *announces* the erasures that the follower has yet to confirm.

**Proved of the whole cluster:**
- (1) Once an erasure is called complete, these nodes have the details in no file, even if they're down,
  and never will:
  - each member that the completion's entry lists, however late it joined
  - each first member, unless a client has asked to retire it, even in a request that was refused or lost.
- (4) No node erases a customer unless a client asked for that customer's erasure.
- (2, 5) No crash or revival makes a node forget an erasure, its term or its vote.
- `destroy` touches only the node that it names, and only if the simulator has that node recorded as
  retired. The node stays down and empty. Keeping that record right is only tested.
- (8) A report says just "erasure complete" only if no node's files hold the details at that moment, and
  each node that's recorded as retired has applied the erasure or been destroyed.
- No two nodes have the same number, and each knows how many first members and spares there are.

**Proved of each node, whatever it's sent:**
- (1, 5) It works out the members and voters from the changes in its own newest snapshot and log. Each
  majority below is of those voters. As a leader, it proposes a completion only once all of those members
  have confirmed the erasure.
- (5) It makes a change only when it has committed an entry of its own term, and has no change
  uncommitted. It retires only another member, admits only a spare, and promotes only a newcomer that has
  acknowledged its admission. It refuses just the requests that would break that.
- (1, 5) Except in reply, it sends only to its voters, and to newcomers whose admission it knows to be
  committed. It stands or leads only if it counts itself a voter. Once it has another node's retirement, it
  ignores all that node's messages except updates, and except probes and requests for votes that show a log
  ending in a later term than its own. It ignores those too if its snapshot has the retirement, or it has
  saved a note that it's committed.
- (6) In a new term, it votes for a candidate whose log ends in a later term than its own, unless it has
  that candidate's retirement in its snapshot or in such a note.
- (6) A timeout makes it stand only if its log ends in its current term, or a majority has backed it since
  it last stood. It backs just those whose logs aren't behind its own.
- (2) It never forgets an erasure that it has applied. After that it never writes those details to a
  file, and never sends them. They only stay where they were, until the rewrite reaches them. It
  applies the erasures that a message announces before it stores any of that message's entries.
- (3) Its log is numbered without gaps. Storing a request, an entry or a chunk, sending one, taking a
  snapshot and rewriting a file change no number, no amount, and no record of a customer whom that
  node hasn't erased. A snapshot that it takes adds each new record once, in order.
- (3) Its totals are the count and the sum of its orders, and no rewrite or snapshot that it takes
  changes them.
- (4) It erases a customer only if it has committed the erasure, or a leader has announced it or sent it
  in a snapshot. As a leader, it announces only erasures that it has applied itself.
- (5) As a leader, it commits only up to an entry of its own term that a majority has acknowledged.
  As a follower, it commits no further than the leader says. It votes at most once in a term, and
  never for a candidate whose log is behind. As a candidate, it says truly where its log ends, and
  counting votes makes it leader only with a majority. A message from an earlier term changes nothing,
  except that the echo of a probe still sets its timeouts, and counts as backing.
- (5) It acknowledges a snapshot, or a run of entries that are numbered in order, only once it has saved
  them. An entry leaves its log only if a snapshot covers its number, or a leader's log differs at or
  before it.
- (6) It has applied each erasure and completion that it has committed, or that's in its newest
  snapshot, so no crash can make it skip one.
- (7) As a leader, it refuses an order exactly when it has applied that customer's erasure, or has it in
  its log or its newest snapshot. A refusal changes nothing.
- (9) Applying an erasure leaves the node's draft as it was. The draft keeps every record until it takes
  its snapshot's place, unless the node crashes or saves a new snapshot. It waits while there's quick work,
  and otherwise each write of the rewrite adds to it, or puts it in place. **A later erasure can still delay
  an earlier one.** Its entries can bring on a new snapshot, and if it comes between two drafts, the older
  snapshot may be rewritten again first.

**Checked at run time,** with a panic: that a follower never replaces an entry that it knows to be
committed.

**Only tested,** by hand-made cases and by thousands of made-up runs:
- (5) That those rules for one node add up to Raft's agreement: one log, and no committed entry lost,
  through any changes.
- (1) So also that no spare, and nobody who's admitted after a completion, ever holds those details, and
  that any disk which still does is retired.
- (8) So also that once a report says just "erasure complete", no disk ever holds those details again.
- (4) So also that a follower's committed entries are the leader's. An erasure that a client asked for
  but that was lost is only tested never to be applied.
- (3) So also that chunks from different leaders or snapshots fit together, and that all nodes reach
  the same totals.
- (7) So also that no order follows its customer's erasure in the committed log.
- (6) That rewrites finish, that newcomers are promoted, and that every erasure completes once the
  faults end. Nothing is promised while messages are being lost. With no loss, that's tested on 1 to 9
  nodes with delays of 1 to 200 ticks, and on 3 and 9 nodes with a delay of 1,000. After a cut of 20,000
  ticks, 3 to 9 nodes are tested to complete within 500. Completion is also tested after lost retirements,
  and with a straggler beside up to 94 retired nodes that are left running.
- That a member which has been told that a retirement is committed ignores that node's elections, even just
  after a restart. So too that it saves a note only of a retirement that's committed.
- That a rewrite makes a write on every tick, and copies as many records at a time as `set batch` says. So
  too the order of its quick work, and which snapshot it takes first, which are compared with a plain model.
- (8) That scripts are read and carried out correctly, that reports say what's on the disks and in the
  network and whom an erasure waits for, and that only `dump` prints details. The lists of files and of
  messages that reports read are proved to leave none out, and the audit reads the same files.

Every run is also audited. Each time that a node acts or loses power, src/audit.stet compares its files
and messages with what clients submitted and what was committed. It stops the run if one of the first
five rules is broken, if an order is committed after its customer's erasure, if a committed entry could
still be replaced, if a node skips an erasure, if a spare is sent anything, or if two changes are under
way in one log. `stress` checks the sixth rule at the end of each run, and a test cuts the power at each
write of each node in the examples.

The audit reads all of the node's files each time, so a run's time grows with its ticks times its
entries: 300 made-up steps take about 5 ms, and 40,000 take about 70 s. A rewrite takes ticks in
proportion to all the orders so far, and erasures share one only if they overlap. So erasing 500
customers at once takes under a second, and waiting for each to complete in turn takes about 30 s.

The disks are simulated. Each write is whole and durable, and what it replaces is gone. Saving a
snapshot is one write, which also drops the entries, download, draft and older snapshot that it replaces.

## The code

A node's rules are in src/node.stet, with its parts follower and leader, and its timeouts are in
src/timer.stet. src/members.stet says what the changes make of each node. A node's disk is
src/store.stet, with the part rewrite, and src/completion.stet says when an erasure is complete. The
simulator is src/network.stet and src/cluster.stet, and src/runner.stet carries out a script on them.
src/power.stet cuts a disk's power between two writes, and src/facts.stet is only for the proofs about
the whole cluster.
