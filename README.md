# erasure

A retailer keeps its orders on several machines, in a record that normally never changes. When a customer
asks to be forgotten, their details have to leave every copy, even one on a machine that's switched off,
and the accounts still have to add up.

This program simulates a way to do that. It's for privacy officers who need to know when such an erasure is
really finished, and for the engineers who would build one. You write a short script of made-up orders,
erasures and failures, and the program tells you which machines still hold what.

## Erasing a customer

The machines are called *nodes*, and by default there are three, named n1, n2 and n3. This script puts n1 in
charge, takes orders from customers 1 and 2, and erases customer 1 while n3 is down. Then it brings n3 back.
Each `settle` waits until the nodes have done all that they can. Run it from the top of this project:

```sh
stet build
tmp/main run <<END
elect n1
order 1 19.99 Ada Quill, 4 Elm Row
order 2 5.00 Bo Marsh, 9 Mill Lane
settle
crash n3
erase 1
settle
report
revive n3
settle
report
END
```

It prints the story of the run, with the time in *ticks* on the left, and the two reports:

```text
    2  n1 leads term 1
    2  n1 takes an order of 19.99 by customer 1 as entry 2
    5  n1 takes an order of 5.00 by customer 2 as entry 3
    9  n3 crashes
    9  n1 takes the erasure of customer 1 as entry 4
   12  n1 applies the erasure of customer 1
   13  n2 applies the erasure of customer 1
   14  n1 is rid of customer 1's details
   14  n2 is rid of customer 1's details

Report at tick 16
  node  state   term  committed  orders  total
  n1    leader  1     4          2       24.99
  n2    up      1     4          2       24.99
  n3    down    1     3          2       24.99
Customer 1: erasure not complete, waiting for n3
  n1  cleared  nothing
  n2  cleared  nothing
  n3  unaware  log: 2
Customer 2: not erased
  n1  log: 3
  n2  log: 3
  n3  log: 3

   16  n3 comes back, having missed 1 erasure
   17  n3 applies the erasure of customer 1
   18  n3 is rid of customer 1's details
   22  n1 calls the erasure of customer 1 complete

Report at tick 23
  node  state   term  committed  orders  total
  n1    leader  1     5          2       24.99
  n2    up      1     5          2       24.99
  n3    up      1     5          2       24.99
Customer 1: erasure complete
  n1  cleared  nothing
  n2  cleared  nothing
  n3  cleared  nothing
Customer 2: not erased
  n1  log: 3
  n2  log: 3
  n3  log: 3
```

## Reading a report

The table at the top has a row for each node. Each node keeps a *log*, which is a numbered list of *entries*
such as orders and erasures. One node is the *leader*, which takes requests and copies them to the rest, and
each election of a leader begins a new *term*. An entry is *committed* once the leader knows that a majority
has it, and is then never lost. `orders` and `total` count the committed orders, which an erasure doesn't change.

Under each customer, a row says which of a node's files hold their details. So in the first report, n3 still
has customer 1's details in entry 2 of its log. For an erased customer, the row also says how far the node
has got. It's `unaware` of the erasure, `rewriting` its files, or `cleared` of the details.

**An erasure is finished when its line says just "erasure complete",** as in the second report. Until then,
the line says whom it's waiting for, or which retired nodes are still a risk.

If messages that are held or on their way carry an erased customer's details, a line under the rows counts
them. The erasure doesn't wait for those, since a node that has applied it blanks them as they arrive.

      in the network: 1 message for n2, 2 messages for n3

Neither the story nor a report prints anyone's details. Only the `dump` step does.

**A blank order can still identify someone.** It loses the customer's number and details, but keeps its
amount and its place, and the erasure's own entries keep the number. If only one customer has been erased,
every blank order is theirs.

**Backups are outside the cluster,** so an erasure doesn't reach them.

## How an erasure works

The nodes that share the log are the cluster's *members*. They agree on it by the Raft protocol, and an
erasure is an entry like any other. Once it's committed, three things happen.

1. Each node **applies** it, by saving the customer's number. From then on it *screens* all that it stores or
   sends, by blanking that customer's details. The leader names the erasure in each message until the
   receiver confirms it, so a node that has fallen behind learns of it at first contact.
2. Each node **rewrites** the files that already hold the details, with one write on each tick. A crash
   only delays this.
3. Each node **confirms** the erasure once no file holds the details. When every member has, the leader
   commits an entry that calls it **complete**.

Besides its log, a node can have three kinds of file. A *snapshot* holds the entries that have been moved
out of the log. A *download* is the start of a snapshot that the leader is sending. A *draft* is a blanked
copy of a snapshot, which takes that snapshot's place once it's whole.

**A later erasure can delay an earlier one,** though it never sends a draft back to its start. Its entries
can bring on a new snapshot, and if it comes between two drafts, the older snapshot may be rewritten again first.

## Replacing a member

A member that's lost for good blocks every erasure until it's *retired*. A *spare*, which is an empty
machine, can then take its place. examples/replacement.txt has `set spares 1`, and replaces n3 by these steps,
which are shown beside the main things that they bring about:

    retire n3     n1 retires n3
                  n1 calls the erasure of customer 1 complete
    admit n4      n1 admits n4
    settle        n1 promotes n4
    destroy n3    n3's disk is destroyed

Each such *change* is an entry, and they're made one at a time. A newcomer is `joining` at first. It has to
confirm erasures, but counts toward no majority until the leader promotes it. A retired node is sent no
more erasures, so until its disk is destroyed, a report says what that still holds:

    Customer 1: erasure complete, but still held by retired n3

**A retired node that hasn't applied an erasure screens nothing for that customer.** It can still store the
details, from a late message, or from a new order if it believes that it leads. So a report names each such
node even if it holds nothing, whether it's up or down. Destroying it ends the risk.

    Customer 1: erasure complete, but could still reach retired n3
    Customer 2: erasure complete, but still held by retired n3, n5, and could still reach retired n2

**A majority that's lost for good can't be replaced,** since a change has to be committed like any other
entry. And a retirement counts as soon as the leader takes it. So if n2 of three is down, `retire n3`
stops all commits until n2 is back. But if a later leader never had that retirement, the node can still be
elected, even by those who hold it.

**A retired node that's left running may cause an election,** by way of a member that hasn't learned of its
retirement and so takes up its term. Requests can be lost in that election, but erasures that are committed
still complete. Crashing or destroying the retired node prevents it.

## Commands and scripts

    tmp/main run examples/straggler.txt               # carry out a script
    tmp/main generate --seed 7 | tmp/main run         # make up a script of changes and faults, and run it
    tmp/main stress --runs 1000 --nodes 5 --steps 300 # run many, and count the hazards that they met

The same script and seed always give the same run. The scripts in examples/ show a straggler, an
interrupted rewrite, a transfer under way, a stale leader and a replacement. The exit code is 1 if a rule
was broken, 2 for a bad command line or script, and 3 if output was lost.

A script has one step on each line. A line that begins with `#` is a comment.

| Line | What it does |
|-|-|
| `set nodes 3`, `set seed 1` | Settings come first, and these are the defaults. There can be up to 99 nodes, named from n1 |
| `set spares 0` | Adds empty machines, named after the members. No setting may make over 99 in all |
| `set batch 4` | The most entries in one message, or that one write adds to a draft |
| `set snapshot-every 10` | How many committed entries a log holds before its node takes a snapshot |
| `order 1 19.99 Ada Quill, 4 Elm Row` | Gives the leader customer 1's order and details, and waits for the outcome. It's refused if the leader has that customer's erasure, committed or not |
| `erase 1` | The same, for customer 1's erasure. It waits for the commit, and not for completion |
| `retire n3`, `admit n4` | The same, for a change. It first waits until no other may be under way. A member can be retired unless it's the leader, and a spare can be admitted |
| `destroy n3` | Stops a node for good and removes its files, if its retirement is committed |
| `at n2 erase 1`, `at leader order …` | Gives a request to that node, and doesn't wait |
| `elect n1`, `snapshot n1` | Has a node stand for election, or take a snapshot |
| `crash n3`, `revive n3` | Stops a node, or starts it again from its disk |
| `crash n3 at write 2` | Sets a node to lose power just before its second write from now, even in the middle of handling a message |
| `interrupt n3 2` | Sets a node to crash after 2 more writes of a rewrite |
| `isolate n1 n2`, `heal` | Cuts these nodes off from the rest, in place of any earlier cut, or ends the cut |
| `network loss 10 repeats 5 delay 3` | Loses 10% of messages, repeats 5%, and delivers each in 1 to 3 ticks |
| `hold n3`, `release` | Keeps back the messages now on their way to n3, or sends on all that are held |
| `recover` | Ends every fault |
| `wait 20`, `settle` | Runs for 20 ticks, or until the leader and the members that it reaches have nothing left to do, not even a promotion |
| `report`, `dump n1` | Prints which nodes and messages hold what, or every entry in one node's files |

The disks are simulated. Each write is whole and durable, and what it replaces is gone. Saving a snapshot is
one write, which also drops the entries, download, draft and older snapshot that it replaces.

Long scripts are slow, since a run's time grows with its ticks times its entries. 300 made-up steps take
under 10 ms, and 40,000 take one to three minutes. Erasures share a rewrite only if they overlap. So erasing 500
customers at once takes under a second, and waiting for each to complete in turn takes 30 to 60 s.

## What's proved, and what's only tested

What's *proved* holds in every run, even if nodes crash between any two writes and messages are lost,
repeated or late. What's *tested* has held in hand-made cases and in thousands of made-up runs. No proof
says that the program can't stop with a panic. `stet prove --list-claims` prints each claim exactly.

### The three promises

**An erasure is called complete only after every member has confirmed it.** It's proved that a leader
proposes a completion only when every member, going by its own snapshot and log, has confirmed the erasure.
It's proved that those members then have the details in no file, and never will again. Once the erasure is
complete, the same is proved of each member that the cluster started with, unless someone has asked to retire
it, even in a request that was refused or lost. It's only tested that spares, and members who are admitted
later, never hold the details.

**A node that has applied an erasure never stores those details again.** This is proved, whatever the node is
sent. It's also proved that the node never sends them, and never forgets the erasure. The details only stay where
they already were, until the rewrite reaches them. That the rewrite finishes is only tested.

**Entry numbers, order totals and other customers' records stay exactly the same.** It's proved that a node
changes no number or amount, and no record of a customer whom it hasn't erased, as it stores, sends or
rewrites entries or takes a snapshot. It's proved that no rewrite, and no snapshot that it takes, changes its
totals, and that it erases nobody unless a client asked. It's only tested that all nodes reach the same
totals, that the pieces of a download fit together, and that an erasure which was lost is never applied.

### The other rules

**That an erasure ever completes is only tested,** and nothing is promised while messages are being lost. The
tests cover 1 to 9 nodes with delays of up to 200 ticks, and 3 and 9 nodes with a delay of 1,000. After a cut
of 20,000 ticks, 3 to 9 nodes complete within 500. They also cover lost retirements, up to 94 retired nodes
that are left running, and a power cut at each write of each example.

It's proved that a report says just "erasure complete" only if no disk holds the details at that moment, and
each node that the simulator has recorded as retired has applied the erasure or been destroyed. It's proved
that `destroy` removes a disk only if its node is recorded as retired. It's only tested that this record is
right, that no disk holds the details later, and that the rest of a report is true.

That the nodes agree on one log, and never lose a committed entry, is only tested. Each node is proved to keep
Raft's main rules for voting, leading, acknowledging and committing, and to make one change at a time, but
not that those rules add up to agreement. A node also checks as it runs that it never replaces an entry that it
knows to be committed, and panics if it would.

It's proved that a leader refuses an order exactly when it has that customer's erasure, and that a refusal
changes nothing. That no order follows its customer's erasure in the committed log is only tested.

It's proved that a node skips no erasure that it has committed, and that a later erasure never sends a draft
back to its start. The order and the pace of a rewrite's writes are tested against a plain model.

It's proved that a timeout makes a node stand for election only if its log ends in its current term, or a
majority has backed it. It's proved that a node ignores another's elections once it has that node's retirement,
and its disk shows that to be committed. That the disk shows this when it should, and only then, is only tested.

It's only tested that scripts are read and carried out correctly, and that no step but `dump` prints details.

Every run is also audited. Each time that a node acts, the simulator compares its files and messages with what
clients asked for and what was committed. It stops the run if one of the three promises is broken, or one of
the other rules that src/audit.stet lists. `stress` also checks that every erasure has completed by the end.

## The code

NOTES.md has the rules that must always hold, and the finer ones that this page leaves out.

| In src/ | What it has |
|-|-|
| node.stet | A node's rules, with the parts election, follower, leader and retirement. Its timeouts are in timer.stet |
| store.stet | A node's disk, with the part rewrite. power.stet cuts its power between two writes |
| entries.stet, messages.stet, members.stet, completion.stet | What nodes store and say, what changes make of each node, and when an erasure is complete |
| cluster.stet, network.stet | The simulator. Its part story tells what happens, history.stet records what's committed, and hazards.stet counts the hard cases |
| audit.stet, report.stet | The checks and the reports, which see a node's files through inventory.stet |
| main.stet, script.stet, runner.stet, generator.stet, stress.stet | The commands |
| facts.stet | Terms that only the proofs about the whole cluster use |

Each .tests file is named for its module or its subject, and their shared helpers are in samples.tests and
runs.tests. The scripts in test/ try the built program at size. To check a change, run `stet prove --thorough`
and `stet test --thorough --scripts`.
