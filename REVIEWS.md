# Reviews

## 2027-01-09, of 85ac826

One bug, and five things for the owner to decide. Scripts here have `;` for a line break.

### Bug: a message on its way to a retired node isn't screened, and stores the details after "erasure complete"

    elect n1; settle; at n1 order 1 19.99 Ada Quill; wait 1; hold n3; retire n3; erase 1; settle; report;
    release; wait 1; report; dump n3

**The right answer:** n3 doesn't store Ada's details. SPEC.md says that "transfers already under way must
be screened too", and README.md that completion doesn't wait for messages "since they're screened when
they arrive". Neither excepts a retired node. If the owner does, an officer has to be told that this
message won't be screened.

**What it did:** at tick 19 no disk holds the details, and the report says just "erasure complete", with
"in the network: 1 message for n3". At tick 20, n3 writes them to its log. The report then says "erasure
complete, but still held by retired n3", and `dump n3` shows `order 19.99 by customer 1, Ada Quill`. The exit
code is 0. So an officer who closed the request on the first report has left the details on a disk.

It also happens with a snapshot's chunk, and when n3 was down at the first report:

    elect n1; settle; crash n3; order 1 19.99 Ada; snapshot n1; wait 1; hold n3; retire n3; erase 1; settle;
    report; recover; wait 1; report

Nor does it need `hold`. With `delay 100` for the one tick that sends the order, 19 of 300 seeds did the same.

### For the owner to decide
1. **Should a cut-off leader that's been retired take an erased customer's order?** It does, and a report goes
   back from "erasure complete" to "still held by retired n1". NOTES.md allows the order, but calls it only lost:
   `elect n1; settle; isolate n1; elect n2; retire n1; erase 1; settle; report; at n1 order 1 5 Ada; report`.
2. **Later erasures can still keep an earlier one waiting,** within the ticket's rules. Three nodes with
   `snapshot-every 100000` have 1,000 orders in both of their snapshots, and `erase 1` alone takes 511 ticks.
   Follow it with `wait 248; erase 2; wait 248; erase 3` and so on, and it takes 8,041 ticks with 30 more
   erasures, and 15,571 with 60. Each comes just as the older snapshot is done, so the newer never gets its turn.
   That takes exact timing: waits of 247 or 249 cost nothing. With the default `snapshot-every`, whose snapshots
   discard the draft, waits of 248 gave 2,519 ticks, and waits of 50 gave 737.
3. **`recover` revives a retired node that was crashed,** so crashing one ends its elections only until then.
   With five nodes, n2 down for 1,000 orders and n5 retired, `recover` and 100 erasures brought about 40 elections,
   and one seed of three lost 3 of those requests. The run says that each is lost, and exits with 0.
4. **Long scripts are slow,** as README.md warns. On three nodes, 5,000 orders and one erasure take 4 s, 10,000
   take 18 s and 20,000 take 97 s. Erasing 500 customers in turn takes 35 s. (Four runs shared four cores.)
5. **Heavy loss stops completion,** as NOTES.md says. Five nodes at 90% loss left an erasure open for all of 20,000
   ticks, with each of three seeds. The report says so.

### What else was tried, with no fault found
- 180,000 random scripts from a generator of my own, on 1 to 6 nodes and up to 5 spares, with every kind of step.
  A separate checker compared reports with dumps, and the members' final logs and totals with each other and
  with the orders taken. None broke a rule, panicked or left an erasure open after `recover`.
- 240,000 `stress` runs on 1 to 20 nodes, and two on 99. The 21 given cases match.
- 6,000 scripts on the builds from before and after the ticket on drafts. They differ only once a node has applied
  an erasure in the middle of a rewrite.
- A straggler beside up to 27 running retired nodes, and beside up to 6 with delays of up to 100. Every erasure
  completed.
- 99 nodes, 98 admissions and retirements, 2,000 erasures with a member down, and a megabyte of details.
- The largest batch, delay and seed, odd amounts, control characters, CRLF, a byte-order mark, bad UTF-8, steps
  on a destroyed node, a folder for a script, a full disk for the output, and the program's output as its input.
