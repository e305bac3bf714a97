# Reviews

## 2027-01-09, of 85ac826

One bug, and five things for the owner to decide. Scripts here have `;` for a line break.

### Bug: a message on its way to a retired node isn't screened, and stores the details after "erasure complete"

    elect n1; settle; at n1 order 1 19.99 Ada Quill; wait 1; hold n3; retire n3; erase 1; settle; report;
    release; wait 1; report; dump n3

**The right answer:** n3 doesn't store Ada's details. SPEC.md says that "transfers already under way must
be screened too", and README.md that completion doesn't wait for messages "since they're screened when
they arrive". Neither excepts a retired node. If the owner does, an officer has to be told that this
message won't be screened.

**What it did:** at tick 19 no disk holds the details, and the report says just "erasure complete", with
"in the network: 1 message for n3". At tick 20, n3 writes them to its log. The report then says "erasure
complete, but still held by retired n3", and `dump n3` shows `order 19.99 by customer 1, Ada Quill`. The exit
code is 0. So an officer who closed the request on the first report has left the details on a disk.

It also happens with a snapshot's chunk, and when n3 was down at the first report:

    elect n1; settle; crash n3; order 1 19.99 Ada; snapshot n1; wait 1; hold n3; retire n3; erase 1; settle;
    report; recover; wait 1; report

Nor does it need `hold`. With `delay 100` for the one tick that sends the order, 19 of 300 seeds did the same.

### For the owner to decide
1. **Should a cut-off leader that's been retired take an erased customer's order?** It does, and a report goes
   back from "erasure complete" to "still held by retired n1". NOTES.md allows the order, but calls it only lost:
   `elect n1; settle; isolate n1; elect n2; retire n1; erase 1; settle; report; at n1 order 1 5 Ada; report`.
2. **Later erasures can still keep an earlier one waiting,** within the ticket's rules. Three nodes with
   `snapshot-every 100000` have 1,000 orders in both of their snapshots, and `erase 1` alone takes 511 ticks.
   Follow it with `wait 248; erase 2; wait 248; erase 3` and so on, and it takes 8,041 ticks with 30 more
   erasures, and 15,571 with 60. Each comes just as the older snapshot is done, so the newer never gets its turn.
   That takes exact timing: waits of 247 or 249 cost nothing. With the default `snapshot-every`, whose snapshots
   discard the draft, waits of 248 gave 2,519 ticks, and waits of 50 gave 737.
3. **`recover` revives a retired node that was crashed,** so crashing one ends its elections only until then.
   With five nodes, n2 down for 1,000 orders and n5 retired, `recover` and 100 erasures brought about 40 elections,
   and one seed of three lost 3 of those requests. The run says that each is lost, and exits with 0.
4. **Long scripts are slow,** as README.md warns. On three nodes, 5,000 orders and one erasure take 4 s, 10,000
   take 18 s and 20,000 take 97 s. Erasing 500 customers in turn takes 35 s. (Four runs shared four cores.)
5. **Heavy loss stops completion,** as NOTES.md says. Five nodes at 90% loss left an erasure open for all of 20,000
   ticks, with each of three seeds. The report says so.

### What else was tried, with no fault found
- 180,000 random scripts from a generator of my own, on 1 to 6 nodes and up to 5 spares, with every kind of step.
  A separate checker compared reports with dumps, and the members' final logs and totals with each other and
  with the orders taken. None broke a rule, panicked or left an erasure open after `recover`.
- 240,000 `stress` runs on 1 to 20 nodes, and two on 99. The 21 given cases match.
- 6,000 scripts on the builds from before and after the ticket on drafts. They differ only once a node has applied
  an erasure in the middle of a rewrite.
- A straggler beside up to 27 running retired nodes, and beside up to 6 with delays of up to 100. Every erasure
  completed.
- 99 nodes, 98 admissions and retirements, 2,000 erasures with a member down, and a megabyte of details.
- The largest batch, delay and seed, odd amounts, control characters, CRLF, a byte-order mark, bad UTF-8, steps
  on a destroyed node, a folder for a script, a full disk for the output, and the program's output as its input.

## 2027-01-09, a second review, of dbb31ee

Three bugs, and one thing for the owner to decide. The code is the same as in the review above, so its bug stands.
This one looked mostly at whether erasures complete after changes. Scripts have `;` for a line break.

**The right answer** in each bug is "erasure complete", naming any retired holders. The erasure is committed, all
members are up and can talk, and no message is being lost. That's rule 6 in NOTES.md, "whatever was interrupted or
changed", and the last three tickets each say that it must hold. Every run below exits with 0.

### Bug 1: a cluster that's down to one voter and a newcomer can stop for good, with erased details on a member's disk

    set spares 1; elect n1; order 1 5 Ada; order 2 5 Bo; admit n4; isolate n1 n4; at n1 retire n2; elect n2;
    retire n1; retire n3; heal; wait 1; crash n4; erase 1; crash n2; wait 1; recover; wait 20000; report; dump n4

**What it did:** the members are n2 and n4, and both are up from tick 22, but there's never a leader again. The
report says "erasure not complete, waiting for n4", and `dump n4` shows `order 5.00 by customer 1, Ada`. All of
100 seeds do the same. Nothing that I tried gets it out: a million ticks, `elect` on each node, restarting both
members, or destroying n1 and n3. `retire n4`, orders and erasures all get "there's no leader". No disk was lost.
Without `at n1 retire n2`, a request that's never committed, the erasure completes at tick 98.

### Bug 2: two retirements that were never committed stall three nodes on a slow network

    elect n1; order 1 5 Ada; isolate n1; at n1 retire n2; elect n2;
    order 2 5 Bo   (this line 50 times)
    erase 1; at n2 retire n3; crash n2; wait 1; recover; network loss 0 repeats 0 delay 100; wait 20000; report

**What it did:** nobody is retired and all three are `up`. But some 50 leaders come and go, the term passes 1,000,
and the report says "erasure not complete, waiting for a leader to record it". That's so for all of 100 seeds, and
for 36 of 100 with `delay 50`. Given 200,000 ticks, seven seeds of eight took 54,000 to 140,000, and one was still
open. With either `retire` left out, all 100 complete by about tick 1,600. The delay is within README.md's tested
range of 1 to 200. It takes none of Bo's orders to see it: without them, 12 of 100 seeds are open at 20,000 ticks.
Going back to `delay 1` ends it.

### Bug 3: many retired nodes that are left running stop an erasure from completing

    { printf 'set nodes 5\nset spares 94\nelect n1\norder 1 5 Ada\nsettle\ncrash n3\n'
      for i in $(seq 5 98); do printf "retire n$i\nadmit n$((i + 1))\nsettle\n"; done
      printf 'erase 1\nrecover\nwait 200000\nreport\n'; } | tmp/main run

**What it did:** on a perfect network, with each of four seeds, there are about 10,000 new leaders. n3 still has
nothing committed, and the report says "erasure not complete, waiting for a leader to record it". The documented
limit allows elections and lost requests, but not a committed erasure that stays open. It takes many replacements
while one member is down, which is why the review above didn't meet it at 27. Of ten seeds, none was open after
20,000 ticks with 30 replacements, five were with 40, and nine with 50. Destroying the retired nodes ends it within
150 ticks, so the owner may prefer to widen the limit.

### For the owner to decide
**Should a retirement that was lost leave two of three nodes unable to replace the third?** Here n1 takes one while
it's cut off, n3 commits an erasure without it, and then n2 is lost for good. n1 and n3 are up and can talk, but
they commit nothing more, n1 never applies the erasure, and `retire n2` is refused since "a change may be under
way". Restarting n1 doesn't help, and reviving n2 does. README.md warns of retiring a node while another is down,
but here all three were up when it was asked for.

    elect n1; order 1 5 Ada; settle; isolate n1; at n1 retire n3; elect n3; erase 1; crash n2; crash n3; wait 1;
    revive n3; heal; wait 20000; retire n2; report

### What else was tried, with no fault found
- 150,000 scripts of changes that conflict, on 2 to 5 nodes and up to 3 spares, a fifth of them ending on a slow
  network. Four stalled as in bug 2. In the rest, all members caught up, and the story's changes, completions and
  lost orders agreed with the final log. None panicked or failed the audit.
- 106,000 `stress` runs at other sizes: 0 to 60 steps on 1 to 5 nodes, up to 120 on 21 to 99, and 3,000 on 1 to 4.
- The command line: bad, repeated and extreme options, `--seed` against `set seed`, and a script by link or pipe.
- Details that look like steps, comments or reports, Persian and emoji, the largest customer number, `007` for 7,
  totals past 64 bits, and a lone node that loses power as it's elected.
