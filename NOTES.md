# Notes

## Rules that must always hold
1. An erasure is called complete only after everyone who's a member at that place in the log has confirmed
   it, and a member confirms only when none of its files holds that customer's details. No spare, and
   nobody admitted later, ever holds those details.
2. A node that has applied an erasure never stores those details again, and never sends them.
3. Entry numbers, order totals and other customers' records stay exactly the same.
4. Nobody's details are blanked unless their erasure was committed.
5. Through any changes, crashes and cuts, the nodes agree on one log, and a committed entry is never lost.
6. Once all members are up and can talk, and messages stop being lost, every committed erasure completes,
   whatever was interrupted or changed, and whatever retirements were asked for or lost.
7. In the committed log, no order by a customer comes after that customer's erasure, and nobody else's
   order is refused for it.
8. A report shows every file and every message that still holds an erased customer's details. It never
   says just "erasure complete" while any disk holds them, and once it has said that, no disk ever holds
   them again.
9. A later erasure never sends a draft back to its start.

## Other rules

### Erasures
- An erasure goes by customer number, so it doesn't touch the same person's orders under another. It bars the
  number for good, even one that has never ordered, so a returning customer needs a new one. A lost erasure bars
  nothing once its entry is replaced. A stale leader that knows nothing of an erasure takes the order, which is lost.
- Erasing a customer again takes an entry, and has no other effect.
- A rewrite covers both of the snapshots that a node keeps. Its write on each tick is the first of these that
  applies: record that the node is rid of a customer whose details no file holds, the earliest applied first;
  blank one entry in the log, or else in the download; carry on with the draft, or start one for the oldest
  snapshot that needs it.
- When an erasure comes during a draft, the records that are copied from then on are blanked for that customer
  too. Details that the draft already has are blanked by the one write that puts it in place, however many they
  are. Only a crash or saving a new snapshot discards a draft.

### Membership
- Each node goes by the changes in its own snapshot and log, committed or not, for majorities and for whose
  confirmations a completion needs. A replaced change is undone. Reports, `settle`, `destroy` and the steps that
  look for the leader go by committed changes.
- A change may be under way while the leader has one uncommitted, or has yet to commit an entry of its own
  term. The leader refuses `retire` and `admit` for the first of these that applies: a change may be under
  way, the node isn't a member (`retire`) or a spare (`admit`), or it's the leader.
- A spare is sent nothing until the tick that commits its admission, and then everything from the start. The
  leader promotes it once it has acknowledged its admission's entry and no change is under way. If several are
  ready, the lowest number is first.
- A retired node never rejoins. A member that has its retirement sends it no updates, and ignores all that it
  sends except updates. But a member that hasn't been told that the retirement is committed heeds the node's
  elections and probes if the node's log ends in a later term than its own. A restart doesn't make it forget
  being told. If it's told before it has an entry from the leader's term, it saves a note, which counts as a write.

### Elections
- A timeout is 15 ticks and up to 5 more for each member, times the number of whole 8 ticks in the node's round
  trip, if that's more than one. A node that has timed out and still has no leader measures the round trip by
  probes, which `hold` counts too, and forgets it in a crash. A cut doesn't make a timeout grow, and nor does
  loss, which a node can't tell from a cut. So five nodes that lose 90% of their messages can leave an erasure
  open for as long as that goes on.
- A node that times out stands at once if its log has an entry from its current term, or that term is 0.
  Otherwise it probes on each tick for 15 ticks, and then now and again. It stands once a majority of its
  voters, counting itself, have answered that its log isn't behind theirs. `elect` has it stand at once. A node
  that knows itself spare or joining never stands, even on `elect`.

### Scripts
- A script with a bad line runs no step. A step that can't be done, such as crashing a node that's down, says so,
  and the run goes on.
- A request is never retried. The step that waits for it says that it's lost, once a new leader has committed a
  log without its entry. A refusal writes nothing, uses no entry number and takes no ticks.
- A step that waits gives up, and says so, after 500 ticks and 20 more for each entry in the longest log. So on a
  slow network a script may need `wait`.
- `crash n3 at write 2` counts only the writes that change a file, and waits until that write comes or
  the faults end, even across another crash. A request that the leader had no power to write isn't taken.

### Reports
- A report says that an erasure waits for each member that isn't rid of the details, or whose confirmation
  the leader lacks. A new leader asks every member again, so it can wait for one that has confirmed before.
- A report shows a node that's down as it was when it crashed. One that comes back counts only its snapshot as
  committed until it hears from a leader. Until then its totals are lower, though its log has lost nothing.
- A report counts each copy of a message once, even if its receiver is down or cut off, and only for a
  customer whose erasure is committed.
