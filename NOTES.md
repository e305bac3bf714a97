# Notes

## Open questions about the spec
- **May a draft that copied a customer's details before their erasure take its snapshot's place as it is?** The
  ticket on drafts blanks only the records that are copied afterwards. But that would save a snapshot with
  details whose erasure the node has applied, which rule 2 forbids. So the draft keeps them until it's whole, and
  the write that puts it in place blanks them, as it does for a download, even if they're more than a batch.
- **Can a member ignore a committed retirement's node before it's told of the commit?** Not always. If that
  node's log ends in a later term than the member's, the member sees just what it would if the retirement
  were lost, and then it has to vote. So it does, until it's told. The node can't win, but may cause an election.

## Rules that must always hold
1. An erasure is called complete only after everyone who's a member at that place in the log has confirmed
   it, and a member confirms only when none of its files holds that customer's details. No spare, and
   nobody admitted later, ever holds those details.
2. A node that has applied an erasure never stores those details again, and never sends them.
3. Entry numbers, order totals and other customers' records stay exactly the same.
4. Nobody's details are blanked unless their erasure was committed.
5. Through any changes, crashes and cuts, the nodes agree on one log, and a committed entry is never lost.
6. Once all members are up and can talk, and messages stop being lost, every committed erasure completes,
   whatever was interrupted or changed, and whatever retirements were asked for or lost.
7. In the committed log, no order by a customer comes after that customer's erasure, and nobody else's
   order is refused for it.
8. A report shows every file and every message that still holds an erased customer's details. It never
   says just "erasure complete" while any disk holds them, and once it has said that, no disk ever holds
   them again.
9. A later erasure never sends a draft back to its start.

## Other rules
- Heavy loss is a limit. Timeouts grow with delay, and not with loss, which a node can't tell from a cut. So
  five nodes that lose 90% of their messages can leave an erasure open for as long as that goes on.
- A retired node that's left running is a limit. It may cause an election by way of a member that hasn't
  learned of its retirement, and requests can be lost in that. It can't keep an erasure open.
- An erasure goes by customer number. The same person's orders under another number aren't touched.
- A leader refuses an order if it has applied that customer's erasure, or has it in its log, committed or
  not. A refusal writes nothing, uses no entry number and takes no ticks. A lost erasure bars nothing once
  its entry is replaced, and a stale leader that knows nothing of an erasure takes the order, which is lost.
- An erased number is barred for good, so a returning customer needs a new one. A blank order loses the
  number along with the details, but the erasure's own entries keep it, since that's what nodes screen by.
- A member that never returns keeps its erasures incomplete until it's retired.
- Each node goes by the changes in its own snapshot and log, committed or not, for majorities and for whose
  confirmations a completion needs. A replaced change is undone. Reports, `settle` and `destroy` go by
  committed changes.
- A change may be under way while the leader has one uncommitted, or has yet to commit an entry of its own
  term. The leader refuses `retire` and `admit` for the first of these that applies: a change may be under
  way, the node isn't a member (`retire`) or a spare (`admit`), or it's the leader. A refusal changes nothing.
- A spare is sent nothing until the tick that commits its admission, and then everything from the start.
  It's then a member, but counts toward no majority until it's promoted. The leader promotes it once it has
  acknowledged its admission's entry and no change is under way. If several are ready, the lowest number is first.
- A node that knows itself spare or joining never stands, even on `elect`.
- A leader sends no updates to a node whose retirement it has taken. Members that have the retirement ignore
  that node's elections. It never rejoins.
- Those members ignore all else that it sends too, except updates, since it can still be elected if the
  retirement is lost. Once that's committed, a step that looks for the leader passes over it.
- But a member heeds that node's elections and probes if the node's log ends in a later term than its own,
  unless it has been told that the retirement is committed. A restart doesn't make it forget that. If it's
  told before it has an entry from the leader's term, it saves a note, which counts as a write.
- Backups are outside the cluster. A member that was down or cut off returns with the disk that it had.
- Erasing a customer who has never ordered still bars that number. Erasing one twice changes nothing.
- A node keeps its two newest snapshots, and rewrites both.
- A rewrite makes one write each tick. Whether or not there's a draft, it's the first of these that applies:
  record that the node is rid of a customer whose details no file holds, the earliest applied first; blank one
  entry in the log, or else in the download; carry on with the draft, or start one for the oldest snapshot that
  needs it.
- When an erasure is applied, the draft keeps its records, and those copied from then on are blanked for that
  customer too. Only a crash or saving a new snapshot discards a draft.
- A request is never retried. Once a new leader has committed a log without its entry, the step that waits
  for it says that it's lost.
- A step that waits gives up, and says so, after 500 ticks and 20 more for each entry in the longest log.
  That's the same on a slow network, where a script may need `wait`.
- An election timeout is 15 ticks and up to 5 more for each member, times the number of whole 8 ticks in
  the round trip that the node has measured, if that's more than one. A cut doesn't make it grow.
- A node that has timed out and still has no leader measures round trips by probes, which `hold` counts
  like any other message. It forgets the measure when it crashes.
- A node that times out stands at once if its log has an entry from its current term, or that term is 0.
  Otherwise it probes on each tick for 15 ticks, and then now and again. It stands once a majority of its
  voters, counting itself, have answered that its log isn't behind theirs. `elect` doesn't wait for that.
- A step that can't be done, such as crashing a node that's down, says so, and the run goes on.
- `crash n3 at write 2` counts only the writes that change a file, and waits until that write comes or
  the faults end, even across another crash. A request that the leader had no power to write isn't taken.
- A script with a bad line runs no step.
- Only `dump` prints a customer's details from a run, and only those that the node still holds.
- A report counts each copy of a message once, even if its receiver is down or cut off, and only for a
  customer whose erasure is committed.
- A report shows a node that's down as it was when it crashed.
- A node that comes back counts only its snapshot as committed until it hears from a leader. Until then
  its totals in a report are lower, though its log has lost nothing.
- A report says that an erasure waits for each member that isn't rid of the details, or whose confirmation
  the leader lacks. A new leader asks every member again, so it can wait for one that has confirmed before.
