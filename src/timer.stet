// Decides when a node that hears from no leader stands for election. Its timeouts grow with the
// round trips that it measures. Silence doesn't make them grow, since that's all that a cut gives,
// and recovery would then be slow.
import random
import ./members { MemberCount, NodeId }

// The fewest ticks that a node waits to hear from a leader. A leader sends on every tick.
const election_ticks = 15

// The round trip that those ticks allow for. Timeouts grow with each multiple of it.
const usual_round_trip = 8

pub type Timer {
  members: MemberCount,
  jitter: random.Rng,
  pub readonly now: Int = 0,  // ticks since the node started
  timeout: Int = 0,           // as it would be on a quick network
  waited: Int = 0,
  overdue: Int = 0,  // ticks without a leader, from when `waited` first reached `timeout`
  round_trip: Int = 0,  // a moving average
  echoed_at: Int = 0,  // when the latest echo came
  pub readonly backers: Set<NodeId> = Set(),  // whose echoes in this wait offered a vote
}

pub fn Timer.new(members: MemberCount, seed: u64) -> Timer {
  var timer = Timer { members, jitter: random.new(seed) }
  timer.reset()
  timer
}

// A larger cluster spreads its timeouts wider, or its candidates would keep splitting the vote.
fn Timer.spread(self) -> Int { 5 * @members }

pub fn Timer.set_members(edit self, members: MemberCount) { @members = members }

pub fn Timer.reset(edit self) {
  @timeout = election_ticks + @jitter.below(@spread())
  @waited = 0
  @backers.clear()
}

pub fn Timer.note_leader(edit self) {
  @overdue = 0
  @reset()
}

pub fn Timer.tick(edit self, is_leading: Bool) {
  @now += 1
  if is_leading {
    @overdue = 0
    return
  }

  @waited += 1
  if @overdue > 0 or @waited >= @timeout { @overdue += 1 }
}

// The wait that's under way follows the round trip too, so it ends soon if the network speeds up.
fn Timer.full_wait(self) -> Int { @timeout * max(1, @round_trip / usual_round_trip) }

pub fn Timer.is_election_due(self) -> Bool { @waited >= @full_wait() }

// Probes begin once an election has had time to fail, and never come less often. A node that's due
// to stand, but lacks the backing, also asks on each tick for a while, in case messages are lost.
pub fn Timer.is_probe_due(self) -> Bool {
  (@overdue > 0 and @overdue % (election_ticks + @spread()) == 0)
    or 0 <= @waited - @full_wait() < election_ticks
}

// A node may wait for backers for ever, so it only counts them as it asks or is answered.
pub fn Timer.is_count_due(self) -> Bool { @is_probe_due() or @echoed_at == @now - 1 }

pub fn Timer.note_backer(edit self, backer: NodeId) { @backers.add(backer) }

// The clock starts again after a crash, so an old echo can seem to come from the future.
pub fn Timer.note_echo(edit self, sent_at: Int) {
  @echoed_at = @now
  if sent_at <= @now { @round_trip = (@round_trip + @now - sent_at) / 2 }
}
