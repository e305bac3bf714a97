// Times a node's wait for a leader. What the node does when that runs out is in election.stet.
// Timeouts grow with the round trips that it measures. Silence doesn't make them grow, since that's
// all that a cut gives, and recovery would then be slow.
import random
import ./members { MemberCount }

// The fewest ticks that a node waits to hear from a leader. A leader sends on every tick.
const election_ticks = 15

// The round trip that those ticks allow for. Timeouts grow with each multiple of it.
const usual_round_trip = 8

pub type Timer {
  members: MemberCount,
  jitter: random.Rng,
  pub readonly now: Int = 0,  // ticks since the node started
  timeout: Int = 0,           // as it would be on a quick network
  waited: Int = 0,
  overdue: Int = 0,     // ticks without a leader, from when `waited` first reached `timeout`
  round_trip: Int = 0,  // a moving average
}

pub fn Timer.new(members: MemberCount, seed: u64) -> Timer {
  var timer = Timer { members, jitter: random.new(seed) }
  timer.reset()
  timer
}

// A larger cluster spreads its timeouts wider, or its candidates would keep splitting the vote.
fn Timer.spread(self) -> Int { 5 * @members }

pub fn Timer.set_members(edit self, members: MemberCount) { @members = members }

pub fn Timer.reset(edit self) {
  @timeout = election_ticks + @jitter.below(@spread())
  @waited = 0
}

pub fn Timer.note_leader(edit self) { @overdue = 0 }

pub fn Timer.tick(edit self, is_leading: Bool) {
  @now += 1
  if is_leading {
    @overdue = 0
    return
  }

  @waited += 1
  if @overdue > 0 or @waited >= @timeout { @overdue += 1 }
}

// The wait that's under way follows the round trip too, so it ends soon if the network speeds up.
fn Timer.full_wait(self) -> Int { @timeout * max(1, @round_trip / usual_round_trip) }

pub fn Timer.has_run_out(self) -> Bool { @waited >= @full_wait() }

pub fn Timer.has_just_run_out(self) -> Bool { 0 <= @waited - @full_wait() < election_ticks }

// Round trips are measured once an election has had time to fail, and never less often after that.
pub fn Timer.is_measurement_due(self) -> Bool {
  @overdue > 0 and @overdue % (election_ticks + @spread()) == 0
}

// The clock starts again after a crash, so an old echo can seem to come from the future.
pub fn Timer.note_round_trip(edit self, sent_at: Int) {
  if sent_at <= @now { @round_trip = (@round_trip + @now - sent_at) / 2 }
}
