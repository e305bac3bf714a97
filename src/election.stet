// When a node stands for election, and whom it votes for. It stands when `should_stand` says so, or
// when a script tells it to.
part of node

// What a node has learned from the echoes of its probes.
type Poll {
  backers: Set<NodeId> = Set(),  // those who have offered it a vote since its wait began
  has_news: Bool = false,        // An echo has come since its last tick.
}

fn Poll.take_news(edit self) -> Bool { replace(edit @has_news, false) }

// Each election raises the term, and that can unseat a leader. So a node whose wait has run out
// gets one try on trust, and then needs a majority's backing. A node that lacks a committed entry
// never gets that, so stragglers and retired nodes can't keep a cluster from working.
fn Node.should_stand(self, was_echoed: Bool) -> Bool {
  if not @timer.has_run_out() { return false }
  if @is_first_try() { return true }

  // It may wait for backers for ever, so it counts them only as it asks or is answered.
  (@should_probe() or was_echoed) and @is_backed_by_majority()
}

// Whether its last entry is from its current term, so that no election since has come to nothing.
fn Node.is_first_try(self) -> Bool { @store.last().term == @store.term }

fn Node.is_backed_by_majority(self) -> Bool {
  voters = @voters()
  is_majority(voters.count(id => id == @id() or @poll.backers.has(id)), voters.size)
}

spec fn Node.has_backing(self) -> Bool {
  2 * @voters().count(id => id == @id() or @poll.backers.has(id)) > @voters().size
}

fn Node.may_stand(self) -> Bool { @standing_of(@id()) is :voter }

// A wait begins when a node hears from a leader, votes or stands. Earlier offers no longer count.
fn Node.restart_wait(edit self) {
  @timer.reset()
  @poll.backers.clear()
}

// A probe has two uses: its echo times a round trip, and may offer a vote. A node that's due to
// stand asks on each tick for a while, in case messages are lost.
fn Node.should_probe(self) -> Bool { @timer.is_measurement_due() or @timer.has_just_run_out() }

fn Node.probes(self) -> List<Message> {
  claim every message in result {
    message.body is :probe(_, last) and last == @store.last() and @standing_of(message.to) is :voter
  }

  if not @should_probe() or not @may_stand() { return [] }
  @other_voters().map(peer => @message_to(peer, :probe(@timer.now, @store.last())))
}

fn Node.note_echo(edit self, peer: NodeId, sent_at: Int, is_backing: Bool) {
  claim every backer in @poll.backers {
    (old @poll).backers.has(backer) or (backer == peer and is_backing)
  }

  @timer.note_round_trip(sent_at)
  @poll.has_news = true
  if is_backing { @poll.backers.add(peer) }
}

// Starts an election, and returns the requests for votes.
pub fn Node.campaign(edit self) -> List<Message> {
  // Only a node that counts itself a voter stands.
  claim if (old self).standing_of(@id()) is not :voter {
    succeeds and result.is_empty() and identical(self, old self)
  }

  // Voters judge its log by its own account, so that has to be true.
  claim if succeeds {
    every message in result {
      message.from == @id()
        and message.term == @store.term
        and message.body == :vote_request(@store.last())
        and @standing_of(message.to) is :voter
    }
  }

  // It starts a new term, with its own vote and no other, and its backing is used up.
  claim if succeeds and (old self).may_stand() { @poll.backers.is_empty() }
  claim if succeeds and (old self).may_stand() {
    @store.term == (old @store).term + 1 and @store.vote == @id()
  }

  claim if succeeds and (old self).may_stand() and @role is :candidate(votes) {
    every voter in votes { voter == @id() }
  }

  claim if succeeds and (old self).may_stand() and @is_leader() {
    every voter in @voters() { voter == @id() }
  }

  if not @may_stand() { return [] }
  @store.save_term(@store.term + 1, @id())
  @role = :candidate(Set())
  @restart_wait()

  // Its own vote is a majority only if it's the only voter.
  prove @voters().count(id => id == @id()) <= 1

  @count_vote(@id())
  @other_voters().map(peer => @message_to(peer, :vote_request(@store.last())))
}

fn Node.count_vote(edit self, voter: NodeId) {
  claim identical(@store.changes, (old @store).changes)
  claim if @is_leader() and not (old self).is_leader() {
    old @role is :candidate(votes)
      and 2 * (old self).voters().count(id => votes.has(id) or id == voter)
        > (old self).voters().size
  }

  voters = @voters()
  if edit @role is :candidate(votes) {
    votes.add(voter)
    if is_majority(voters.count(id => votes.has(id)), voters.size) { @become_leader() }
  }
}

fn Node.grant_vote(edit self, candidate: NodeId, last: Position) -> Bool {
  if not @would_back(last) { return false }
  if @store.vote is some(chosen) and chosen != candidate { return false }
  @store.save_term(@store.term, candidate)
  @restart_wait()
  true
}

// A candidate whose log is behind gets no vote. So a straggler can't lead until it has every
// committed entry, and that includes the erasures.
fn Node.would_back(self, last: Position) -> Bool {
  own = @store.last()
  (last.term, last.number) >= (own.term, own.number)
}

spec fn is_behind(a: Position, b: Position) -> Bool {
  a.term < b.term or (a.term == b.term and a.number < b.number)
}

fn Node.other_voters(self) -> List<NodeId> { @voters().filter(id => id != @id()) }
