// The rules that each node follows, which are Raft's. A node uses no ports: it's given ticks and
// messages, and returns the messages to send. It has saved what it needs to before it returns them.
// Whatever writes can fail with a PowerCut, and the node must then be started again.
part election, follower, leader, retirement

import ./completion { Completion }
import ./entries {
  Command, CustomerId, Entry, Position, are_intact, has_change, has_erasure, is_free_of, is_intact,
}
import ./facts { Fact, any_asserts, asserts }
import ./members {
  Change, MemberCount, NodeId, SpareCount, Standing, is_majority, reached_by_majority, standing_of,
}
import ./messages { Append, Body, Chunk, Message, Progress, Update }
import ./power { Power }
import ./store { Confirmation, Store, is_numbered_after, keeps_draft }
import ./timer { Timer }

pub type Count = Size where it >= 1

pub data Settings {
  members: MemberCount = 3,  // at the start
  spares: SpareCount = 0,
  batch: Count = 4,            // the most entries in one message, or in one write of a rewrite
  snapshot_every: Count = 10,  // how many committed entries the log holds before a snapshot
}

pub fn Settings.machines(self) -> Size { @members + @spares }

type Role = follower | candidate(votes: Set<NodeId>) | leader(Leadership)

pub type Node {
  pub readonly settings: Settings,
  pub readonly store: Store,
  pub readonly commit: Int,  // The entries through this one are committed, and have been applied.
  role: Role = :follower,
  timer: Timer,
  poll: Poll = Poll {},
}
  // A committed entry is in the log or a snapshot, and has been applied. It stays committed.
  claim @store.base().number <= @commit <= @store.last().number
  claim @store.has_applied_all(@store.log[..@commit - @store.base().number])
  claim every method { @commit >= old @commit }
  claim every method { @store.base().number >= (old @store).base().number }
  claim every method {
    every number in @store.base().number + 1..=old @commit {
      is_intact((old @store).entry(number), @store.entry(number), @store.erased)
    }
  }

  // A leader may have counted on any entry, so only a leader's update can drop one (see `receive`).
  claim every method except [receive, follow, accept_entries, accept_chunk] {
    every entry in (old @store).log { @store.has(entry.position) }
  }

  // A leader keeps track of every other machine.
  claim @store.owner < @settings.machines()
  claim if @role is :leader(leadership) { leadership.followers.size == @settings.machines() - 1 }
  claim every method { @settings == old @settings }

  // Only a leader's tick or a leader's update commits anything. Their claims say when.
  claim every method except [
    tick,
    lead,
    receive,
    follow,
    accept_entries,
    accept_chunk,
    commit_through,
  ] { @commit == old @commit }

  // A leader counts no acknowledgement but those that it has received in its own term.
  claim every method except [receive, note_progress] {
    every peer: NodeId { @acknowledged_by(peer) == 0 or @still_counts(old self, peer) }
  }

  // Nor does a node count any backer but those that it has heard from.
  claim every method except [receive, note_echo] {
    every backer in @poll.backers { (old @poll).backers.has(backer) }
  }

  // A leader or a candidate is always one of its own voters.
  claim @role is :follower or standing_of(@store.owner, @settings.members, @store.changes) is :voter

  // It applies an erasure only if it has committed it, or on a leader's word (see `receive`).
  claim every method except [receive, follow, apply] {
    every customer in @store.erased {
      (old @store).erased.has(customer) or @has_committed(customer)
    }
  }

  // It makes up no fact. The methods that are left out each claim to add only what they're given.
  claim every method except [
    receive,
    submit,
    append,
    apply,
    follow,
    accept_entries,
    accept_chunk,
    note_progress,
  ] {
    every fact: Fact {
      if @asserts(fact) { (old self).asserts(fact) or @knows(fact) }
    }
  }

  // Short of a new snapshot, nothing that a node does or is sent sets its draft back (see `tick`).
  claim every method except [tick] {
    @store.base().number > (old @store).base().number
      or (identical(@store.draft, (old @store).draft)
        and identical(@store.snapshots, (old @store).snapshots))
  }

  // A node never swaps its disk for one that has forgotten an erasure, a term or a vote.
  claim every method { remembers(old @store, @store) }

pub spec fn remembers(before: Store, after: Store) -> Bool {
  after.owner == before.owner
    and (every customer in before.erased { after.erased.has(customer) })
    and (every customer in before.cleared { after.cleared.has(customer) })
    and after.term >= before.term
    and (after.term > before.term or before.vote is none or after.vote == before.vote)
}

// Whether this customer's erasure is among the committed entries, or in a snapshot from a leader.
spec fn Node.has_committed(self, customer: CustomerId) -> Bool {
  has_erasure(@store.log[..@commit - @store.base().number], customer)
    or has_erasure(@store.records(), customer)
    or has_erasure(@store.download, customer)
}

pub spec fn Node.asserts(self, fact: Fact) -> Bool {
  @store.asserts(fact) or (@role is :leader(leadership) and leadership.asserts(fact))
}

// What a node knows at first hand: what it's rid of, and which nodes weren't members at first.
pub spec fn Node.knows(self, fact: Fact) -> Bool {
  match fact {
    :requested(_) => false
    :cleared(node, customer) => node == @id() and @store.cleared.has(customer)
    :accounted_for(node, customer) =>
      node >= @settings.members or (node == @id() and @store.cleared.has(customer))
  }
}

// Starts a node from its disk alone, as after a crash.
pub fn Node.start(take store: Store, settings: Settings, seed: u64) -> Node {
  require store.owner < settings.machines()
  claim remembers(old store, result.store)
  claim identical(result.store, (old store).without_draft())
  claim result.settings == settings and result.commit == result.store.base().number
  claim result.role is :follower and result.poll.backers.is_empty()
  claim every fact: Fact { result.asserts(fact) == (old store).asserts(fact) }

  store.discard_draft()
  Node { settings, commit: store.base().number, store, timer: Timer.new(settings.members, seed) }
}

pub fn Node.set_power(edit self, power: Power) { @store.set_power(power) }

pub fn Node.id(self) -> NodeId { @store.owner }

pub fn Node.is_leader(self) -> Bool { @role is :leader(_) }

// A node goes by the changes in its own snapshot and log, committed or not.
pub fn Node.standing_of(self, id: NodeId) -> Standing {
  claim (result is :retired) == @has(:retire(id))
  claim (result is :voter)
    == (not @has(:retire(id)) and (id < @settings.members or @has(:promote(id))))
  claim (result is :spare)
    == (id >= @settings.members
      and not @has(:admit(id))
      and not @has(:promote(id))
      and not @has(:retire(id)))

  standing_of(id, @settings.members, @store.changes)
}

spec fn Node.has(self, change: Change) -> Bool {
  has_change(@store.records(), change) or has_change(@store.log, change)
}

// The nodes that count toward a majority, each once.
fn Node.voters(self) -> List<NodeId> {
  claim every id: NodeId {
    result.has(id) == (id < @settings.machines() and @standing_of(id) is :voter)
  }

  claim every id: NodeId { result.count(each => each == id) <= 1 }

  @nodes_where(standing => standing is :voter)
}

// The nodes that have to confirm an erasure.
fn Node.members(self) -> List<NodeId> {
  claim every id: NodeId {
    result.has(id) == (id < @settings.machines() and @standing_of(id) is :joining | :voter)
  }

  @nodes_where(standing => standing.is_member())
}

// This is asked on every tick, so it doesn't list them.
fn Node.member_count(self) -> MemberCount {
  admitted = @store.changes.count(change => change is :admit(_))
  @settings.members + admitted - @store.changes.count(change => change is :retire(_))
}

fn Node.nodes_where(self, is_wanted: fn(Standing) -> Bool) -> List<NodeId> {
  var nodes = List<NodeId>()
  for id in 0..@settings.machines() {
    if is_wanted(@standing_of(id)) { nodes.push(id) }
  }

  nodes
}

pub fn Node.tick(edit self) -> List<Message> {
  claim if @commit > old @commit { (old self).may_commit(@commit) }
  claim @store.base().number > (old @store).base().number or keeps_draft(old @store, @store)

  // It raises the term only once after a leader's entry, unless a majority would vote for it.
  claim if @store.term > (old @store).term {
    (old @store).last().term == (old @store).term or (old self).has_backing()
  }

  claim if succeeds {
    every message in result { @may_send_to(message.to) }
  }

  claim if succeeds {
    every message in result { is_free_of(message.entries(), @store.erased) }
  }

  claim if succeeds {
    every message in result { @is_truthful(message) }
  }

  claim every fact: Fact {
    if succeeds and any message in result { message.asserts(fact) } { @asserts(fact) }
  }

  @store.continue_rewrite(@settings.batch)
  @timer.set_members(@member_count())
  @timer.tick(@is_leader())
  was_echoed = @poll.take_news()
  if @is_leader() { return @lead() }
  if @should_stand(was_echoed) { @campaign() + @probes() } else { @probes() }
}

// Returns the reply, if there is one.
pub fn Node.receive(edit self, message: Message) -> Message? {
  // A message from an earlier term changes nothing, except that an echo is still noted.
  claim if message.term < (old @store).term {
    identical(
      self,
      if message.body is :echo(_, _) {
        Node { ..old self, timer: @timer, poll: @poll }
      } else {
        old self
      },
    )
  }

  // A retired node's elections change nothing, and nor do the terms that they take it to, unless
  // its log shows that the retirement may have been lost.
  claim if (old self).has(:retire(message.from))
      and message.body is not :update(_, _)
      and ((old self).knows_retired(message.from) or not message.outlasts((old @store).last())) {
    succeeds and result is none and identical(self, old self)
  }

  // An erasure that's announced takes effect before anything in that same message is stored.
  claim every customer: CustomerId {
    if succeeds and message.announces(customer) and message.term == @store.term {
      @store.erased.has(customer)
    }
  }

  claim before Node.accept_entries(follower, _) { follower.has_applied_announced(message) }
  claim before Node.accept_chunk(follower, _) { follower.has_applied_announced(message) }

  // A follower commits only what the leader of its term says is committed, and has sent to it.
  claim if @commit > old @commit { message.term == @store.term and @commit <= message.commits() }

  claim every customer in @store.erased {
    (old @store).erased.has(customer)
      or @has_committed(customer)
      or (message.announces(customer) and message.term == @store.term)
  }

  claim every fact: Fact {
    if @asserts(fact) {
      (old self).asserts(fact) or @knows(fact) or message.asserts(fact)
    }
  }

  claim every fact: Fact {
    if succeeds and result is some(reply) and reply.asserts(fact) { @knows(fact) }
  }

  // A vote or an acknowledgement counts only for the member that sent it.
  claim before Node.count_vote(_, voter) { message.body is :vote and voter == message.from }
  claim every peer: NodeId {
    @acknowledged_by(peer) == 0
      or @still_counts(old self, peer)
      or (peer == message.from
        and message.body is :progress(:matched(number), _)
        and number == @acknowledged_by(peer))
  }

  // It acknowledges only what it has saved, and keeps that until a leader has something else there.
  claim if succeeds and result is some(reply) and reply.body is :progress(:matched(number), _) {
    reply.from == @id()
      and reply.term == message.term
      and message.body is :update(update, _)
      and has_saved(@store, update, number)
  }

  claim every entry in (old @store).log {
    @store.has(entry.position)
      or (message.body is :update(update, _) and overrules(update, old @store, entry))
  }

  // A vote is saved before it's sent, and never goes to a candidate whose log is behind.
  claim if succeeds and result is some(reply) and reply.body is :vote {
    reply.to == message.from
      and reply.term == @store.term
      and @store.vote == reply.to
      and message.term == @store.term
      and message.body is :vote_request(last)
      and not is_behind(last, @store.last())
  }

  // The node with the latest log may be the only one that can lead. So in a new term it gets this
  // node's vote, unless its retirement is known to be committed.
  claim if succeeds
      and message.body is :vote_request(last)
      and message.term > (old @store).term
      and last.term > (old @store).last().term
      and not (old self).knows_retired(message.from) {
    result is some(reply) and reply.body is :vote
  }

  // It backs just those whose logs aren't behind, and takes only an echo's sender for a backer.
  claim if succeeds and result is some(reply) and reply.body is :echo(_, is_backing) {
    message.body is :probe(_, last) and is_backing == not is_behind(last, @store.last())
  }

  claim every backer in @poll.backers {
    (old @poll).backers.has(backer) or (backer == message.from and message.body is :echo(_, true))
  }

  claim if succeeds and result is some(reply) { reply.entries().is_empty() }

  if @ignores(message) { return none }
  if message.term > @store.term {
    @store.save_term(message.term, none)
    @role = :follower
  }

  // On a slow network, terms may move on faster than any probe or echo can arrive.
  if message.term < @store.term and message.body is not :probe(_, _) | :echo(_, _) {
    return if message.body is :update(_, _) { @message_to(message.from, :newer_term) } else { none }
  }

  match message.body {
    :vote_request(last) => if @grant_vote(message.from, last) {
      return @message_to(message.from, :vote)
    }
    :vote => @count_vote(message.from)
    :update(update, erasures) => return @message_to(message.from, @follow(update, erasures))
    :progress(progress, confirmations) => @note_progress(message.from, progress, confirmations)
    :newer_term => {}
    :probe(sent_at, last) => return @message_to(message.from, :echo(sent_at, @would_back(last)))
    :echo(sent_at, is_backing) => @note_echo(message.from, sent_at, is_backing)
  }

  none
}

// Applies the entries through this number, which are now known to be committed.
fn Node.commit_through(edit self, number: Int) {
  claim @commit <= max(old @commit, number)
  claim if succeeds { @commit >= number }

  while @commit < number {
    invariant every customer in @store.erased {
      (old @store).erased.has(customer)
        or has_erasure(@store.log[..@commit - @store.base().number], customer)
    }

    @apply(@store.entry(@commit + 1).command, :log)
    @commit += 1
  }

  if @commit - @store.base().number >= @settings.snapshot_every { @take_snapshot() }
}

// Where a committed command is kept.
type Source = log | snapshot

// An order needs no applying, since the committed entries are the books. A change counts from when
// it's written, but a retirement's commit has to be remembered too, which a snapshot does by
// itself. After a crash, a command may be applied again.
fn Node.apply(edit self, command: Command, source: Source) {
  claim if succeeds { @store.has_applied(command) }
  claim every fact: Fact {
    if @asserts(fact) { (old self).asserts(fact) or asserts(command, fact) }
  }

  match command {
    :erase(customer) => @store.apply_erasure(customer)
    :complete(completion) => @store.apply_completion(completion)
    :change(:retire(id)) => if source is :log { @apply_retirement(id) }
    :order(_, _) | :change(:admit(_) | :promote(_)) | :begin_term => {}
  }
}

pub fn Node.can_take_snapshot(self) -> Bool { @commit > @store.base().number }

// Moves the log's committed entries, if it has any, to a new snapshot.
pub fn Node.take_snapshot(edit self) {
  if @can_take_snapshot() { @store.take_snapshot(@commit) }
}

// Every other machine, whether or not it's a member.
fn Node.peers(self) -> List<NodeId> {
  claim result.size == @settings.machines() - 1
  claim every at, peer in result {
    peer == if at < @id() { at } else { at + 1 }
  }

  var peers = List<NodeId>()
  for member in 0..@settings.machines() {
    invariant peers.size == member - (if @id() < member { 1 } else { 0 })

    if member != @id() { peers.push(member) }
  }

  peers
}

fn Node.message_to(self, to: NodeId, take body: Body) -> Message {
  Message { from: @id(), to, term: @store.term, body }
}
