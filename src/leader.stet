// What a node does while it leads.
part of node

// What the leader knows of one machine.
type Follower {
  next: Int,             // the next entry to send
  matched: Int = 0,      // the last entry that it's known to have
  downloaded: Size = 0,  // how many of a snapshot's records it last said that it has
  confirmations: Map<CustomerId, Confirmation> = Map(),
}

// None of this is saved. A new leader asks every member to confirm again.
type Leadership { followers: Map<NodeId, Follower> }

spec fn Leadership.asserts(self, fact: Fact) -> Bool {
  any _, follower in @followers {
    any _, word in follower.confirmations { word.asserts(fact) }
  }
}

fn Node.become_leader(edit self) {
  proved require @role is :candidate(votes)
    and 2 * @voters().count(id => votes.has(id)) > @voters().size

  // A newcomer is sent everything from the start.
  followers = Map.of(@peers(), peer => {
    (peer, Follower { next: if @sends_to(peer) { @store.last().number + 1 } else { 1 } })
  })

  @role = :leader(Leadership { followers })
  _ = @append(:begin_term)
}

// What a node says to a client's request.
pub type Answer = taken(Position) | barred | refused(Refusal) | not_leading

// Why a leader refuses a change.
pub table Refusal | reason: Str {
  under_way       | "a change may be under way"
  not_member      | "it isn't a member"
  not_spare       | "it isn't a spare"
  is_leader       | "it's the leader"
}

// Adds a client's command to the log. A request that's refused changes nothing.
pub fn Node.submit(edit self, take command: Command) -> Answer {
  proved require command.is_request()
  claim if succeeds { (result is :not_leading) == not (old self).is_leader() }
  claim (succeeds and result is :barred)
    == ((old self).is_leader() and would_follow_erasure(old command, old @store))
  claim (succeeds and result is :refused(_))
    == ((old self).is_leader() and old command is :change(change) and not (old self).allows(change))
  claim if succeeds and result is not :taken(_) { identical(self, old self) }
  claim if succeeds and result is :taken(position) {
    position == Position { number: (old @store).last().number + 1, term: @store.term }
      and @store.log.last() is some(stored)
      and is_intact(Entry { position, command: old command }, stored, @store.erased)
      and @store.log[..@store.log.size - 1] == (old @store).log
  }

  claim every fact: Fact {
    if @asserts(fact) {
      (old self).asserts(fact) or @knows(fact) or asserts(command, fact)
    }
  }

  if not @is_leader() { return :not_leading }
  if command is :order(_, some(buyer)) and @bars(buyer.customer) { return :barred }
  if command is :change(change) and @refusal_of(change) is some(why) { return :refused(why) }
  :taken(@append(command))
}

// Whether a leader may make this change now.
spec fn Node.allows(self, change: Change) -> Bool {
  is_next_step = match change {
    :retire(id) => id != @id() and @standing_of(id) is :joining | :voter
    :admit(id) => @standing_of(id) is :spare
    :promote(id) => @standing_of(id) is :joining and @has_through(:admit(id), @acknowledged_by(id))
  }

  is_next_step and @store.position(@commit).term == @store.term and every entry in @store.log {
    entry.position.number <= @commit or entry.command is not :change(_)
  }
}

// Whether the node has this change, in an entry with this number or a lower one.
spec fn Node.has_through(self, change: Change, number: Int) -> Bool {
  any entry in @store.records() + @store.log {
    entry.command == :change(change) and entry.position.number <= number
  }
}

// Whether this node takes that one for a member, whose admission is committed if it's still
// joining.
spec fn Node.may_send_to(self, id: NodeId) -> Bool {
  @standing_of(id) is :voter or (@standing_of(id) is :joining and @has_through(:admit(id), @commit))
}

fn Node.refusal_of(self, change: Change) -> Refusal? {
  claim (result is none) == @allows(change)

  if @may_be_changing() { return :under_way }
  match change {
    :retire(id) if not @standing_of(id).is_member() => :not_member
    :retire(id) => if id == @id() { :is_leader } else { none }
    :admit(id) => if @standing_of(id) is :spare { none } else { :not_spare }
    :promote(_) => panic("no client asks for a promotion")
  }
}

// Majorities overlap only if they're at most one change apart. Until a leader has committed an
// entry of its own term, an earlier leader's change that it has never seen could still be
// committed.
pub fn Node.may_be_changing(self) -> Bool {
  @store.position(@commit).term != @store.term
    or @store.log[@commit - @store.base().number..].any(entry => entry.command is :change(_))
}

// An erasure in the log counts before it's committed, since it would be committed with the order.
fn Node.bars(self, customer: CustomerId) -> Bool {
  @store.erased.has(customer) or @store.log.any(entry => entry.command == :erase(customer))
}

// Whether this is an order by a customer whose erasure the store has, in any form.
spec fn would_follow_erasure(command: Command, store: Store) -> Bool {
  :order(_, some(buyer)) = command else return false
  store.erased.has(buyer.customer)
    or has_erasure(store.records(), buyer.customer)
    or has_erasure(store.log, buyer.customer)
}

fn Node.append(edit self, take command: Command) -> Position {
  proved require not would_follow_erasure(command, @store)
  proved require if command is :change(change) { @allows(change) }
  proved require if command is :complete(completion) { completion.members == @members() }
  claim every fact: Fact {
    if @asserts(fact) {
      (old self).asserts(fact) or @knows(fact) or asserts(command, fact)
    }
  }

  position = Position { number: @store.last().number + 1, term: @store.term }
  @store.write_entry(Entry { position, command })
  position
}

// A leader's work for one tick. It sends each member whatever that member hasn't acknowledged.
fn Node.lead(edit self) -> List<Message> {
  proved require @is_leader()
  claim if @commit > old @commit { (old self).may_commit(@commit) }
  claim if succeeds {
    every message in result { @may_send_to(message.to) }
  }

  claim every fact: Fact {
    if succeeds and any message in result { message.asserts(fact) } { @asserts(fact) }
  }

  claim if succeeds {
    every message in result { @is_truthful(message) }
  }

  claim if succeeds {
    every message in result { is_free_of(message.entries(), @store.erased) }
  }

  @commit_through(@majority_number())
  for customer in @open_erasures() {
    if @completion_of(customer) is some(completion) { _ = @append(:complete(completion)) }
  }

  if @ready_newcomer() is some(newcomer) { _ = @append(:change(:promote(newcomer))) }

  open = @open_erasures()
  @peers().filter(peer => @sends_to(peer)).map(peer => {
    follower = @followers()[peer]
    unconfirmed = open.filter(customer => not follower.confirmations.has(customer))
    @message_to(peer, :update(@update_for(follower), unconfirmed))
  })
}

// A node that's joining, and can be promoted now.
fn Node.ready_newcomer(self) -> NodeId? {
  claim if result is some(newcomer) { @allows(:promote(newcomer)) }

  for peer, follower in @followers() {
    if @standing_of(peer) is :joining
        and follower.matched >= @store.number_of(:admit(peer))
        and not @may_be_changing() {
      return peer
    }
  }

  none
}

// An admission that isn't committed could be lost, and no erasure would then reach what had been
// sent. A promotion shows that it's committed, even to a leader that has just started again.
fn Node.sends_to(self, peer: NodeId) -> Bool {
  claim if result { @may_send_to(peer) }

  match @standing_of(peer) {
    :voter => true
    :joining => @store.number_of(:admit(peer)) <= @commit
    :spare | :retired => false
  }
}

// Whether an update has this node's own entries, and calls committed only what this node does.
spec fn Node.is_truthful(self, message: Message) -> Bool {
  :update(update, erasures) = message.body else return true
  @is_leader()
    and message.term == @store.term
    and (every customer in erasures { @store.erased.has(customer) })
    and @is_own(update)
}

spec fn Node.is_own(self, update: Update) -> Bool {
  match update {
    :append(append) => append.commit == @commit
      and append.previous == @store.position(append.previous.number)
      and is_copied_from(
        @store.log,
        append.previous.number - @store.base().number,
        append.entries,
        @store.erased,
      )
    :chunk(chunk) => chunk.last == @store.base()
      and chunk.is_final == (chunk.offset + chunk.records.size == @store.records().size)
      and is_copied_from(@store.records(), chunk.offset, chunk.records, @store.erased)
  }
}

spec fn is_copied_from(file: [Entry], offset: Int, part: [Entry], erased: Set<CustomerId>) -> Bool {
  0 <= offset <= file.size - part.size
    and are_intact(file[offset..offset + part.size], part, erased)
}

fn Node.followers(self) -> read Map<NodeId, Follower> {
  :leader(leadership) = @role else panic("only a leader has followers")
  leadership.followers
}

// The committed erasures whose completions aren't in the log yet.
fn Node.open_erasures(self) -> List<CustomerId> {
  claim every customer in result { @store.erased.has(customer) }

  var proposed = Set<CustomerId>()
  for entry in @store.log {
    if entry.command is :complete(done) { proposed.add(done.customer) }
  }

  @store.erased.difference(@store.completed).into_list().filter(each => not proposed.has(each))
}

// For each erasure that this leader has yet to propose complete, the members that it has no
// confirmation from.
pub fn Node.awaited(self) -> Map<CustomerId, List<NodeId>> {
  others = @members().filter(id => id != @id())
  Map.of(@open_erasures(), customer => {
    var members = others.filter(peer => not @followers()[peer].confirmations.has(customer))
    if not @store.cleared.has(customer) { members.push(@id()) }
    (customer, members)
  })
}

// Returns none until every member, including this one, has confirmed the erasure.
fn Node.completion_of(self, customer: CustomerId) -> Completion? {
  claim if result is some(made) { made.customer == customer and made.members == @members() }

  claim every fact: Fact {
    if result is some(made) and asserts(:complete(made), fact) { @asserts(fact) or @knows(fact) }
  }

  var confirmations = @followers().filter_map((_, each) => each.confirmations.get(customer))
  confirmations.push(try @store.confirm(customer))
  Completion.of(customer, @members(), confirmations)
}

fn Node.update_for(self, follower: Follower) -> Update {
  claim @is_own(result)
  claim is_free_of(result.entries(), @store.erased)

  if follower.next <= @store.base().number { return :chunk(@chunk_after(follower.downloaded)) }
  previous = @store.position(follower.next - 1)
  entries = @store.entries_after(previous.number, @settings.batch)
  :append(Append { previous, entries, commit: @commit })
}

fn Node.chunk_after(self, downloaded: Size) -> Chunk {
  size = @store.records().size
  offset = min(downloaded, size)  // An earlier leader may have sent part of a longer snapshot.
  records = @store.records_from(offset, @settings.batch)
  Chunk { last: @store.base(), offset, records, is_final: offset + records.size == size }
}

// The last entry that can be committed. One from an earlier term could still be overwritten even
// though a majority has it, so it's only committed along with one from this term.
fn Node.majority_number(self) -> Int {
  proved require @is_leader()
  claim result == @commit or @may_commit(result)

  matched = @voters().map(id => {
    if id == @id() { @store.last().number } else { @followers()[id].matched }
  })

  number = reached_by_majority(matched)
  if number > @commit and @store.position(number).term == @store.term { number } else { @commit }
}

// Whether this node leads, and a majority has told it that they have an entry from its own term, at
// this number or after it.
spec fn Node.may_commit(self, number: Int) -> Bool {
  @is_leader() and any entry in @store.log {
    entry.position.number >= number
      and entry.position.term == @store.term
      and 2 * @holders_of(entry.position.number) > @voters().size
  }
}

spec fn Node.acknowledged_by(self, peer: NodeId) -> Int {
  :leader(leadership) = @role else return 0
  leadership.followers.get(peer)?.matched else 0
}

spec fn Node.still_counts(self, before: Node, peer: NodeId) -> Bool {
  @store.term == before.store.term and @acknowledged_by(peer) == before.acknowledged_by(peer)
}

// This counts the leader too.
spec fn Node.holders_of(self, number: Int) -> Int {
  @voters().count(id => id == @id() or @acknowledged_by(id) >= number)
}

fn Node.note_progress(edit self, peer: NodeId, progress: Progress, confirmed: [Confirmation]) {
  claim every fact: Fact {
    if @asserts(fact) {
      (old self).asserts(fact) or @knows(fact) or any word in confirmed { word.asserts(fact) }
    }
  }

  if edit @role is :leader(leadership) {
    edit follower = leadership.followers.get(peer) else panic("it tracks every machine")
    follower.note(progress)
    for confirmation in confirmed { follower.confirmations[confirmation.customer] = confirmation }
  }
}

// Answers can arrive in any order, so an old one never takes back what has matched.
fn Follower.note(edit self, progress: Progress) {
  claim @matched
    == if progress is :matched(number) { max(old @matched, number) } else { old @matched }

  match progress {
    :matched(number) => {
      @matched = max(@matched, number)
      @next = max(@next, number + 1)
      @downloaded = 0
    }
    :downloaded(size) => @downloaded = size
    :resend_from(number) => @next = max(@matched + 1, min(@next, number))
  }
}
