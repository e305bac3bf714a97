// A node's disk, which is all that survives a crash. Each call of a method is at most one durable
// write, and fails with a PowerCut if the power goes just before it. Every entry that's written or
// sent is screened here, so the node's rules can't forget to.
part rewrite

import ./completion { Completion }
import ./entries {
  Command, CustomerId, Entry, Position, Totals, are_intact, has_erasure, blanking_keeps_totals,
  cents_in, has_change, is_free_of, is_intact, orders_in, screen,
}
import ./facts { Fact, any_asserts, asserts }
import ./members { Change, NodeId }
import ./power { Power }

// The retailer's books as of one position: every entry so far, but for those that only begin a
// term. So each snapshot's records begin with those of any earlier one, on any node.
pub data Snapshot { last: Position, records: List<Entry> }

// The newest snapshot, and the one before it.
const snapshots_kept = 2

pub type Store {
  pub readonly owner: NodeId,
  pub readonly term: Int = 0,
  pub readonly vote: NodeId? = none,
  pub readonly log: List<Entry> = [],  // the entries after the newest snapshot
  pub readonly snapshots: List<Snapshot> = [],  // oldest first
  pub readonly download: List<Entry> = [],  // the start of a snapshot that a leader is sending
  pub readonly erased: Set<CustomerId> = Set(),  // the erasures that this node has applied
  pub readonly cleared: Set<CustomerId> = Set(),  // those of them whose details are all gone
  pub readonly completed: Set<CustomerId> = Set(),  // those that every member has confirmed
  pub readonly changes: Set<Change> = Set(),  // an index, which saves reading the files for them
  pub readonly retirement_notes: Set<NodeId> = Set(),  // retirement.stet says which it needs
  pub readonly draft: Draft? = none,
  pub readonly power: Power = Power {},
}
  // No file holds the details of a customer who has been cleared.
  claim every customer in @cleared { @erased.has(customer) }
  claim is_free_of(@log, @cleared) and is_free_of(@download, @cleared)
  claim every snapshot in @snapshots { is_free_of(snapshot.records, @cleared) }
  claim if @draft is some(draft) { is_free_of(draft.records, @cleared) }

  // The log's entries are numbered in order, from just after the newest snapshot.
  claim is_numbered_after(@log, base_number(@snapshots))

  // A node starts again from just after its snapshot, so no erasure in that can be left to apply.
  claim @has_applied_all(@records())

  // The index has just the changes in the newest snapshot and the log, so a replaced one is undone.
  claim every change: Change {
    @changes.has(change) == (has_change(@records(), change) or has_change(@log, change))
  }
  claim every method except [write_entry, install_download] { identical(@changes, old @changes) }

  // Only these writes add, drop or move an entry. Any other can at most blank an erased customer.
  claim every method except [write_entry, take_snapshot, install_download] {
    are_intact(old @log, @log, @erased)
  }
  claim every method except [add_to_download, take_snapshot, install_download] {
    are_intact(old @download, @download, @erased)
  }
  claim every method except [take_snapshot, install_download] {
    @snapshots.size == (old @snapshots).size and every at in 0..@snapshots.size {
      @snapshots[at].last == (old @snapshots)[at].last
        and are_intact((old @snapshots)[at].records, @snapshots[at].records, @erased)
    }
  }

  // Nor do snapshots and rewrites change the totals, as of any entry that's still in the log.
  claim every method except [write_entry, install_download] {
    @last().number == (old self).last().number and every number in @base().number..=@last().number {
      @orders_through(number) == (old self).orders_through(number)
        and @cents_through(number) == (old self).cents_through(number)
    }
  }

  // A write that fails changes nothing.
  claim every method {
    if fails { identical(self, old self) }
  }

  // A draft is a faithful copy of the start of its snapshot.
  claim if @draft is some(draft) {
    draft.snapshot < @snapshots.size
      and draft.records.size <= @snapshots[draft.snapshot].records.size
      and are_intact(
        @snapshots[draft.snapshot].records[..draft.records.size],
        draft.records,
        @erased,
      )
  }

  // A draft leaves no quick work to do, until the next erasure.
  claim if @draft is some(draft) {
    draft.erasures <= @erased.size
      and if draft.erasures == @erased.size { @has_only_snapshots_left() }
  }

  // Only a restart or a new snapshot discards a draft, and only the rewrite changes either.
  claim every method except [
    discard_draft,
    take_snapshot,
    install_download,
    continue_rewrite,
    rewrite_snapshot,
  ] {
    identical(@draft, old @draft) and identical(@snapshots, old @snapshots)
  }

  // Nothing is written once the power is out, so no write is hidden from the simulator. A draft is
  // discarded on a restart, and the last two are private parts of other writes.
  claim every method except [set_power, discard_draft, clear_first, rewrite_snapshot] {
    if (old @power).is_out() { identical(self, old self) }
  }

  // Nor is anything counted as a write unless it changes a file.
  claim every method except [set_power] {
    if @power != old @power { not identical(Store { ..self, power: old @power }, old self) }
  }

  // Terms only go up, and a vote stands for the rest of its term.
  claim every method { @term >= old @term }
  claim every method {
    if @term == old @term and old @vote is not none { @vote == old @vote }
  }

  // Nothing else bars a customer.
  claim every method except [apply_erasure] { identical(@erased, old @erased) }

  // Only these writes bring in a new fact, and it's one that they were given.
  claim every method except [apply_erasure, apply_completion, write_entry, add_to_download] {
    every fact: Fact {
      if @asserts(fact) { (old self).asserts(fact) }
    }
  }

  // No note of a retirement is made up or forgotten.
  claim every method except [save_retirement_note] {
    identical(@retirement_notes, old @retirement_notes)
  }

  // Only a Completion makes an erasure complete.
  claim every method except [apply_completion] { identical(@completed, old @completed) }

  // No erasure is forgotten, so a confirmation stays true.
  claim every method { @owner == old @owner }
  claim every method {
    every customer in old @erased { @erased.has(customer) }
  }
  claim every method {
    every customer in old @cleared { @cleared.has(customer) }
  }

  // Once an erasure is applied, its details are only ever where they already were.
  claim every method {
    every entry in @log { not entry.exposes(old @erased) or (old @log).has(entry) }
  }
  claim every method {
    every entry in @download { not entry.exposes(old @erased) or (old @download).has(entry) }
  }
  claim every method {
    every at, record in @drafted() {
      not record.exposes(old @erased) or (old self).drafted().get(at) == record
    }
  }
  claim every method {
    every snapshot in @snapshots {
      is_free_of(snapshot.records, old @erased) or (old @snapshots).has(snapshot)
    }
  }

spec fn base_number(snapshots: [Snapshot]) -> Int { snapshots.last()?.last.number else 0 }

pub spec fn is_numbered_after(log: [Entry], base: Int) -> Bool {
  every at in 0..log.size { log[at].position.number == base + 1 + at }
}

// Whether this command has had its effect, if it's an erasure or a completion.
pub spec fn Store.has_applied(self, command: Command) -> Bool {
  match command {
    :erase(customer) => @erased.has(customer)
    :complete(completion) => @completed.has(completion.customer)
    :order(_, _) | :change(_) | :begin_term => true
  }
}

pub spec fn Store.has_applied_all(self, entries: [Entry]) -> Bool {
  every entry in entries { @has_applied(entry.command) }
}

// This leaves out the older snapshot and the draft, which nothing is ever taken from.
pub spec fn Store.asserts(self, fact: Fact) -> Bool {
  is_recorded = match fact {
    :requested(customer) => @erased.has(customer)
    :cleared(_, _) => false
    :accounted_for(_, customer) => @completed.has(customer)
  }

  is_recorded
    or any_asserts(@log, fact)
    or any_asserts(@download, fact)
    or any_asserts(@records(), fact)
}

spec fn Store.orders_through(self, number: Int) -> Int {
  orders_in(@records()) + orders_in(@log[..number - @base().number])
}

spec fn Store.cents_through(self, number: Int) -> Int {
  cents_in(@records()) + cents_in(@log[..number - @base().number])
}

pub fn Store.new(owner: NodeId) -> Store { Store { owner } }

pub fn Store.set_power(edit self, power: Power) { @power = power }

pub fn Store.save_term(edit self, term: Int, vote: NodeId?) {
  proved require term > @term or (term == @term and (@vote is none or @vote == vote))

  if term == @term and vote == @vote { return }
  @power.spend()
  @term = term
  @vote = vote
}

// Applies a committed erasure. From this write on, the customer's details are never stored or sent.
pub fn Store.apply_erasure(edit self, customer: CustomerId) {
  claim every other: CustomerId {
    @erased.has(other) == ((other == customer and succeeds) or (old @erased).has(other))
  }

  claim @log == old @log and @download == old @download and @snapshots == old @snapshots

  if @erased.has(customer) { return }
  @power.spend()
  @erased.add(customer)
}

// A node's word that it holds none of a customer's details, and never will again. That stays true,
// so a confirmation is good however late it arrives, and whatever its term.
pub type Confirmation { pub readonly node: NodeId, pub readonly customer: CustomerId }

pub spec fn Confirmation.asserts(self, fact: Fact) -> Bool {
  fact is :cleared(member, customer) | :accounted_for(member, customer)
    and member == @node
    and customer == @customer
}

// Returns none until the rewrite has removed all of this customer's details.
pub fn Store.confirm(self, customer: CustomerId) -> Confirmation? {
  claim (result is not none) == @cleared.has(customer)
  claim if result is some(word) { word.node == @owner and word.customer == customer }
  claim if result is not none { not @holds(customer) }

  if @cleared.has(customer) { Confirmation { node: @owner, customer } } else { none }
}

pub fn Store.apply_completion(edit self, completion: Completion) {
  claim every other: CustomerId {
    @completed.has(other)
      == ((other == completion.customer and succeeds) or (old @completed).has(other))
  }

  if @completed.has(completion.customer) { return }
  @power.spend()
  @completed.add(completion.customer)
}

// Saves a note that this node's retirement is committed.
pub fn Store.save_retirement_note(edit self, id: NodeId) {
  claim every other: NodeId {
    @retirement_notes.has(other)
      == ((other == id and succeeds) or (old @retirement_notes).has(other))
  }

  if @retirement_notes.has(id) { return }
  @power.spend()
  @retirement_notes.add(id)
}

// The position just before the log's first entry.
pub fn Store.base(self) -> Position { @snapshots.last()?.last else Position {} }

pub fn Store.last(self) -> Position {
  // The claims about votes compare logs by this, so its term matters as much as its number.
  claim result == @position(@base().number + @log.size)

  @log.last()?.position else @base()
}

pub fn Store.entry(self, number: Int) -> read Entry { @log[number - @base().number - 1] }

pub fn Store.position(self, number: Int) -> Position {
  if number == @base().number { @base() } else { @entry(number).position }
}

// Whether this node has the leader's entry at this position, and so all of those before it. It goes
// by number and term alone, so a blanked entry matches its original.
pub fn Store.has(self, position: Position) -> Bool {
  claim result
    == (position.number <= @base().number or any entry in @log { entry.position == position })

  position.number <= @base().number
    or (position.number <= @last().number and @position(position.number) == position)
}

// Writes an entry at its number, and drops any that were there or after it.
pub fn Store.write_entry(edit self, entry: Entry) {
  require @base().number < entry.position.number <= @last().number + 1
  proved require not @has(entry.position)
  claim every fact: Fact {
    if @asserts(fact) { (old self).asserts(fact) or asserts(entry.command, fact) }
  }

  claim if succeeds {
    @log.last() is some(stored) and is_intact(entry, stored, @erased)
  }

  claim if succeeds {
    @log[..@log.size - 1] == (old @log)[..entry.position.number - @base().number - 1]
  }

  @power.spend()
  is_replacing = entry.position.number <= @last().number
  @log.truncate(entry.position.number - @base().number - 1)
  @log.push(entry.screened(@erased))
  if is_replacing or entry.command is :change(_) { @changes = changes_in(@snapshots, @log) }
}

fn changes_in(snapshots: [Snapshot], log: [Entry]) -> Set<Change> {
  var changes = Set<Change>()
  if snapshots.last() is some(newest) { add_changes(edit changes, newest.records) }
  add_changes(edit changes, log)
  changes
}

fn add_changes(edit changes: Set<Change>, entries: [Entry]) {
  claim every change: Change {
    changes.has(change) == ((old changes).has(change) or has_change(entries, change))
  }

  for entry in entries {
    if entry.command is :change(change) { changes.add(change) }
  }
}

// The number of the entry that makes one of this store's changes.
pub fn Store.number_of(self, change: Change) -> Int {
  entry = @log.last_where(each => each.command == :change(change))
    else @records().last_where(each => each.command == :change(change))
    else panic("a change is in the log or the newest snapshot")
  entry.position.number
}

// Returns up to `limit` entries to send, from the one after `number`.
pub fn Store.entries_after(self, number: Int, limit: Size) -> List<Entry> {
  claim is_free_of(result, @erased)
  claim are_intact(@log[number - @base().number..].first_items(limit), result, @erased)
  claim is_numbered_after(result, number)

  screen(@log[number - @base().number..].first_items(limit), @erased)
}

// The newest snapshot's records.
pub fn Store.records(self) -> [Entry] {
  if @snapshots.last() is some(newest) { newest.records[..] } else { [] }
}

// Returns up to `limit` of the newest snapshot's records to send.
pub fn Store.records_from(self, offset: Size, limit: Size) -> List<Entry> {
  claim is_free_of(result, @erased)
  claim are_intact(@records()[offset..].first_items(limit), result, @erased)

  screen(@records()[offset..].first_items(limit), @erased)
}

// The records of a snapshot through this entry.
pub fn Store.books(self, through: Int) -> List<Entry> {
  claim @records().is_prefix_of(result)
  claim every entry in @log[..through - @base().number] {
    entry.command is :begin_term or result.has(entry)
  }

  // The rest are those entries and no others, each once and in order.
  claim every entry in result[@records().size..] {
    @log.has(entry) and entry.position.number <= through and entry.command is not :begin_term
  }

  claim is_in_order(result[@records().size..])
  claim orders_in(result) == @orders_through(through)
    and cents_in(result) == @cents_through(through)

  @records() + @log[..through - @base().number].filter(entry => entry.command is not :begin_term)
}

// The totals of the orders through this entry.
pub fn Store.totals(self, through: Int) -> Totals {
  claim result.orders == @orders_through(through) and result.cents == @cents_through(through)

  Totals.of(@books(through))
}

// Moves the entries through this one, which must be committed, from the log to a new snapshot.
pub fn Store.take_snapshot(edit self, through: Int) {
  require @base().number < through <= @last().number
  proved require @has_applied_all(@log[..through - @base().number])
  claim if succeeds { are_intact((old self).books(through), @records(), @erased) }
  claim if succeeds { @base() == (old self).position(through) }
  claim every customer: CustomerId {
    if succeeds and has_erasure((old @log)[..through - (old self).base().number], customer) {
      has_erasure(@records(), customer)
    }
  }

  claim if succeeds { @log == (old @log)[through - (old self).base().number..] }
  claim if succeeds { keeps_older(old @snapshots, @snapshots) }

  @power.spend()
  snapshot = Snapshot { last: @position(through), records: screen(@books(through), @erased) }
  proof blanking_keeps_totals(@books(through), snapshot.records, @erased)
  @log.remove_range(0, through - @base().number)
  @download.clear()
  @draft = none
  add_snapshot(edit @snapshots, snapshot)
}

// Adds whatever is new in records that begin at this offset of a snapshot.
pub fn Store.add_to_download(edit self, offset: Size, records: [Entry]) {
  require offset <= @download.size
  claim every fact: Fact {
    if @asserts(fact) { (old self).asserts(fact) or any_asserts(records, fact) }
  }

  claim (old @download).is_prefix_of(@download)
  claim if succeeds {
    @download.size == max((old @download).size, offset + records.size)
  }

  claim every at in (old @download).size..@download.size {
    is_intact(records[at - offset], @download[at], @erased)
  }

  known = @download.size - offset
  if known >= records.size { return }
  @power.spend()
  @download.extend(screen(records[known..], @erased))
}

// Makes a snapshot of the first `size` downloaded records, in place of a log that doesn't reach it.
pub fn Store.install_download(edit self, last: Position, size: Size) {
  require size <= @download.size
  proved require not @has(last)
  proved require @has_applied_all(@download[..size])
  claim if succeeds { are_intact((old @download)[..size], @records(), @erased) }
  claim every customer: CustomerId {
    if succeeds and has_erasure((old @download)[..size], customer) {
      has_erasure(@records(), customer)
    }
  }

  claim if succeeds { @base() == last and @log.is_empty() }
  claim if succeeds { keeps_older(old @snapshots, @snapshots) }

  @power.spend()
  snapshot = Snapshot { last, records: screen(@download[..size], @erased) }
  @log.clear()
  @download.clear()
  @draft = none
  add_snapshot(edit @snapshots, snapshot)
  @changes = changes_in(@snapshots, @log)
}

fn add_snapshot(edit snapshots: List<Snapshot>, take snapshot: Snapshot) {
  if snapshots.size >= snapshots_kept { _ = snapshots.remove(0) }
  snapshots.push(snapshot)
}

// Whether the snapshot that was the newest is still there as it was, just before the new one.
spec fn keeps_older(before: [Snapshot], after: [Snapshot]) -> Bool {
  before.is_empty() or after.get(after.size - 2) == before.last()
}

spec fn is_in_order(entries: [Entry]) -> Bool {
  every at in 1..entries.size {
    entries[at - 1].position.number < entries[at].position.number
  }
}
