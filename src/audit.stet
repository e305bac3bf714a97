// Checks the rules in NOTES.md from outside, each time that a node has acted. It compares the node
// with the run's History, and with how the node was before. It mustn't share the nodes' code for
// screening or for membership.
import ./entries { Command, CustomerId, Entry, Position }
import ./history { History, make_change }
import ./inventory { File, FileName, Inventory }
import ./members { Change, NodeId, Standing, name_of }
import ./messages { Message }

pub table Rule     | wording: Str {
  confirmed_by_all | "an erasure is complete only when every member is rid of the details"
  never_again      | "a node that has applied an erasure never stores or sends those details again"
  records_intact   | "entry numbers, totals and other customers' records stay the same"
  erasure_agreed   | "nobody's details are blanked unless their erasure was committed"
  one_log          | "the nodes agree on one log"
  finishes         | "every committed erasure completes once the faults end"
  number_barred    | "no order is committed after its customer's erasure"
  members_only     | "a spare is sent nothing, and a retired node no updates"
  joins_clean      | "nobody who's admitted after an erasure is complete ever holds those details"
  voters_stand     | "a node that knows itself spare or joining never stands"
  one_change       | "membership changes one step at a time"
}

pub data Violation { rule: Rule, node: NodeId, what: Text }

pub fn Violation.describe(self) -> Text { "{name_of(@node)} {@what}, but {@rule.wording}" }

// What a node held when it was last inspected.
type Seen {
  standings: List<Standing>,     // by its own snapshot and log
  last: Position = Position {},  // the end of its log
  files: Map<FileName, List<Entry>> = Map(),
  erased: Set<CustomerId> = Set(),
  cleared: Set<CustomerId> = Set(),
  predates: Set<CustomerId> = Set(),  // the erasures that were complete before its admission
}

pub type Audit {
  seen: List<Seen>,
  first_standings: List<Standing>,
  leaders: Map<Int, NodeId> = Map(),    // by term
  books: List<Position> = [],           // the committed entries that belong in a snapshot
  to_apply: List<(Int, Command)> = [],  // the committed erasures and completions, by number
}

pub fn Audit.new(take first_standings: List<Standing>) -> Audit {
  seen = List.filled(first_standings.size, Seen { standings: first_standings })
  Audit { seen, first_standings }
}

// Fails with a Violation if the node's last action broke a rule. Otherwise it adds to the history
// each entry that the node has just written of its own accord, or is the first to commit.
pub fn Audit.inspect(edit self, edit history: History, now: Inventory) {
  @check_leader(now)
  @accept_commits(edit history, now)
  @check_erasures(history, now)
  @check_applied(now)

  was = @seen[now.node]
  changed = now.files.filter(file => was.files.get(file.name) != file.entries)
  for file in now.files {
    if file.name is :log { check_log(history, now, file.entries) }
  }

  // This comes first, since a leader can confirm an erasure and propose its completion in one tick.
  has_new_cleared = now.cleared.size > @seen[now.node].cleared.size
  for file in if has_new_cleared { now.files[..] } else { changed[..] } { check_cleared(now, file) }
  if has_new_cleared { @seen[now.node].cleared = now.cleared }

  for file in changed {
    @check_records(now.node, file)
    for entry in file.entries { @check_entry(edit history, now, entry) }
    @check_nothing_restored(now.node, file)
  }

  @seen[now.node].update(now, changed)
  if not changed.is_empty() {
    @seen[now.node].standings = @standings_through(history, now, now.last.number)
  }
}

// Who is what as of this entry of a node's log.
fn Audit.standings_through(self, history: History, now: Inventory, last: Int) -> List<Standing> {
  var standings = copy @first_standings
  for change, number in history.changes {
    if number <= now.base { make_change(edit standings, change) }
  }

  for file in now.files {
    if file.name is not :log { continue }
    for entry in file.entries {
      if entry.command is :change(change) and entry.position.number <= last {
        make_change(edit standings, change)
      }
    }
  }

  standings
}

// Call this after `inspect`, for each message that the node's action sent.
pub fn Audit.inspect_sent(self, history: History, message: Message) {
  is_dropped = @seen[message.from].standings[message.to] is :retired
  if history.standings[message.to] is :spare or (is_dropped and message.body is :update(_, _)) {
    what = "sent {name_of(message.to)} a message"
    fail Violation { rule: :members_only, node: message.from, what }
  }

  if message.body is :vote_request(_)
      and @seen[message.from].standings[message.from] is not :voter {
    fail Violation { rule: :voters_stand, node: message.from, what: "asked for a vote" }
  }

  for entry in message.entries() {
    if has_details(entry, @seen[message.from].erased) {
      what = "sent the details in entry {entry.position.number}"
      fail Violation { rule: :never_again, node: message.from, what }
    }
  }
}

fn Seen.update(edit self, now: Inventory, changed: [File]) {
  @last = now.last
  @files.retain((name, _) => now.files.any(file => file.name == name))
  for file in changed { @files[file.name] = copy file.entries }
  if now.erased.size > @erased.size { @erased = now.erased }
}

fn has_details(entry: Entry, customers: Set<CustomerId>) -> Bool {
  entry.command is :order(_, some(buyer)) and customers.has(buyer.customer)
}

fn Audit.check_leader(edit self, now: Inventory) {
  term = now.leads_term else return
  if @leaders.get_or_insert(term, now.node) != now.node {
    fail Violation { rule: :one_log, node: now.node, what: "is a second leader of term {term}" }
  }
}

// Checks each entry that this node is the first to commit, and adds it to the history. Such a node
// is a leader, which had the entry in its log before this action.
fn Audit.accept_commits(edit self, edit history: History, now: Inventory) {
  for number in history.committed.size + 1..=now.commit {
    position = @seen[now.node].files.get(:log)
        ?.first_where(each => each.position.number == number)?.position
      else fail Violation { rule: :one_log, node: now.node, what: "committed a missing entry" }
    command = history.original(position)
    check_comes_next(history, now.node, command)
    if command is not :begin_term { @books.push(position) }
    if command is :erase(_) | :complete(_) { @to_apply.push((number, command)) }
    if command is :change(:admit(id)) { @seen[id].predates = history.completed }

    history.note_committed(position)
    if number == now.commit { @check_cannot_be_lost(now.node, position) }
  }
}

fn check_comes_next(history: History, node: NodeId, command: Command) {
  number = history.committed.size + 1
  if command is :order(_, some(buyer)) and history.erased.has(buyer.customer) {
    what = "committed an erased customer's order as entry {number}"
    fail Violation { rule: :number_barred, node, what }
  }

  if command is :change(change) and not is_next_step(history.standings, change) {
    fail Violation { rule: :one_change, node, what: "skipped a step in entry {number}" }
  }
}

fn is_next_step(standings: [Standing], change: Change) -> Bool {
  match change {
    :retire(id) => standings[id] is :joining | :voter
    :admit(id) => standings[id] is :spare
    :promote(id) => standings[id] is :joining
  }
}

// A run seldom goes on to lose an entry that was committed too soon. So this asks whether one
// could: whether a node that lacks it, even a retired one, would get a majority of those whom it
// takes for voters. No snapshot has such a new entry yet.
fn Audit.check_cannot_be_lost(self, node: NodeId, entry: Position) {
  for rival, seen in @seen {
    if seen.files.get(:log)?.any(each => each.position == entry) == true { continue }
    end = (seen.last.term, seen.last.number)
    var votes = 0
    for id, voter in @seen {
      if seen.standings[id] is :voter and (voter.last.term, voter.last.number) <= end { votes += 1 }
    }

    if seen.standings[rival] is :voter
        and 2 * votes > seen.standings.count(each => each is :voter) {
      what = "committed entry {entry.number} while {name_of(rival)} could be elected without it"
      fail Violation { rule: :one_log, node, what }
    }
  }
}

fn Audit.check_erasures(self, history: History, now: Inventory) {
  node = now.node
  if not now.erased.has_all(@seen[node].erased) or not now.cleared.has_all(@seen[node].cleared) {
    fail Violation { rule: :never_again, node, what: "forgot an erasure" }
  }

  if not history.erased.has_all(now.erased) {
    fail Violation { rule: :erasure_agreed, node, what: "applied an erasure that isn't committed" }
  }

  if not now.erased.has_all(now.cleared) {
    fail Violation { rule: :confirmed_by_all, node, what: "confirmed an erasure it hasn't applied" }
  }

  if not history.completed.has_all(now.completed) {
    fail Violation { rule: :confirmed_by_all, node, what: "called an erasure complete by itself" }
  }
}

// A node never goes back over an entry that's in its snapshot, so one that it skipped is lost to
// it.
fn Audit.check_applied(self, now: Inventory) {
  for (number, command) in @to_apply {
    if number > max(now.base, now.commit) { break }
    if (command is :erase(customer) and not now.erased.has(customer))
        or (command is :complete(done) and not now.completed.has(done.customer)) {
      fail Violation { rule: :finishes, node: now.node, what: "skipped entry {number}" }
    }
  }
}

fn check_log(history: History, now: Inventory, log: [Entry]) {
  if log.count(entry => entry.command is :change(_) and not history.is_committed(entry.position))
      > 1 {
    fail Violation { rule: :one_change, node: now.node, what: "has two changes under way" }
  }

  for at, entry in log {
    number = now.base + 1 + at
    if entry.position.number != number {
      fail Violation { rule: :records_intact, node: now.node, what: "renumbered entry {number}" }
    }

    if number <= now.commit and not history.is_committed(entry.position) {
      fail Violation { rule: :one_log, node: now.node, what: "committed another entry {number}" }
    }
  }
}

// A snapshot has every committed record up to its end. A draft or a download has the first of them.
fn Audit.check_records(self, node: NodeId, file: File) {
  size = match file.name {
    :snapshot(last) => @books.count(position => position.number <= last)
    :draft | :download => file.entries.size
    :log => return
  }

  if file.entries.map(entry => entry.position) != @books.first_items(size) {
    what = "has the wrong records in its {file.name.label()}"
    fail Violation { rule: :records_intact, node, what }
  }
}

fn Audit.check_entry(self, edit history: History, now: Inventory, entry: Entry) {
  node = now.node
  number = entry.position.number
  if has_details(entry, @seen[node].predates) {
    fail Violation { rule: :joins_clean, node, what: "has the details in entry {number}" }
  }

  if not history.originals.has(entry.position) {
    @check_leaders_own(history, now, entry)
    history.note_taken(entry.position, entry.command)
  }

  original = history.original(entry.position)
  if entry.command == original { return }

  if original is :order(amount, some(buyer)) and entry.command == :order(amount, none) {
    if history.erased.has(buyer.customer) { return }
    fail Violation { rule: :erasure_agreed, node, what: "blanked entry {number}" }
  }

  fail Violation { rule: :records_intact, node, what: "changed entry {number}" }
}

// An entry that no client submitted. A completion is checked here, as soon as it's proposed.
fn Audit.check_leaders_own(self, history: History, now: Inventory, entry: Entry) {
  node = now.node
  match entry.command {
    :begin_term | :change(:promote(_)) => {}
    :complete(completion) => {
      for id, standing in @standings_through(history, now, entry.position.number) {
        if standing is :joining | :voter and not @seen[id].cleared.has(completion.customer) {
          what = "called an erasure complete without {name_of(id)}"
          fail Violation { rule: :confirmed_by_all, node, what }
        }
      }
    }
    :order(_, _) | :erase(_) | :change(:retire(_) | :admit(_)) => {
      fail Violation { rule: :records_intact, node, what: "made up entry {entry.position.number}" }
    }
  }
}

// Erased details may only be where they already were, waiting for the rewrite. A snapshot is
// written whole, so if it has changed it may hold none at all. Nor may a draft, unless it has only
// been added to.
fn Audit.check_nothing_restored(self, node: NodeId, file: File) {
  was = @seen[node]
  var waiting = Set<Position>()
  earlier = was.files.get(file.name) else []
  if file.name is :log | :download {
    for entry in earlier {
      if has_details(entry, was.erased) { waiting.add(entry.position) }
    }
  }

  is_added_to = file.name is :draft and file.entries.first_items(earlier.size) == earlier
  for entry in file.entries[if is_added_to { earlier.size } else { 0 }..] {
    if has_details(entry, was.erased) and not waiting.has(entry.position) {
      what = "stored the details of entry {entry.position.number} in its {file.name.label()}"
      fail Violation { rule: :never_again, node, what }
    }
  }
}

fn check_cleared(now: Inventory, file: File) {
  if file.entries.any(entry => has_details(entry, now.cleared)) {
    what = "confirmed an erasure whose details are in its {file.name.label()}"
    fail Violation { rule: :confirmed_by_all, node: now.node, what }
  }
}
