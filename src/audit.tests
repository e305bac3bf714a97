// The real nodes don't break the rules, so these tests show the auditor forged inventories.
import ./completion { Completion }
import ./members { MemberCount, SpareCount }
import ./messages { Append, Body }
import ./samples { ada, blank_order, bo, entry, order_by }
import ./store { Store }

const opening: List<Entry> = [
  entry(1, order_by(ada)),
  entry(2, order_by(bo)),
  entry(3, :erase(ada)),
]

data Forged {
  node: NodeId = 0,
  leads_term: Int? = none,
  commit: Int = 3,
  log: List<Entry> = opening,
  other: (FileName, List<Entry>)? = none,
  erased: Set<CustomerId> = Set.of([ada]),
  cleared: Set<CustomerId> = Set(),
  completed: Set<CustomerId> = Set(),
}

// An audit, with the history that a cluster would keep for it.
type Bench { history: History, audit: Audit }

fn Bench.new(members: MemberCount, spares: SpareCount = 0) -> Bench {
  history = History.new(members, spares)
  Bench { audit: Audit.new(history.standings), history }
}

fn Bench.show_sent(self, message: Message) { @audit.inspect_sent(@history, message) }

fn Bench.show(edit self, forged: Forged) {
  var files: List<File> = [File { name: :log, entries: forged.log }]
  if forged.other is some((name, entries)) { files.push(File { name, entries }) }
  @audit.inspect(edit @history, Inventory {
    node: forged.node,
    leads_term: forged.leads_term,
    base: 0,
    last: forged.log.last()?.position else Position {},
    commit: forged.commit,
    files,
    erased: forged.erased,
    cleared: forged.cleared,
    completed: forged.completed,
  })
}

// Shows a node that has this log, and has committed and applied nothing.
fn Bench.show_uncommitted(edit self, log: [Entry], node: NodeId = 0) {
  @show(Forged { node, log: copy log, commit: 0, erased: Set() })
}

// An audit in which clients have submitted this log. The first nodes have it, uncommitted.
fn audit_of(
  log: [Entry],
  members: MemberCount = 2,
  spares: SpareCount = 0,
  holders: Int = 1,
) -> Bench {
  var audit = Bench.new(members, spares)
  for each in log { audit.history.note_taken(each.position, each.command) }
  for node in 0..holders { audit.show_uncommitted(log, node) }
  audit
}

// An audit of two nodes. The first leads, and has applied the erasure but not yet rewritten its
// log.
fn audit_after_erasure() -> Bench {
  var audit = audit_of(opening)
  audit.show(Forged { leads_term: 1 })
  audit
}

// The first rule that these inventories break, if they're shown in turn.
fn broken_by(steps: [Forged]) -> Rule? {
  var audit = audit_after_erasure() catch _ { panic("the start is sound") }
  for step in steps {
    audit.show(step) catch violation { return violation.rule }
  }

  none
}

fn log_with(changed: Entry) -> List<Entry> {
  opening.map(each => if each.position.number == changed.position.number { changed } else { each })
}

const blanked = log_with(entry(1, blank_order()))

test "a sound rewrite passes, and so does a straggler that still has the details" {
  cleared = Forged { log: blanked, other: (:snapshot(3), blanked), cleared: Set.of([ada]) }
  expect broken_by([cleared, Forged { node: 1, commit: 0, erased: Set() }]) is none
}

fn completed_alone() -> Completion {
  var store = Store.new(0)
  store.apply_erasure(ada)
  store.continue_rewrite(1)
  Completion.of(ada, [0], [ada].filter_map(each => store.confirm(each))) else panic("it's 1 of 1")
}

test "confirming or completing too soon is caught" {
  expect broken_by([Forged { cleared: Set.of([ada]) }]) == :confirmed_by_all
  expect broken_by([Forged { cleared: Set.of([CustomerId(9)]) }]) == :confirmed_by_all
  expect broken_by([Forged { completed: Set.of([ada]) }]) == :confirmed_by_all

  cleared = Forged { log: blanked, cleared: Set.of([ada]) }
  proposed = Forged { ..cleared, log: blanked + [entry(4, :complete(completed_alone()))] }
  expect broken_by([cleared, proposed]) == :confirmed_by_all
}

test "restoring, copying or sending erased details is caught" {
  expect broken_by([Forged { log: blanked }, Forged {}]) == :never_again
  expect broken_by([Forged { other: (each(:snapshot(3), :draft, :download), opening) }])
    == :never_again
  expect broken_by([Forged { erased: Set() }]) == :never_again

  append = Append { previous: Position {}, entries: opening, commit: 3 }
  message = Message { from: 0, to: 1, term: 1, body: :update(:append(append), []) }
  expect audit_after_erasure().show_sent(message) fails Violation { rule: :never_again, .. }
}

test "a snapshot's new copy that keeps erased details is caught, though the old one had them" {
  name: FileName = each(:snapshot(3), :draft)
  log = opening + [entry(4, :erase(bo))]
  var audit = audit_of(log)

  stale = Forged { log, commit: 4, other: (name, opening), erased: Set.of([ada, bo]) }
  audit.show(stale)
  expect audit.show(Forged { ..stale, other: (name, blanked) }) fails Violation {
    rule: :never_again,
    ..,
  }
}

test "a draft may keep details from before their erasure, but not add them or pass them on" {
  log = opening + [entry(4, :erase(bo))]
  var audit = audit_of(log)

  copied = each(1, 2)  // The second record is Bo's.
  drafting = Forged { log, other: (:draft, copy blanked[..copied]) }
  audit.show(drafting)
  later = Forged { ..drafting, commit: 4, erased: Set.of([ada, bo]) }
  audit.show(later)

  whole = Forged { ..later, other: (:draft, blanked) }
  if copied == 2 { expect audit.show(whole) succeeds }
  restoring = if copied == 2 { Forged { ..later, other: (:snapshot(3), blanked) } } else { whole }
  expect audit.show(restoring) fails Violation { rule: :never_again, .. }
}

test "a changed total, number or record is caught" {
  expect broken_by([Forged { log: log_with(entry(1, blank_order(0))) }]) == :records_intact
  expect broken_by([Forged { log: log_with(entry(2, order_by(CustomerId(9)))) }]) == :records_intact
  expect broken_by([Forged { log: copy opening[1..] }]) == :records_intact
  expect broken_by([Forged { log: opening + [entry(4, order_by(bo))] }]) == :records_intact
  expect broken_by([Forged { other: (:snapshot(3), copy blanked[..2]) }]) == :records_intact
}

test "erasing the wrong customer is caught" {
  expect broken_by([Forged { log: log_with(entry(2, blank_order())) }]) == :erasure_agreed
  expect broken_by([Forged { erased: Set.of([ada, bo]) }]) == :erasure_agreed
}

test "committing an order after its customer's erasure is caught, even if it's blank" {
  var audit = audit_after_erasure()
  audit.history.note_taken(Position { number: 4, term: 1 }, order_by(bo))
  audit.history.note_taken(Position { number: 5, term: 1 }, order_by(ada))
  log = opening + [entry(4, order_by(bo)), entry(5, blank_order())]
  audit.show(Forged { log })
  expect audit.show(Forged { log, commit: 4 }) succeeds
  expect audit.show(Forged { log, commit: 5 }) fails Violation { rule: :number_barred, .. }
}

test "getting past an erasure without applying it is caught" {
  expect broken_by([Forged { node: 1, commit: 2, erased: Set() }]) is none
  expect broken_by([Forged { node: 1, erased: Set() }]) == :finishes
}

test "disagreement is caught" {
  expect broken_by([Forged { node: 1, leads_term: 1 }]) == :one_log
  expect broken_by([Forged { node: 1, log: log_with(entry(3, :begin_term, term: 2)) }]) == :one_log
  expect broken_by([Forged { commit: 4 }]) == :one_log
}

// An audit of three nodes, which have these logs and have committed nothing.
fn audit_of_logs(logs: [List<Entry>]) -> Bench {
  var audit = Bench.new(3)
  for node, log in logs { audit.show_uncommitted(log, node) }
  audit
}

test "committing an entry that a later leader could replace is caught" {
  log: List<Entry> = [entry(1, :begin_term)]
  commit = Forged { log, commit: 1, erased: Set() }
  var sound = audit_of_logs([log, log, []])
  expect sound.show(commit) succeeds

  // Either a majority lacks the entry, or it would vote for a member with one from a later term.
  var unsound = audit_of_logs(each([log, [], []], [log, log, [entry(1, :begin_term, term: 2)]]))
  expect unsound.show(commit) fails Violation { rule: :one_log, .. }
}

test "a message for a spare is caught" {
  audit = Bench.new(2, spares: 1)
  probe = Message { from: 0, to: 1, term: 1, body: :probe(0, Position {}) }
  expect audit.show_sent(probe) succeeds
  expect audit.show_sent(Message { ..probe, to: 2 }) fails Violation { rule: :members_only, .. }
}

fn change(number: Int, made: Change) -> Entry { entry(number, :change(made)) }

fn audit_of_changes(log: [Entry], holders: Int = 3) -> Bench {
  audit_of(log, members: 3, spares: 1, holders: holders)
}

test "two changes at once, or one that skips a step, is caught" {
  expect audit_of_changes([change(1, :retire(1)), change(2, :retire(2))]) fails Violation {
    rule: :one_change,
    ..,
  }

  log: List<Entry> = [change(1, :retire(3))]
  var audit = audit_of_changes(log)
  expect audit.show(Forged { log, commit: 1, erased: Set() }) fails Violation {
    rule: :one_change,
    ..,
  }
}

test "an update for a node whose retirement its sender has is caught" {
  audit = audit_of_changes([change(1, :retire(2))], holders: 1)
  body = Body.update(:append(Append { previous: Position {}, entries: [], commit: 0 }), [])
  expect audit.show_sent(Message { from: 1, to: 2, term: 1, body }) succeeds
  expect audit.show_sent(Message { from: 0, to: 2, term: 1, body }) fails Violation {
    rule: :members_only,
    ..,
  }
}

test "committing a retirement that the old majority could replace is caught" {
  log: List<Entry> = [change(1, :retire(2))]
  commit = Forged { log, commit: 1, erased: Set() }
  var sound = audit_of_changes(log, holders: 2), unsound = audit_of_changes(log, holders: 1)
  expect sound.show(commit) succeeds
  expect unsound.show(commit) fails Violation { rule: :one_log, .. }
}

test "a spare or a newcomer that stands is caught" {
  log: List<Entry> = [change(1, :admit(3))]
  var audit = audit_of_changes(log)
  if each(false, true) { audit.show_uncommitted(log, node: 3) }

  expect audit.show_sent(Message {
    from: 3,
    to: 0,
    term: 2,
    body: :vote_request(Position {}),
  }) fails Violation { rule: :voters_stand, .. }
}

// An audit of one member, which is rid of the details, and a spare. Its log goes on with these.
fn audit_of_lone_member(commands: [Command]) -> Bench {
  var audit = audit_of(opening, members: 1, spares: 1), log = copy blanked
  cleared = Set.of([ada])
  audit.show(Forged { log, cleared })
  for command in commands {
    next = entry(log.size + 1, command)
    if command is :change(_) { audit.history.note_taken(next.position, command) }
    log.push(next)
    audit.show(Forged { log, cleared })
  }

  audit.show(Forged { log, commit: log.size, cleared, completed: cleared })
  audit
}

test "a completion needs a newcomer that comes before it, and one after it may hold no details" {
  done = Command.complete(completed_alone())
  admission = Command.change(:admit(1))
  expect audit_of_lone_member([admission, done]) fails Violation { rule: :confirmed_by_all, .. }

  var audit = audit_of_lone_member([done, admission])
  expect audit.show_uncommitted(blanked, node: 1) succeeds
  expect audit.show_uncommitted(opening, node: 1) fails Violation { rule: :joins_clean, .. }
}
