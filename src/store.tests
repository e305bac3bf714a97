import ./samples { ada, blank_order, bo, entry, order_by }

// A store with both customers in its log, its download and each of its snapshots.
fn full_store() -> Store {
  var store = Store.new(0)
  for number in 1..=6 {
    store.write_entry(entry(number, order_by([bo, ada][number % 2])))
  }

  store.take_snapshot(2)
  store.take_snapshot(4)
  store.add_to_download(0, copy store.records()[..2])
  store
}

fn Store.finish_rewrite(edit self) {
  for _ in 0..50 { @continue_rewrite(1) }
  expect not @is_rewriting()
}

test "a rewrite blanks one customer in every file, wherever a crash interrupts it" {
  var store = full_store()
  store.apply_erasure(ada)
  for _ in 0..each(0..13) { store.continue_rewrite(1) }
  expect not (store.cleared.has(ada) and store.holds(ada))

  store.discard_draft()
  store.finish_rewrite()
  all = List.filled_by(6, at => entry(at + 1, [blank_order(), order_by(bo)][at % 2]))
  expect store.snapshots.map(snapshot => snapshot.records) == [copy all[..2], copy all[..4]]
  expect store.log == all[4..] and store.download == all[..2] and store.draft is none
}

test "a second erasure in the middle of a rewrite isn't undone by the draft" {
  var store = full_store()
  store.apply_erasure(ada)
  for _ in 0..each(0..12) { store.continue_rewrite(1) }
  store.apply_erasure(bo)

  // A later pass would blank what a stale draft wrote, so this looks at each write.
  for _ in 0..50 {
    before = store.snapshots
    kept = store.draft?.records.size else 0
    store.continue_rewrite(1)
    expect not (store.draft is some(draft) and names(draft.records[kept..], bo))
    expect store.snapshots.all(each => before.has(each) or not names(each.records, bo))
  }

  expect not store.is_rewriting()
  expect not store.holds(ada) and not store.holds(bo)
}

test "a draft keeps details that it copied before their erasure, until it takes its place" {
  var store = Store.new(0)
  for number, customer in [ada, bo, bo] { store.write_entry(entry(number + 1, order_by(customer))) }

  store.take_snapshot(3)
  store.apply_erasure(ada)
  for _ in 0..2 { store.continue_rewrite(1) }
  store.apply_erasure(bo)
  store.continue_rewrite(1)
  expect store.draft?.records
    == [entry(1, blank_order()), entry(2, order_by(bo)), entry(3, blank_order())]

  store.continue_rewrite(1)
  expect store.records() == List.filled_by(3, at => entry(at + 1, blank_order()))
  expect store.draft is none and store.cleared.is_empty()
}

test "a snapshot that's taken in the middle of a rewrite is clean, and loses no record" {
  var store = full_store()
  store.apply_erasure(ada)
  for _ in 0..each(0..12) { store.continue_rewrite(1) }
  store.take_snapshot(6)
  expect not names(store.records(), ada)
  store.finish_rewrite()
  expect store.snapshots.map(snapshot => snapshot.records.size) == [4, 6]
  expect not store.holds(ada)
}

test "a customer who never ordered is cleared at once" {
  var store = full_store()
  store.apply_erasure(CustomerId(99))
  store.continue_rewrite(1)
  expect store.cleared.keys() == [CustomerId(99)] and store.log == full_store().log
}

test "a chunk that overlaps the download adds only what's new" {
  var store = Store.new(0)
  records = List.filled_by(4, at => entry(at + 1, order_by(bo)))
  store.add_to_download(0, records[..2])
  store.add_to_download(1, records[1..])
  store.add_to_download(0, records[..3])
  expect store.download == records
}

// The rewrite as its rules word it. Each file is just its orders' customers, and a blank is none.
type Orders = List<CustomerId?>

data Model {
  log: Orders,
  download: Orders,
  snapshots: List<Orders>,
  draft: (Size, Orders)?,
  erased: List<CustomerId>,
  cleared: List<CustomerId>,
}

fn orders_of(entries: [Entry]) -> Orders { entries.map(each => each.customer()) }

fn Model.of(store: Store) -> Model {
  Model {
    log: orders_of(store.log),
    download: orders_of(store.download),
    snapshots: store.snapshots.map(snapshot => orders_of(snapshot.records)),
    draft: store.draft.map(draft => (draft.snapshot, orders_of(draft.records))),
    erased: store.erased.keys(),
    cleared: store.cleared.keys(),
  }
}

fn Model.is_erased(self, order: CustomerId?) -> Bool { order is some(id) and @erased.has(id) }

fn Model.blanked(self, orders: [CustomerId?]) -> Orders {
  orders.map(order => if @is_erased(order) { none } else { order })
}

fn Model.write(edit self, batch: Size) {
  files = @snapshots + [@log, @download, @draft?.1 else []]
  for customer in @erased {
    if not @cleared.has(customer) and not files.any(file => file.has(customer)) {
      @cleared.push(customer)
      return
    }
  }

  if @log.find_where(order => @is_erased(order)) is some(at) {
    @log[at] = none
  } else if @download.find_where(order => @is_erased(order)) is some(at) {
    @download[at] = none
  } else if @draft is some((at, copied)) {
    rest = @snapshots[at][copied.size..]
    if rest.is_empty() {
      @snapshots[at] = @blanked(copied)
      @draft = none
    } else {
      @draft = (at, copied + @blanked(rest.first_items(batch)))
    }
  } else if @snapshots.find_where(file => file != @blanked(file)) is some(at) {
    @draft = (at, @blanked(@snapshots[at].first_items(batch)))
  }
}

type Number = Int where 1 <= it <= 6
type Few = Int where 1 <= it <= 3

type Event =
  | order(Number)
  | replace_last(Number)
  | download(Number)
  | erase(Number)
  | snapshot
  | crash

// Each event comes with a number of ticks to follow it.
type Events = List<(Event, Few)> where it.size <= 25

fn Store.undergo(edit self, event: Event) {
  last = @last()
  match event {
    :order(id) => @write_entry(entry(last.number + 1, order_by(CustomerId(id)), last.term))
    :replace_last(id) => if not @log.is_empty() {
      @write_entry(entry(last.number, order_by(CustomerId(id)), last.term + 1))
    }
    :download(id) =>
      @add_to_download(@download.size, [entry(@download.size + 1, order_by(CustomerId(id)))])
    :erase(id) => @apply_erasure(CustomerId(id))
    :snapshot => if not @log.is_empty() { @take_snapshot(last.number) }
    :crash => @discard_draft()
  }
}

test "whatever comes between them, each write of a rewrite is the one that the rules name" (
  events: Events,
  batch: Few,
) {
  // Customers 1 and 2 are in both snapshots, 3 in the newest, and 4 and 5 in the other files.
  var store = Store.new(0)
  for id in [1, 2, 1, 2, 1, 2, 3, 1, 2, 4, 4] { store.undergo(:order(id)) }
  store.take_snapshot(6)
  store.take_snapshot(9)
  for event in [Event.download(5), :download(4), :erase(1)] { store.undergo(event) }

  for (event, ticks) in events {
    draft = Model.of(store).draft
    store.undergo(event)
    if event is not :snapshot | :crash { expect Model.of(store).draft == draft }
    var model = Model.of(store)
    for _ in 0..ticks {
      model.write(batch)
      store.continue_rewrite(batch)
      expect Model.of(store) == model
    }
  }

  for _ in 0..150 { store.continue_rewrite(batch) }
  expect store.erased.all(customer => store.cleared.has(customer) and not store.holds(customer))
}
