import ./samples { ada, blank_order, bo, entry, order_by }

// A store with both customers in its log, its download and each of its snapshots.
fn full_store() -> Store {
  var store = Store.new(0)
  for number in 1..=6 {
    store.write_entry(entry(number, order_by([bo, ada][number % 2])))
  }

  store.take_snapshot(2)
  store.take_snapshot(4)
  store.add_to_download(0, copy store.records()[..2])
  store
}

fn Store.finish_rewrite(edit self) {
  for _ in 0..50 { @continue_rewrite(1) }
  expect not @is_rewriting()
}

test "a rewrite blanks one customer in every file, wherever a crash interrupts it" {
  var store = full_store()
  store.apply_erasure(ada)
  for _ in 0..each(0..13) { store.continue_rewrite(1) }
  expect not (store.cleared.has(ada) and store.holds(ada))

  store.discard_draft()
  store.finish_rewrite()
  all = List.filled_by(6, at => entry(at + 1, [blank_order(), order_by(bo)][at % 2]))
  expect store.snapshots.map(snapshot => snapshot.records) == [copy all[..2], copy all[..4]]
  expect store.log == all[4..] and store.download == all[..2] and store.draft is none
}

test "a second erasure in the middle of a rewrite isn't undone by the draft" {
  var store = full_store()
  store.apply_erasure(ada)
  for _ in 0..each(0..12) { store.continue_rewrite(1) }
  store.apply_erasure(bo)

  // A later pass would blank what a stale draft wrote, so this looks at each write.
  for _ in 0..50 {
    before = store.snapshots
    kept = store.draft?.records.size else 0
    store.continue_rewrite(1)
    expect not (store.draft is some(draft) and names(draft.records[kept..], bo))
    expect store.snapshots.all(each => before.has(each) or not names(each.records, bo))
  }

  expect not store.is_rewriting()
  expect not store.holds(ada) and not store.holds(bo)
}

test "a draft keeps details that it copied before their erasure, until it takes its place" {
  var store = Store.new(0)
  for number, customer in [ada, bo, bo] { store.write_entry(entry(number + 1, order_by(customer))) }

  store.take_snapshot(3)
  store.apply_erasure(ada)
  for _ in 0..2 { store.continue_rewrite(1) }
  store.apply_erasure(bo)
  store.continue_rewrite(1)
  expect store.draft?.records
    == [entry(1, blank_order()), entry(2, order_by(bo)), entry(3, blank_order())]

  store.continue_rewrite(1)
  expect store.records() == List.filled_by(3, at => entry(at + 1, blank_order()))
  expect store.draft is none and store.cleared.is_empty()
}

test "a snapshot that's taken in the middle of a rewrite is clean, and loses no record" {
  var store = full_store()
  store.apply_erasure(ada)
  for _ in 0..each(0..12) { store.continue_rewrite(1) }
  store.take_snapshot(6)
  expect not names(store.records(), ada)
  store.finish_rewrite()
  expect store.snapshots.map(snapshot => snapshot.records.size) == [4, 6]
  expect not store.holds(ada)
}

test "a customer who never ordered is cleared at once" {
  var store = full_store()
  store.apply_erasure(CustomerId(99))
  store.continue_rewrite(1)
  expect store.cleared.keys() == [CustomerId(99)] and store.log == full_store().log
}

test "a chunk that overlaps the download adds only what's new" {
  var store = Store.new(0)
  records = List.filled_by(4, at => entry(at + 1, order_by(bo)))
  store.add_to_download(0, records[..2])
  store.add_to_download(1, records[1..])
  store.add_to_download(0, records[..3])
  expect store.download == records
}
