// Removes the details that were already on disk when their erasure was applied. It takes many
// writes. What's left to do is worked out from the disk each time, so a crash loses no work list.
part of store

// The start of a screened copy of one snapshot. Once it's whole, it takes that snapshot's place.
pub data Draft {
  snapshot: Size,
  records: List<Entry> = [],
  erasures: Size = 0,  // how many the node had applied when it last added to this
}

// Whether any file holds this customer's details.
pub fn Store.holds(self, customer: CustomerId) -> Bool {
  names(@log, customer)
    or names(@download, customer)
    or @snapshots.any(snapshot => names(snapshot.records, customer))
    or (@draft is some(draft) and names(draft.records, customer))
}

fn names(entries: [Entry], customer: CustomerId) -> Bool {
  entries.any(entry => entry.customer() == customer)
}

pub fn Store.is_rewriting(self) -> Bool { not @cleared.has_all(@erased) }

// A crash may have torn the draft, and the snapshot that it was to replace is still whole.
pub fn Store.discard_draft(edit self) { @draft = none }

pub spec fn Store.without_draft(self) -> Store { Store { ..self, draft: none } }

spec fn Store.drafted(self) -> [Entry] {
  if @draft is some(draft) { draft.records[..] } else { [] }
}

// Whether the draft, if there was one, has kept all that it had, or was whole and is now in place.
pub spec fn keeps_draft(before: Store, after: Store) -> Bool {
  draft = before.draft else return true
  if after.draft is some(next) {
    return next.snapshot == draft.snapshot and draft.records.is_prefix_of(next.records)
  }

  after.snapshots.get(draft.snapshot) is some(placed)
    and are_intact(draft.records, placed.records, after.erased)
    and is_free_of(placed.records, before.erased)
}

// Whether all that's left to rewrite is in the snapshots.
spec fn Store.has_only_snapshots_left(self) -> Bool {
  is_free_of(@log, @erased) and is_free_of(@download, @erased) and every customer in @erased {
    @cleared.has(customer) or any snapshot in @snapshots { names(snapshot.records, customer) }
  }
}

// Makes the rewrite's next write, if it has one. A draft grows by at most `batch` records.
pub fn Store.continue_rewrite(edit self, batch: Size) {
  proved require batch >= 1

  // A rewrite changes no number or amount, and no record of a customer who isn't erased.
  claim are_intact(old @log, @log, @erased) and are_intact(old @download, @download, @erased)
  claim @snapshots.size == (old @snapshots).size
  claim every at in 0..@snapshots.size {
    @snapshots[at].last == (old @snapshots)[at].last
      and are_intact((old @snapshots)[at].records, @snapshots[at].records, @erased)
  }

  claim identical(@erased, old @erased)
  claim keeps_draft(old self, self)

  // Quick work comes first, and the draft waits for nothing else.
  claim if not (old self).has_only_snapshots_left() { identical(@draft, old @draft) }
  claim if succeeds
      and (old self).is_rewriting()
      and (old self).has_only_snapshots_left()
      and old @draft is some(draft) {
    left = (old @snapshots)[draft.snapshot].records.size - draft.records.size
    if left == 0 {
      @draft is none
    } else {
      @drafted().size == draft.records.size + min(batch, left)
    }
  }

  if not @is_rewriting() { return }
  @power.spend()

  // Looking for quick work reads every file, and only a new erasure can bring any during a draft.
  if @draft?.erasures != @erased.size {
    if @clear_first() { return }
    if blank_first(edit @log, @erased) or blank_first(edit @download, @erased) { return }
  }

  @rewrite_snapshot(batch)
}

// Records that one more customer's details are all gone, and returns false if nobody's are.
fn Store.clear_first(edit self) -> Bool {
  held = @still_held()
  customer = @erased.keys().first_where(each => not @cleared.has(each) and not held.has(each))
    else return false
  @cleared.add(customer)
  true
}

// The erased customers whose details are still in some file. It reads each file only once.
fn Store.still_held(self) -> Set<CustomerId> {
  claim every customer in @erased { result.has(customer) == @holds(customer) }

  var held = Set<CustomerId>()
  add_exposed(edit held, @log, @erased)
  add_exposed(edit held, @download, @erased)
  if @draft is some(draft) { add_exposed(edit held, draft.records, @erased) }
  for snapshot in @snapshots { add_exposed(edit held, snapshot.records, @erased) }
  held
}

fn add_exposed(edit held: Set<CustomerId>, entries: [Entry], erased: Set<CustomerId>) {
  claim every customer in erased {
    held.has(customer) == ((old held).has(customer) or names(entries, customer))
  }

  for entry in entries {
    if entry.customer() is some(customer) and erased.has(customer) { held.add(customer) }
  }
}

// Blanks one entry in place, and returns false if there was none to blank.
fn blank_first(edit entries: List<Entry>, erased: Set<CustomerId>) -> Bool {
  at = entries.find_where(entry => entry.exposes(erased)) else return false
  entries[at] = entries[at].screened(erased)
  true
}

fn Store.rewrite_snapshot(edit self, batch: Size) {
  proved require @has_only_snapshots_left()

  var draft = @draft.take() else Draft { snapshot: @first_exposed_snapshot() }
  original = @snapshots[draft.snapshot].records
  if draft.records.size == original.size {
    // An erasure may have come since a record was copied, and its details mustn't be stored again.
    @snapshots[draft.snapshot].records = screen(draft.records, @erased)
    return
  }

  draft.records.append(screen(original[draft.records.size..].first_items(batch), @erased))
  draft.erasures = @erased.size
  @draft = draft
}

fn Store.first_exposed_snapshot(self) -> Size {
  @snapshots.find_where(snapshot => snapshot.records.any(record => record.exposes(@erased)))
    else panic("an erasure that isn't cleared has details in some file")
}
