// What a node does with an update from the leader of its term.
part of node

// Whether this store has all that the update brings, and that ends at this number.
spec fn has_saved(store: Store, update: Update, number: Int) -> Bool {
  match update {
    :append(append) => not is_numbered_after(append.entries, append.previous.number)
      or (number == append.previous.number + append.entries.size
        and store.has(append.previous)
        and every entry in append.entries { store.has(entry.position) })
    :chunk(chunk) => number == chunk.last.number and store.has(chunk.last)
  }
}

// Whether the update shows that the leader's log parts from this store's, at this entry or before.
spec fn overrules(update: Update, store: Store, entry: Entry) -> Bool {
  match update {
    :append(append) => any sent in append.entries { parts_at(sent.position, store, entry) }
    :chunk(chunk) => parts_at(chunk.last, store, entry)
  }
}

spec fn parts_at(position: Position, store: Store, entry: Entry) -> Bool {
  position.number <= entry.position.number and not store.has(position)
}

spec fn Node.has_applied_announced(self, message: Message) -> Bool {
  every customer: CustomerId {
    if message.announces(customer) { @store.erased.has(customer) }
  }
}

// Applies the erasures that the leader announces, stores its update, and returns the answer.
fn Node.follow(edit self, update: Update, announced: [CustomerId]) -> Body {
  claim if @commit > old @commit { @commit <= update.commits() }
  claim if succeeds { result is :progress(_, _) }
  claim if succeeds and result is :progress(:matched(number), _) {
    has_saved(@store, update, number)
  }

  claim every entry in (old @store).log {
    @store.has(entry.position) or overrules(update, old @store, entry)
  }

  claim if succeeds {
    every customer in announced { @store.erased.has(customer) }
  }

  claim every customer in @store.erased {
    (old @store).erased.has(customer) or @has_committed(customer) or announced.has(customer)
  }

  claim every fact: Fact {
    if @asserts(fact) {
      (old self).asserts(fact)
        or @knows(fact)
        or any_asserts(update.entries(), fact)
        or (fact is :requested(customer) and announced.has(customer))
    }
  }

  claim every fact: Fact {
    if succeeds and result is :progress(_, words) and any word in words { word.asserts(fact) } {
      @knows(fact)
    }
  }

  for customer in announced {
    // The search finds this by itself, but only just.
    invariant remembers(old @store, @store)

    @store.apply_erasure(customer)
  }

  // The announced erasures are all applied before any entry is stored.
  prove every customer in announced { @store.erased.has(customer) }

  @role = :follower
  @timer.note_leader()
  @restart_wait()
  progress = match update {
    :append(append) => @accept_entries(append)
    :chunk(chunk) => @accept_chunk(chunk)
  }

  :progress(progress, announced.filter_map(customer => @store.confirm(customer)))
}

fn Node.accept_entries(edit self, append: Append) -> Progress {
  proved require @role is :follower
  claim every fact: Fact {
    if @asserts(fact) {
      (old self).asserts(fact) or @knows(fact) or any_asserts(append.entries, fact)
    }
  }

  claim if @commit > old @commit {
    @commit <= min(append.commit, append.previous.number + append.entries.size)
      and (old @store).has(append.previous)
  }

  // Whatever it adds to its log is as the leader sent it.
  claim every entry in @store.log {
    (old @store).log.has(entry)
      or any sent in append.entries { is_intact(sent, entry, @store.erased) }
  }

  // It acknowledges only entries that it has saved.
  claim if succeeds and result is :matched(number) { has_saved(@store, :append(append), number) }
  claim every entry in (old @store).log {
    @store.has(entry.position) or overrules(:append(append), old @store, entry)
  }

  if append.previous.number > @store.last().number { return :resend_from(@store.last().number + 1) }
  if not @store.has(append.previous) { return :resend_from(@commit + 1) }

  // An entry that's already here is left alone, since a late message mustn't drop those after it.
  for at, entry in append.entries {
    invariant if is_numbered_after(append.entries, append.previous.number) {
      @store.has(append.previous)
        and every done in append.entries[..at] { @store.has(done.position) }
    }

    // An entry is dropped only where the leader's log parts from this one.
    invariant every had in (old @store).log {
      @store.has(had.position) or overrules(:append(append), old @store, had)
    }

    if @store.has(entry.position) { continue }
    @check_replaceable(entry.position)
    @store.write_entry(entry)
  }

  matched = append.previous.number + append.entries.size
  @commit_through(min(append.commit, matched))
  :matched(matched)
}

// Snapshots only ever add records at the end, so a download carries on where it was, even if the
// leader has changed or has a newer snapshot by now.
fn Node.accept_chunk(edit self, chunk: Chunk) -> Progress {
  proved require @role is :follower
  claim every fact: Fact {
    if @asserts(fact) {
      (old self).asserts(fact) or @knows(fact) or any_asserts(chunk.records, fact)
    }
  }

  claim if succeeds and result is :matched(number) { has_saved(@store, :chunk(chunk), number) }
  claim every entry in (old @store).log {
    @store.has(entry.position) or overrules(:chunk(chunk), old @store, entry)
  }

  // Each new record takes the place that it had in the leader's snapshot, and none is left out.
  claim if @commit == old @commit {
    adds_chunk((old @store).download, chunk, @store.download, @store.erased)
  } else {
    chunk.is_final
      and @store.base() == chunk.last
      and @store.records().size == chunk.offset + chunk.records.size
      and adds_chunk((old @store).download, chunk, @store.records(), @store.erased)
  }

  if @store.has(chunk.last) { return :matched(chunk.last.number) }
  @check_replaceable(chunk.last)
  if chunk.offset > @store.download.size { return :downloaded(@store.download.size) }
  @store.add_to_download(chunk.offset, chunk.records)
  if not chunk.is_final { return :downloaded(@store.download.size) }

  // The erasures come first, so that a crash can't leave a snapshot whose erasures aren't applied.
  size = chunk.offset + chunk.records.size
  for at in 0..size {
    invariant @store.has_applied_all(@store.download[..at])
    invariant every customer in @store.erased {
      (old @store).erased.has(customer) or has_erasure(@store.download[..at], customer)
    }

    @apply(@store.download[at].command, :snapshot)
  }

  @store.install_download(chunk.last, size)
  @commit = chunk.last.number
  :matched(chunk.last.number)
}

// Whether each of these records is the one that was already downloaded there, or else the chunk's.
spec fn adds_chunk(
  download: [Entry],
  chunk: Chunk,
  records: [Entry],
  erased: Set<CustomerId>,
) -> Bool {
  every at, record in records {
    source = if at < download.size {
      download.get(at)
    } else {
      chunk.records.get(at - chunk.offset)
    }

    source is some(original) and is_intact(original, record, erased)
  }
}

// Raft rules this out, but if it were wrong, stopping would be better than losing an order.
fn Node.check_replaceable(self, position: Position) {
  if position.number <= @commit { panic("a leader has every committed entry") }
}
