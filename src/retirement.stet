// How a node treats another whose retirement it has. The retirement counts at once, but could still
// be lost with its leader. Whether it's committed is asked only of the disk, and never of `commit`,
// so that a restart doesn't change the answer.
part of node

// A retired node's updates are always heeded, since it may have been elected by a majority that
// lacks its retirement.
fn Node.ignores(self, message: Message) -> Bool {
  if not @store.changes.has(:retire(message.from)) { return false }
  match message.body {
    :update(_, _) => false
    :vote_request(last) | :probe(_, last) => not @may_have_lost_retirement(message.from, last)
    :vote | :progress(_, _) | :newer_term | :echo(_, _) => true
  }
}

// A node never gets its own retirement. So if its log ends in a later term than this one's, a later
// leader lacked that entry. It's then lost, unless a still later leader has committed it.
fn Node.may_have_lost_retirement(self, id: NodeId, its_last: Position) -> Bool {
  its_last.term > @store.last().term and not @is_saved_as_committed(id)
}

// A snapshot has only committed entries, and `apply_retirement` notes the others that matter.
fn Node.is_saved_as_committed(self, id: NodeId) -> Bool {
  @store.retirement_notes.has(id)
    or @store.records().any(record => record.command == :change(:retire(id)))
}

// Saves that a retirement in the log is committed, if that will ever be asked. It won't be once the
// log has an entry from this term's leader, since the retired node can have none that's later.
fn Node.apply_retirement(edit self, id: NodeId) {
  if @store.last().term < @store.term { @store.save_retirement_note(id) }
}

// Whether this node's disk says that that one's retirement is committed.
spec fn Node.knows_retired(self, id: NodeId) -> Bool {
  has_change(@store.records(), :retire(id)) or @store.retirement_notes.has(id)
}
