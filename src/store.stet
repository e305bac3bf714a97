// A node's disk, which is all that survives a crash. Each call of a method is one durable write, so
// a crash falls between two calls.
import ./entries { Entry, Position }
import ./members { NodeId }

pub type Store {
  pub readonly owner: NodeId,
  pub readonly term: Int = 0,
  pub readonly vote: NodeId? = none,
  pub readonly log: List<Entry> = [],
}

pub fn Store.new(owner: NodeId) -> Store { Store { owner } }

pub fn Store.save_term(edit self, term: Int, vote: NodeId?) {
  @term = term
  @vote = vote
}

// The position just before the log's first entry.
pub fn Store.base(self) -> Position { Position {} }

pub fn Store.last(self) -> Position { @log.last()?.position else @base() }

pub fn Store.entry(self, number: Int) -> read Entry { @log[number - @base().number - 1] }

pub fn Store.position(self, number: Int) -> Position {
  if number == @base().number { @base() } else { @entry(number).position }
}

// Whether this node has the leader's entry at this position, and so all of those before it. It goes
// by number and term alone, so a blanked entry matches its original.
pub fn Store.has(self, position: Position) -> Bool {
  position.number <= @base().number
    or (position.number <= @last().number and @position(position.number) == position)
}

// Writes an entry at its number, and drops any that were there or after it.
pub fn Store.write_entry(edit self, entry: Entry) {
  require @base().number < entry.position.number <= @last().number + 1

  @log.truncate(entry.position.number - @base().number - 1)
  @log.push(entry)
}

// Returns up to `limit` entries to send, from the one after `number`.
pub fn Store.entries_after(self, number: Int, limit: Size) -> List<Entry> {
  copy @log[number - @base().number..].first_items(limit)
}
