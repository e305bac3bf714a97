// What nodes say to each other. A message may be lost, repeated or delayed for any time.
import ./entries { CustomerId, Entry, Position }
import ./facts { Fact, any_asserts }
import ./members { NodeId }
import ./store { Confirmation }

pub data Append { previous: Position, entries: List<Entry>, commit: Int }

// Some of the records of the leader's snapshot, which ends at `last`.
pub data Chunk { last: Position, offset: Size, records: List<Entry>, is_final: Bool }

// From a leader to a follower.
pub type Update = append(Append) | chunk(Chunk)

pub fn Update.entries(self) -> [Entry] {
  match self {
    :append(append) => append.entries[..]
    :chunk(chunk) => chunk.records[..]
  }
}

// The last entry that this update both brings a follower's log up to, and calls committed.
pub spec fn Update.commits(self) -> Int {
  match self {
    :append(append) => min(append.commit, append.previous.number + append.entries.size)
    :chunk(chunk) => if chunk.is_final { chunk.last.number } else { 0 }
  }
}

// A follower's answer to an Update.
pub type Progress =
  | matched(Int)      // Its log agrees with the leader's, through this entry.
  | resend_from(Int)  // It needs an earlier entry first.
  | downloaded(Size)  // It has this many records of the snapshot.

pub type Body =
  | vote_request(last: Position)
  | vote
  // Each update names the committed erasures that its receiver has yet to confirm. So a straggler
  // applies one ahead of its entry, and screens the rest of a transfer that's already under way.
  | update(Update, erasures: List<CustomerId>)
  | progress(Progress, List<Confirmation>)
  | newer_term  // The answer to a leader whose term is over.
  // A node that can't find a leader measures round trips by these, and learns who would vote for
  // it. The time is by its own clock.
  | probe(sent_at: Int, last: Position)
  | echo(sent_at: Int, is_backing: Bool)

pub data Message { from: NodeId, to: NodeId, term: Int, body: Body }

// The entries or records that this message carries.
pub fn Message.entries(self) -> [Entry] {
  match @body {
    :update(update, _) => update.entries()
    :vote_request(_) | :vote | :progress(_, _) | :newer_term | :probe(_, _) | :echo(_, _) => []
  }
}

pub spec fn Message.commits(self) -> Int {
  match @body {
    :update(update, _) => update.commits()
    :vote_request(_) | :vote | :progress(_, _) | :newer_term | :probe(_, _) | :echo(_, _) => 0
  }
}

// Whether the sender says that its log ends in a later term than this.
pub spec fn Message.outlasts(self, position: Position) -> Bool {
  @body is :vote_request(last) | :probe(_, last) and last.term > position.term
}

// Whether this is an update that calls this customer's erasure committed.
pub spec fn Message.announces(self, customer: CustomerId) -> Bool {
  @body is :update(_, erasures) and erasures.has(customer)
}

pub spec fn Message.asserts(self, fact: Fact) -> Bool {
  match @body {
    :update(update, erasures) => any_asserts(update.entries(), fact)
      or (fact is :requested(customer) and erasures.has(customer))
    :progress(_, confirmations) => any word in confirmations { word.asserts(fact) }
    :vote_request(_) | :vote | :newer_term | :probe(_, _) | :echo(_, _) => false
  }
}
