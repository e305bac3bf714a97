// What a node does while it leads.
part of node

// What the leader knows of one member.
type Follower {
  next: Int,             // the next entry to send
  matched: Int = 0,      // the last entry that it's known to have
  downloaded: Size = 0,  // how many of a snapshot's records it last said that it has
}

type Leadership { followers: Map<NodeId, Follower> }

fn Node.become_leader(edit self) {
  next = @store.last().number + 1
  @role = :leader(Leadership { followers: Map.of(@peers(), peer => (peer, Follower { next })) })
  _ = @append(:begin_term)
}

// Adds a client's command to the log, and returns its position, or none if this node isn't leading.
pub fn Node.submit(edit self, take command: Command) -> Position? {
  if @is_leader() { @append(command) } else { none }
}

fn Node.append(edit self, take command: Command) -> Position {
  position = Position { number: @store.last().number + 1, term: @store.term }
  @store.write_entry(Entry { position, command })
  position
}

// A leader's work for one tick. It sends each member whatever that member hasn't acknowledged.
fn Node.lead(edit self) -> List<Message> {
  @commit_through(@majority_number())
  :leader(leadership) = @role else panic("only a leader leads")
  leadership.followers.map((peer, follower) => {
    @message_to(peer, :update(@update_for(follower), @store.erased.keys()))
  })
}

fn Node.update_for(self, follower: Follower) -> Update {
  if follower.next <= @store.base().number { return :chunk(@chunk_after(follower.downloaded)) }
  previous = @store.position(follower.next - 1)
  entries = @store.entries_after(previous.number, @settings.batch)
  :append(Append { previous, entries, commit: @commit })
}

fn Node.chunk_after(self, downloaded: Size) -> Chunk {
  size = @store.records().size
  offset = min(downloaded, size)  // An earlier leader may have sent part of a longer snapshot.
  records = @store.records_from(offset, @settings.batch)
  Chunk { last: @store.base(), offset, records, is_final: offset + records.size == size }
}

// The last entry that can be committed. One from an earlier term could still be overwritten even
// though a majority has it, so it's only committed along with one from this term.
fn Node.majority_number(self) -> Int {
  :leader(leadership) = @role else panic("only a leader commits by majority")
  var matched = leadership.followers.map((_, follower) => follower.matched)
  matched.push(@store.last().number)
  matched.sort()
  number = matched[(matched.size - 1) / 2]
  if number > @commit and @store.position(number).term == @store.term { number } else { @commit }
}

fn Node.note_progress(edit self, peer: NodeId, progress: Progress) {
  if edit @role is :leader(leadership) {
    edit follower = leadership.followers.get(peer) else panic("only members send messages")
    follower.note(progress)
  }
}

// Answers can arrive in any order, so an old one never takes back what has matched.
fn Follower.note(edit self, progress: Progress) {
  match progress {
    :matched(number) => {
      @matched = max(@matched, number)
      @next = max(@next, number + 1)
      @downloaded = 0
    }
    :downloaded(size) => @downloaded = size
    :resend_from(number) => @next = max(@matched + 1, min(@next, number))
  }
}
