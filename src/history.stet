// The simulator's own record of a run: what leaders took, and which of that is committed. No node
// sees it, and it shares none of their code. The cluster, the runner and the reports go by it,
// since any one node may be behind, and the audit checks the nodes against it.
import ./entries { Command, CustomerId, Position }
import ./members { Change, MemberCount, SpareCount, Standing }

pub type History {
  pub readonly originals: Map<Position, Command> = Map(),  // every entry, as its leader took it
  pub readonly committed: List<Position> = [],
  pub readonly standings: List<Standing>,           // by the committed changes
  pub readonly changes: Map<Change, Int> = Map(),   // those changes, with their entries' numbers
  pub readonly erased: Set<CustomerId> = Set(),     // the committed erasures
  pub readonly completed: Set<CustomerId> = Set(),  // the committed completions
}

pub fn History.new(members: MemberCount, spares: SpareCount) -> History {
  History { standings: List.filled(members, Standing.voter) + List.filled(spares, Standing.spare) }
}

pub fn History.note_taken(edit self, position: Position, take command: Command) {
  @originals[position] = command
}

pub fn History.original(self, position: Position) -> read Command {
  @originals.get(position) else panic("an entry is noted as soon as it's taken")
}

// Adds the entry that comes next in the committed log.
pub fn History.note_committed(edit self, position: Position) {
  require position.number == @committed.size + 1

  @committed.push(position)
  match @original(position) {
    :erase(customer) => @erased.add(customer)
    :complete(completion) => @completed.add(completion.customer)
    :change(change) => {
      @changes[change] = position.number
      make_change(edit @standings, change)
    }
    :order(_, _) | :begin_term => {}
  }
}

pub fn make_change(edit standings: List<Standing>, change: Change) {
  match change {
    :retire(id) => standings[id] = :retired
    :admit(id) => standings[id] = :joining
    :promote(id) => standings[id] = :voter
  }
}

pub fn History.is_committed(self, position: Position) -> Bool {
  @committed.get(position.number - 1) == position
}

// Whether the entry is committed, or never can be. Terms never go down along a log, so nothing can
// follow a committed entry from a later term.
pub fn History.is_decided(self, position: Position) -> Bool {
  last = @committed.last() else return false
  last.number >= position.number or last.term > position.term
}

// How many changes a leader took that can never be committed.
pub fn History.lost_changes(self) -> Size {
  @originals.count((position, command) => {
    command is :change(_) and @is_decided(position) and not @is_committed(position)
  })
}
