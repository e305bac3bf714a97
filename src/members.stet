// The cluster's membership. Nodes are numbered from 0, and named from n1.

pub const max_machines = 99

pub type NodeId = Int where it >= 0
pub type MemberCount = Int where 1 <= it <= max_machines
pub type SpareCount = Int where 0 <= it < max_machines

// A change of membership, which is an entry in the log.
pub type Change = retire(NodeId) | admit(NodeId) | promote(NodeId)

// A node only ever moves on through these. One that's joining counts toward no majority.
pub type Standing = spare | joining | voter | retired

pub fn Standing.is_member(self) -> Bool { self is :joining | :voter }

// The cluster's first members have the lowest numbers, and its spares come after them.
pub fn standing_of(node: NodeId, first_members: MemberCount, changes: Set<Change>) -> Standing {
  if changes.has(:retire(node)) { return :retired }
  if node < first_members or changes.has(:promote(node)) { return :voter }
  if changes.has(:admit(node)) { :joining } else { :spare }
}

pub fn name_of(node: NodeId) -> Text { "n{node + 1}" }

pub fn is_majority(count: Int, voters: Size) -> Bool {
  claim result == (2 * count > voters)

  count > voters / 2
}

// The highest number that more than half of these have reached.
pub fn reached_by_majority(numbers: [Int]) -> Int {
  require not numbers.is_empty()
  claim 2 * numbers.count(each => each >= result) > numbers.size
  claim 2 * numbers.count(each => each > result) <= numbers.size

  sorted = numbers.sorted()
  middle = (sorted.size - 1) / 2
  sorted[middle]
}
