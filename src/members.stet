// The cluster's membership, which is fixed. Nodes are numbered from 0, and named from n1.

pub type NodeId = Int where it >= 0
pub type MemberCount = Int where 1 <= it <= 99

pub fn name_of(node: NodeId) -> Text { "n{node + 1}" }

pub fn is_majority(count: Int, members: MemberCount) -> Bool {
  claim result == (2 * count > members)

  count > members / 2
}

// The highest number that more than half of these have reached.
pub fn reached_by_majority(numbers: [Int]) -> Int {
  require not numbers.is_empty()
  claim 2 * numbers.count(each => each >= result) > numbers.size
  claim 2 * numbers.count(each => each > result) <= numbers.size

  sorted = numbers.sorted()
  middle = (sorted.size - 1) / 2
  prove sorted[..middle + 1].count(each => each > sorted[middle]) == 0
  sorted[middle]
}
