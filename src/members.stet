// The cluster's membership, which is fixed. Nodes are numbered from 0, and named from n1.

pub type NodeId = Int where it >= 0
pub type MemberCount = Int where 1 <= it <= 99

pub fn name_of(node: NodeId) -> Text { "n{node + 1}" }

pub fn is_majority(count: Int, members: MemberCount) -> Bool {
  claim result == (2 * count > members)

  count > members / 2
}
