// What nodes say to each other. A message may be lost, repeated or delayed for any time.
import ./entries { Entry, Position }
import ./members { NodeId }

pub data Append { previous: Position, entries: List<Entry>, commit: Int }

// From a leader to a follower.
pub type Update = append(Append)

// A follower's answer to an Update.
pub type Progress =
  | matched(Int)      // Its log agrees with the leader's, through this entry.
  | resend_from(Int)  // It needs an earlier entry first.

pub type Body =
  | vote_request(last: Position)
  | vote
  | update(Update)
  | progress(Progress)
  | newer_term  // The answer to a leader whose term is over.

pub data Message { from: NodeId, to: NodeId, term: Int, body: Body }
