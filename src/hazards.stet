// Counts how often a run meets the cases that make erasure hard. Nothing in a run depends on these.
import ./entries { CustomerId, Entry, Position }
import ./messages { Message }
import ./store { Store }

// A run that met none of these has shown little.
pub data Hazards {
  stale_revivals: Int = 0,  // A node came back without an erasure that was committed.
  interrupted_rewrites: Int = 0,
  screened_transfers: Int = 0,  // A node applied an erasure while its download held the details.
  screened_drafts: Int = 0,     // The same, while its draft held them.
  late_messages: Int = 0,       // Details reached a node that had already erased them.
  screened_entries: Int = 0,    // It had yet to log such an order, and so had to blank it.
  split_actions: Int = 0,       // A node crashed between two writes of one action.
}

pub fn Hazards.add(edit self, other: Hazards) {
  @stale_revivals += other.stale_revivals
  @interrupted_rewrites += other.interrupted_rewrites
  @screened_transfers += other.screened_transfers
  @screened_drafts += other.screened_drafts
  @late_messages += other.late_messages
  @screened_entries += other.screened_entries
  @split_actions += other.split_actions
}

// Counts what a store had under way as it applied this customer's erasure.
pub fn Hazards.count_erasure(edit self, store: Store, customer: CustomerId) {
  if has_details(store.download, customer) { @screened_transfers += 1 }
  if store.draft is some(draft) and has_details(draft.records, customer) { @screened_drafts += 1 }
}

fn has_details(records: [Entry], customer: CustomerId) -> Bool {
  records.any(record => record.customer() == customer)
}

// A message that brings details to a store that has already erased them.
pub type LateArrival { unlogged: List<Position> }  // those of its late orders that the store lacked

pub fn LateArrival.of(message: Message, store: Store) -> LateArrival? {
  late = message.entries().filter(entry => entry.exposes(store.erased))
  if late.is_empty() { return none }
  LateArrival { unlogged: late.map(entry => entry.position).filter(each => not store.has(each)) }
}

// The store is as it is once it has handled the message.
pub fn Hazards.count_arrival(edit self, late: LateArrival, store: Store) {
  @late_messages += 1
  @screened_entries += late.unlogged.count(position => {
    store.log.any(entry => entry.position == position)
  })
}
