// The entries of the replicated log, and what an erasure does to one.
import ./completion { Completion }
import ./members { Change }

pub type CustomerId = distinct Int

pub type Money = Decimal(2)
pub type Amount = Money where it >= 0

// All that an order says about a person. An erasure removes the whole of it.
pub data Buyer { customer: CustomerId, details: Text }

pub type Command =
  | order(Amount, Buyer?)  // An order with no buyer has been blanked.
  | erase(CustomerId)
  | complete(Completion)
  | change(Change)
  | begin_term  // A new leader adds this, so that it can commit earlier entries.

// Whether a client may ask for this. It can't call an erasure complete, hand in a blank order or
// promote a node.
pub spec fn Command.is_request(self) -> Bool {
  self is :order(_, some(_)) | :erase(_) | :change(:retire(_) | :admit(_))
}

// A place in the log. Entries are numbered from 1, so the default is the place before the first.
pub data Position { number: Int = 0, term: Int = 0 }

pub data Entry { position: Position, command: Command }

// The customer whose details this entry holds, if it holds any.
pub fn Entry.customer(self) -> CustomerId? {
  if @command is :order(_, some(buyer)) { buyer.customer } else { none }
}

// Whether this entry holds the details of any of these customers.
pub fn Entry.exposes(self, customers: Set<CustomerId>) -> Bool {
  claim result == (@command is :order(_, some(buyer)) and customers.has(buyer.customer))

  @customer() is some(customer) and customers.has(customer)
}

// Whether none of these entries holds the details of any of these customers.
pub spec fn is_free_of(entries: [Entry], customers: Set<CustomerId>) -> Bool {
  every entry in entries {
    not (entry.command is :order(_, some(buyer)) and customers.has(buyer.customer))
  }
}

// Whether `after` is `before`, or is the same order of an erased customer with just its buyer gone.
pub spec fn is_intact(before: Entry, after: Entry, erased: Set<CustomerId>) -> Bool {
  if after == before { return true }
  :order(amount, some(buyer)) = before.command else return false
  erased.has(buyer.customer)
    and after.position == before.position
    and after.command is :order(kept, none)
    and kept == amount
}

// The same for each entry of a file, with none added, dropped or moved.
pub spec fn are_intact(before: [Entry], after: [Entry], erased: Set<CustomerId>) -> Bool {
  after.size == before.size
    and every at in 0..before.size { is_intact(before[at], after[at], erased) }
}

// Whether one of these entries is this customer's erasure.
pub spec fn has_erasure(entries: [Entry], customer: CustomerId) -> Bool {
  any entry in entries { entry.command is :erase(named) and named == customer }
}

pub spec fn has_change(entries: [Entry], change: Change) -> Bool {
  any entry in entries { entry.command is :change(made) and made == change }
}

// Returns the entry as it may be stored or sent once these customers have been erased.
pub fn Entry.screened(self, erased: Set<CustomerId>) -> Entry {
  claim not result.exposes(erased)
  claim is_intact(self, result, erased)

  if @exposes(erased) and @command is :order(amount, _) {
    return Entry { position: @position, command: :order(amount, none) }
  }

  self
}

pub fn screen(entries: [Entry], erased: Set<CustomerId>) -> List<Entry> {
  claim is_free_of(result, erased)
  claim are_intact(entries, result, erased)

  entries.map(entry => entry.screened(erased))
}

// The anonymous totals. The sum is wider than an amount, so that it can't overflow.
pub data Totals { orders: Int, cents: i128 }

pub spec fn orders_in(entries: [Entry]) -> Int {
  entries.sum(entry => if entry.command is :order(_, _) { 1 } else { 0 })
}

pub spec fn cents_in(entries: [Entry]) -> Int {
  entries.sum(entry => if entry.command is :order(amount, _) { amount.units } else { 0 })
}

// No blanking changes the totals.
pub proof fn blanking_keeps_totals(before: [Entry], after: [Entry], erased: Set<CustomerId>) {
  require are_intact(before, after, erased)
  claim orders_in(after) == orders_in(before) and cents_in(after) == cents_in(before)
}

pub fn Totals.of(entries: [Entry]) -> Totals {
  claim result.orders == orders_in(entries) and result.cents == cents_in(entries)

  var totals = Totals { orders: 0, cents: 0 }
  for entry in entries {
    if entry.command is :order(amount, _) {
      totals.orders += 1
      totals.cents += amount.units
    }
  }

  totals
}

pub fn Totals.amount_text(self) -> Text { "{@cents / 100}.{Int(@cents % 100).zero_pad(2)}" }
