// Customers and entries that the tests share.
import ./entries { Amount, Buyer, Command, CustomerId, Entry, Position }

pub const ada = CustomerId(1)
pub const bo = CustomerId(2)

pub fn order_by(customer: CustomerId, amount: Amount = 5) -> Command {
  :order(amount, Buyer { customer, details: "details of {Int(customer)}" })
}

pub fn blank_order(amount: Amount = 5) -> Command { :order(amount, none) }

pub fn entry(number: Int, take command: Command, term: Int = 1) -> Entry {
  Entry { position: Position { number, term }, command }
}
