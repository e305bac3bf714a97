// Customers, entries and helpers that the tests share.
import ./cluster { Cluster }
import ./entries { Amount, Buyer, Command, CustomerId, Entry, Position }
import ./runner
import ./script

pub const ada = CustomerId(1)
pub const bo = CustomerId(2)

pub fn order_by(customer: CustomerId, amount: Amount = 5) -> Command {
  :order(amount, Buyer { customer, details: "details of {Int(customer)}" })
}

pub fn blank_order(amount: Amount = 5) -> Command { :order(amount, none) }

pub fn entry(number: Int, take command: Command, term: Int = 1) -> Entry {
  Entry { position: Position { number, term }, command }
}

// Runs a script whose lines are separated by semicolons.
pub fn cluster_after(lines: Str) -> Cluster {
  outcome = runner.run(script.parse(lines.replace(";", "\n")))
  expect outcome.violation is none
  outcome.cluster
}

pub fn output_of(lines: Str) -> Text { cluster_after(lines).journal }
