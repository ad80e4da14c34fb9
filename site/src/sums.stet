// What the page adds up from the bills that it's sent.
import ../../share/money { Cents }
import ../../src/billing { Bill }
import ../../src/books { Book }

pub fn bills_in(book: Book) -> List<Bill> { book.lines.map(line => line.bill) }

pub fn total_of(book: Book) -> Cents { book.lines.sum(line => line.bill.amount) }

// Whether a payment can be recorded for this bill now.
pub fn is_payable(bill: Bill) -> Bool { bill.standing is :due | :part_paid }

// What's left on these bills, leaving out those that are waiting for a count.
pub fn to_collect(bills: [Bill]) -> Cents { bills.filter(is_payable).sum(bill => bill.left) }
