import ./kinds { Kind, Price }
import ./ledger { Ledger, Trade }

// Even a test has to stage a theft and a ransom to get hold of a Trade.
pub fn trade_of(kind: Kind, price: Price) -> Trade {
  var books = Ledger()
  _ = books.hand_out(0, kind)
  books.deliver(0, price)
  _ = books.carry(:stall(0), :visitor(0), price)
  _ = books.pass(0, :monkey(0))
  books.exchange(0, 0, price) else panic("the visitor can pay")
}
