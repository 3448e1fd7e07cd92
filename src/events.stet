// What the service learns about the shop. Each event is kept in a log, in the order that it came.
import json { Json }
import unicode

// An event's place in the log, counting from 0. It settles what came first, whatever the clock
// says.
pub type Position = Int

// The shop's name for an order, an account or a means of payment.
pub type Id = Text where 1 <= it.size <= 200

// A placeholder such as "-" is refused, since it would link everyone who sent it.
pub type Address = Text
  where it.size <= 1_000 and it.chars.any(c => unicode.is_letter(c) or c.is_digit()),
    "must have a letter or a digit, and at most 1000 bytes"

pub type Cents = Int where 0 <= it <= 100_000_000_000

// An order as the checkout sends it. A download has no address, and an invoice has no token.
pub data Order is Json {
  id: Id,
  account: Id,
  amount_cents: Cents,
  address: Address? = none,
  payment_token: Id? = none,
}

pub data Arrival { order: Order, at: Moment }

pub type Event = ordered(Arrival)
