// What the service learns about the shop. Each event is kept in a log, in the order that it came.
part proofs/addresses, proofs/blanks

import json { Json }
import unicode
import server/store
import ./measures { named_in }
import ./stopwatch { Reading }

// An event's place in the log, counting from 0. It settles what came first, whatever the clock
// says.
pub type Position = Int

// The shop's name for an account or a means of payment.
pub type Id = Text where 1 <= it.size <= 200

// An order's id also has to work in a URL's path, or the order could never be labeled.
pub type OrderId = Text
  where 1 <= it.size <= 200 and fits_in_path(it),
    "must have 1 to 200 bytes, with no control character, and no part that's only dots"

fn fits_in_path(id: Str) -> Bool {
  id.bytes.all(byte => byte >= ' ' and byte != 127)
    and id.split_in(ascii_set(`/\;`)).all(part => part != "." and part != "..")
}

// A placeholder such as "-" is refused, since it would link everyone who sent it.
pub type Address = Text
  where it.size <= 1_000 and it.chars.any(c => unicode.is_letter(c) or unicode.is_digit(c)),
    "must have a letter or a digit, and at most 1000 bytes"

// Case, spacing, commas and full stops make no difference to an address, except that between two
// digits a run of them is one break. Invisible characters never do. These keys are saved, so if
// they change, both of State's Histories need new names in state/saved_names.stet, and the keys of
// Marks need a new version. A test in events.tests fails if any key changes.
pub fn address_key(address: Str) -> Text {
  // Gaps go first, so that one can't keep an accent from joining its letter.
  with_plain_i(unicode.name_key(close_gaps(address)))
}

const dot_above = '\u{307}'

// Turkish pairs İ with i and I with ı, and other languages pair I with i, so all four are one
// letter. In the lower case of a name's key, İ is an i with a dot above.
fn with_plain_i(take key: Text) -> Text {
  if not key.contains("ı") and not key.contains("\u{307}") { return key }

  var plain = "", is_on_i = false
  for c in unicode.nfd(key.replace("ı", "i")).chars {
    if is_on_i and c == dot_above { continue }
    plain.push_char(c)
    is_on_i = c == 'i' or (is_on_i and is_stored_before_dot(c))
  }

  unicode.nfc(plain)
}

// Unicode puts some accents, such as those below a letter, between that letter and its dot.
fn is_stored_before_dot(c: Char) -> Bool { unicode.nfd("{dot_above}{c}") == "{c}{dot_above}" }

fn is_invisible(c: Char) -> Bool {
  unicode.is_default_ignorable(c) or (unicode.category(c) is :control and not c.is_space())
}

// An invisible character is skipped, so it neither makes a break nor hides one.
fn close_gaps(address: Str) -> Text {
  claim result.char_list() == without_gaps(visible(address.char_list()))

  var kept = "", follows_digit = false, follows_gap = false
  spec var done: [Char] = []
  for c in address.chars {
    invariant visible(address.char_list()) == done + visible(_rest.char_list())
    invariant kept.char_list() == without_gaps(done)
    invariant follows_digit == ends_in_digit(without_gaps(done))
    invariant follows_gap == ends_in_gap(done)

    if is_invisible(c) { continue }
    proof one_more_char(done, c)
    spec done = done + [c]
    if c.is_space() or c is ',' | '.' {
      follows_gap = true
      continue
    }

    is_digit = unicode.is_digit(c)
    if follows_digit and follows_gap and is_digit { kept.push(' ') }
    kept.push_char(c)
    follows_digit = is_digit
    follows_gap = false
  }

  kept
}

pub type Cents = Int where 0 <= it <= 100_000_000_000

// An order as the checkout sends it. A download has no address, and an invoice has no token.
pub data Order is Json {
  id: OrderId,
  account: Id,
  amount_cents: Cents,
  address: Address? = none,
  payment_token: Id? = none,
}

// An order's details are the fields that can link it to others. Each kind has the name of its
// field. The names and the codes are saved in keys, so they must never change.
pub table DetailKind | code: u8 {
  account            | 1
  address            | 2
  payment_token      | 3
}

// A Mark's kind used to be saved as a Scope, though no Mark ever had one of these two.
pub DetailKind is store.Row { removed = ["order", "group"] }

claim DetailKind.account.name == "account"
  and DetailKind.address.name == "address"
  and DetailKind.payment_token.name == "payment_token"

// An account, an address's key or a payment token.
pub type Detail = (DetailKind, Text)

// Which of an order's details are public.
pub data PublicFields { address: Bool = false, payment_token: Bool = false }

// A new order can't have a blank detail. The types allow one, since stored orders may have it, and
// so may their repeats.
pub fn Order.blank_detail(self) -> DetailKind? {
  claim if result is some(kind) { @is_blank_at(kind) } else { not @has_blank() }

  if is_blank(@account) { return :account }
  if @address is some(address) and not has_visible_letter_or_digit(address) { return :address }
  if @payment_token is some(token) and is_blank(token) { return :payment_token }
  none
}

fn is_blank(text: Str) -> Bool { text.chars.all(c => c.is_space() or is_invisible(c)) }

fn has_visible_letter_or_digit(text: Str) -> Bool {
  text.chars.any(c => (unicode.is_letter(c) or unicode.is_digit(c)) and not is_invisible(c))
}

// `at` is what the clock said. Orders that earlier releases stored have no reading.
pub data Arrival { order: Order, at: Moment, reading: Reading? = none }

pub type Verdict = honest | fraudulent

// What a reviewer found out about an order. A later label replaces it.
pub data Label is Json { verdict: Verdict, reviewer: Text, at: Moment }

// It may be blank, since some stored orders' addresses are.
pub type MarkedAddress = Text where 1 <= it.size <= 1_000

// An analyst's request to make some details public, so that they link nobody, or to undo that.
pub data Marking {
  is_public: Bool,
  addresses: List<MarkedAddress> = [],
  payment_tokens: List<Id> = [],
}

// The addresses and then the tokens, as they were given.
pub fn Marking.values(self) -> List<Text> {
  @addresses.map(it => Text(it)) + @payment_tokens.map(it => Text(it))
}

// One for each of those values.
pub fn Marking.details(self) -> List<Detail> {
  claim result == named_in(self)

  @addresses.map(it => (DetailKind.address, address_key(it)))
    + @payment_tokens.map(it => (DetailKind.payment_token, Text(it)))
}

pub type Event =
  | ordered(Arrival)
  | labeled(order: Position, label: Label)
  | marked(marking: Marking, analyst: Text, at: Moment)

pub data LogIndexes { order_id: store.Index<Text> }

pub LogIndexes is store.Indexes<Position, Event> {
  fn add_keys(edit self, _position: Position, event: Event) {
    if event is :ordered(arrival) { @order_id.add_unique(arrival.order.id) }
  }
}

pub type EventLog = store.Table<Position, Event, store.InMemory, LogIndexes>
