// Which addresses are the same. These try every short text, and draw longer ones.
import codec
import sha256

type Sort = letter | digit | filler | other

// The characters that the tests' addresses are made of.
table Typed      | text: Str | sort: Sort {
  a              | "a"       | :letter
  capital_a      | "A"       | :letter
  capital_omega  | "Ω"       | :letter
  one            | "1"       | :digit
  two            | "2"       | :digit
  arabic_three   | "٣"       | :digit
  space          | " "       | :filler
  new_line       | "\n"      | :filler
  no_break_space | "\u{a0}"  | :filler
  comma          | ","       | :filler
  full_stop      | "."       | :filler
  hyphen         | "-"       | :other
  accent         | "\u{301}" | :other
}

fn text_of(address: [Typed]) -> Text { address.map(it => it.text).join("") }

fn every_address(max_size: Size) -> List<List<Typed>> {
  var all: List<List<Typed>> = [[]]
  for _ in 0..max_size {
    all = all.flat_map(address => Typed.all.map(next => address + [next]))
    all.push([])
  }

  all
}

// Adding a filler makes another address if it splits a number, and only then. Read backwards, the
// same goes for removing one.
fn check_filler_between(before: [Typed], after: [Typed]) {
  splits_number = before.last()?.sort is some(:digit) and after.first()?.sort is some(:digit)
  without = text_of(before + after)
  for filler in Typed.all.filter(it => it.sort is :filler) {
    with_filler = text_of(before) + filler.text + text_of(after)
    is_same = address_key(with_filler) == address_key(without)
    expect (with_filler, is_same) == (with_filler, not splits_number)
  }
}

test "spacing, commas and full stops only matter where they split a number" {
  for address in every_address(3) {
    for at in 0..=address.size { check_filler_between(address[..at], address[at..]) }
  }
}

test "in a long address, spacing, commas and full stops only matter where they split a number" (
  before: List<Typed>,
  after: List<Typed>,
) {
  check_filler_between(before, after)
}

test "case makes no difference to an address" (address: List<Typed>) {
  text = text_of(address)
  expect address_key(unicode.upper(text)) == address_key(unicode.lower(text))
}

test "addresses that differ in a letter, a digit or where a number is split are never the same" {
  var first_with_key = Map<Text, (Text, List<Text>)>()
  for address in every_address(4) {
    symbols = unicode.lower(text_of(address.filter(it => it.sort is not :filler)))
    numbers = address.split_where(it => it.sort is not :digit).map(run => text_of(run))
    reading = (symbols, numbers.filter(it => not it.is_empty()))
    expect first_with_key.get_or_insert(address_key(text_of(address)), reading) == reading
  }
}

expect address_key("M1 1AA") != address_key("M11AA")
expect address_key("1 High St") != address_key("1 High Street")
expect address_key("Rue d'E\u{301}te\u{301}") == address_key("rue d'été")

// The proofs stop before case and accents are evened out, so these try that on all of Unicode.
fn every_char() -> List<Char> {
  List.filled_by(0x11_0000, n => u32(n)).filter_map(n => Char.of(n))
}

// The controls that aren't white space, and then Default_Ignorable_Code_Point, as Unicode lists it.
const invisible_ranges = [
  (0x0, 0x8),
  (0xe, 0x1f),
  (0x7f, 0x84),
  (0x86, 0x9f),
  (0xad, 0xad),
  (0x34f, 0x34f),
  (0x61c, 0x61c),
  (0x115f, 0x1160),
  (0x17b4, 0x17b5),
  (0x180b, 0x180f),
  (0x200b, 0x200f),
  (0x202a, 0x202e),
  (0x2060, 0x206f),
  (0x3164, 0x3164),
  (0xfe00, 0xfe0f),
  (0xfeff, 0xfeff),
  (0xffa0, 0xffa0),
  (0xfff0, 0xfff8),
  (0x1bca0, 0x1bca3),
  (0x1d173, 0x1d17a),
  (0xe0000, 0xe0fff),
]

fn is_listed_as_invisible(c: Char) -> Bool {
  invisible_ranges.any(((first, last)) => first <= Int(c) <= last)
}

test "no invisible character makes a difference, wherever it stands" {
  address = "12, 3 Rue d'E\u{301}té".char_list()
  key = address_key(address.map(c => "{c}").join(""))
  for hidden in every_char().filter(c => is_listed_as_invisible(c)) {
    for at in 0..=address.size {
      disguised = (address[..at] + [hidden] + address[at..]).map(c => "{c}").join("")
      expect (disguised, address_key(disguised)) == (disguised, key)
    }
  }
}

test "a detail is blank if it has only spacing and invisible characters, or an address no letter" {
  plain = Order { id: "o1", account: "ann", amount_cents: 1 }
  for c in every_char() {
    text = " {c}\u{3164}"
    is_empty = c.is_space() or is_listed_as_invisible(c)
    is_wordless = is_empty or not (unicode.is_letter(c) or unicode.is_digit(c))
    orders = [
      Order { ..plain, account: text },
      Order { ..plain, address: text },
      Order { ..plain, payment_token: text },
    ]

    refused = orders.map(order => order.blank_detail() is not none)
    expect (c, refused) == (c, [is_empty, is_wordless, is_empty])
  }
}

test "no character is dropped but a gap or an invisible one, and no other can pass for a digit" {
  var gaps = 0
  for c in every_char() {
    key = address_key("{c}")
    if key.is_empty() and not is_listed_as_invisible(c) { gaps += 1 }
    if unicode.is_digit(c) or key.chars.any(it => unicode.is_digit(it)) { expect key == "{c}" }
  }

  expect gaps == 25 + 2  // Unicode's white space, the comma and the full stop.
}

test "two characters are only the same if they differ in case, or in how an accent is stored" {
  var first_with_key = Map<Text, Text>()
  for c in every_char() {
    key = address_key("{c}")
    if key.is_empty() { continue }

    // The capital of i is İ in Turkish, and I elsewhere.
    capital = unicode.nfc(unicode.upper(unicode.lower("{c}"))).replace("İ", "I")
    expect (c, first_with_key.get_or_insert(key, capital)) == (c, capital)
  }
}

fn check_every_case_of(text: Str) {
  turkish_upper = unicode.upper(text.replace("i", "İ"))
  turkish_lower = unicode.lower(text.replace("İ", "i").replace("I", "ı"))
  key = address_key(text)
  for other in [unicode.upper(text), unicode.lower(text), turkish_upper, turkish_lower] {
    expect (text, address_key(other)) == (text, key)
  }
}

test "every character is the same in either case, by Turkish rules too" {
  for c in every_char() { check_every_case_of("{c}") }
}

const ways_to_type_i: List<Text> = ["i", "I", "İ", "ı", "i\u{307}", "I\u{307}"]

fn every_mark() -> List<Char> {
  every_char().filter(c => unicode.category(c).label.starts_with("M"))
}

test "every i is the same letter under any accent, and the accent still counts" {
  for mark in every_mark() {
    key = address_key("i{mark}")
    for i in ways_to_type_i { expect (i, mark, address_key("{i}{mark}")) == (i, mark, key) }
    is_ignored = mark == '\u{307}' or is_listed_as_invisible(mark)
    expect (mark, key == address_key("i")) == (mark, is_ignored)
  }
}

test "a dot above counts unless it's directly on an i" {
  for c in every_char().filter(c => unicode.is_letter(c) and not is_listed_as_invisible(c)) {
    // The second kind is an i with an accent below it, as in į.
    is_i = address_key("{c}").ends_with("i") or "ĮįḬḭỊị".contains("{c}")
    expect (c, address_key("{c}\u{307}") == address_key("{c}")) == (c, is_i)
  }
}

// Letters and marks that the rules of case, or of how accents are stored, treat specially.
table Tricky    | text: Str {
  small_i       | "i"
  capital_i     | "I"
  dotless_i     | "ı"
  dotted_i      | "İ"
  i_with_ogonek | "į"
  ligature_fi   | "ﬁ"
  z             | "z"
  dot_above     | "\u{307}"
  dot_below     | "\u{323}"
  acute         | "\u{301}"
  space         | " "
  joiner        | "\u{34f}"
}

test "in a run of special letters, neither case nor how accents are stored matters" (
  address: List<Tricky>,
) {
  text = address.map(it => it.text).join("")
  check_every_case_of(text)
  expect address_key(unicode.nfd(text)) == address_key(unicode.nfc(text))
}

// Keys are saved, and a toolchain with a newer Unicode can change them as well as an edit can. If
// this fails, give both Histories new names in state/saved_names.stet, and the keys of Marks a new
// version, before you update the digest.
test "the keys of addresses are those that the stored counts and marks were saved with" {
  var hash = sha256.Sha256()
  for chars in every_char().chunks(64) {
    hash.add(address_key(chars.map(c => "1 {c}a{c}").join("")))
  }

  expect codec.hex(hash.digest())
    == "4ee13fd76b50b2271d5efce0266c333fc3417a568c1a497d57851aadabebedd0"
}
