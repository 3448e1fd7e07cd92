// Which addresses are the same. These stop at `unicode.name_key`, which has no claims.
part of events

spec fn is_visible(c: Char) -> Bool {
  not unicode.is_default_ignorable(c) and if unicode.category(c) is :control { c.is_space() }
}

spec fn visible(chars: [Char]) -> [Char] { chars.filter(c => is_visible(c)) }

// Adding or removing invisible characters never makes an address a different one.
pub proof fn invisible_characters_are_ignored(a: Str, b: Str) {
  require visible(a.char_list()) == visible(b.char_list())
  claim address_key(a) == address_key(b)

  same_chars_same_text(close_gaps(a), close_gaps(b))
}

spec fn is_gap(c: Char) -> Bool { c.is_space() or c == ',' or c == '.' }
spec fn is_digit_char(c: Char) -> Bool { not is_gap(c) and unicode.is_digit(c) }
spec fn ends_in_gap(chars: [Char]) -> Bool { chars.last() is some(c) and is_gap(c) }
spec fn ends_in_digit(chars: [Char]) -> Bool { chars.last() is some(c) and is_digit_char(c) }

spec fn without_gaps(chars: [Char]) -> [Char] {
  claim not ends_in_gap(result)
  claim if not ends_in_gap(chars) { result.last() == chars.last() }

  last = chars.last() else return []
  earlier = chars[..chars.size - 1]
  kept = without_gaps(earlier)
  if is_gap(last) { return kept }
  is_break = ends_in_digit(kept) and ends_in_gap(earlier) and is_digit_char(last)
  if is_break { kept + [' '] + [last] } else { kept + [last] }
}

proof fn one_more_char(chars: [Char], c: Char) {
  spec kept = without_gaps(chars)
  spec is_break = ends_in_digit(kept) and ends_in_gap(chars) and is_digit_char(c)
  claim without_gaps(chars + [c])
    == if is_gap(c) { kept } else if is_break { kept + [' '] + [c] } else { kept + [c] }
}

spec fn splits_a_number(before: [Char], after: [Char]) -> Bool {
  ends_in_digit(before) and after.first() is some(c) and is_digit_char(c)
}

// Adding a gap never makes an address a different one, unless it splits a number. Read backwards,
// the same goes for removing one.
pub proof fn a_gap_is_ignored(a: Str, b: Str, before: [Char], gap: Char, after: [Char]) {
  require a.char_list() == before + after, b.char_list() == before + [gap] + after
  require is_gap(gap), not splits_a_number(visible(before), visible(after))
  claim address_key(a) == address_key(b)

  adding_a_gap(visible(before), gap, visible(after))
  same_chars_same_text(close_gaps(a), close_gaps(b))
}

proof fn same_chars_same_text(a: Str, b: Str) {
  require a.char_list() == b.char_list()
  claim a == b

  utf8_back(a, b)
}

proof fn adding_a_gap(before: [Char], gap: Char, after: [Char]) {
  require is_gap(gap), not splits_a_number(before, after)
  decreases after.size
  claim without_gaps(before + [gap] + after) == without_gaps(before + after)

  one_more_char(before, gap)
  if after.last() is some(last) {
    middle = after[..after.size - 1]
    adding_a_gap(before, gap, middle)
    one_more_char(before + middle, last)
    one_more_char(before + [gap] + middle, last)
    prove before + after == before + middle + [last]
    prove before + [gap] + after == before + [gap] + middle + [last]
  }
}

// Each character that isn't a gap, and whether it's a digit that comes straight after another.
spec fn reading(chars: [Char]) -> [(Char, Bool)] {
  last = chars.last() else return []
  earlier = chars[..chars.size - 1]
  if is_gap(last) { return reading(earlier) }
  reading(earlier) + [(last, is_digit_char(last) and ends_in_digit(earlier))]
}

// Closing the gaps never confuses addresses that differ in another visible character, or in where a
// number is split.
pub proof fn only_gaps_are_ignored(a: Str, b: Str) {
  claim if close_gaps(a) == close_gaps(b) {
    reading(visible(a.char_list())) == reading(visible(b.char_list()))
  }

  // Each reads just as it does with its gaps closed.
  reading_is_kept(visible(a.char_list()))
  reading_is_kept(visible(b.char_list()))
}

proof fn reading_is_kept(chars: [Char]) {
  decreases chars.size
  claim reading(without_gaps(chars)) == reading(chars)

  last = chars.last() else return
  earlier = chars[..chars.size - 1]
  kept = without_gaps(earlier)
  reading_is_kept(earlier)
  reading_one_more(kept, ' ')
  reading_one_more(kept, last)
  reading_one_more(kept + [' '], last)
}

proof fn reading_one_more(chars: [Char], c: Char) {
  claim reading(chars + [c])
    == if is_gap(c) {
      reading(chars)
    } else {
      reading(chars) + [(c, is_digit_char(c) and ends_in_digit(chars))]
    }
}
