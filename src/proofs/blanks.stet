// Which accounts, tokens and addresses are blank, and so can't tell one customer from another.
part of events

spec fn shows_something(text: Str) -> Bool {
  any c in text.char_list() { is_visible(c) and not c.is_space() }
}

spec fn shows_letter_or_digit(text: Str) -> Bool {
  any c in text.char_list() {
    is_visible(c) and (unicode.is_letter(c) or unicode.is_digit(c))
  }
}

// The detail of this kind holds nothing of its own, so it would link everyone who sent it.
pub spec fn Order.is_blank_at(self, kind: DetailKind) -> Bool {
  match kind {
    :account => not shows_something(@account)
    :address => @address is some(address) and not shows_letter_or_digit(address)
    :payment_token => @payment_token is some(token) and not shows_something(token)
  }
}

pub spec fn Order.has_blank(self) -> Bool {
  @is_blank_at(:account) or @is_blank_at(:address) or @is_blank_at(:payment_token)
}
