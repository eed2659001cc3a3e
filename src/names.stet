// The short texts that callers send.

// A person's name, or a shop's own word for something, such as a customer, a SKU or a payment.
pub type Name = Text
  where 1 <= it.char_count() <= 100 and is_printable(it), "must be 1 to 100 printable characters"

fn is_printable(text: Str) -> Bool {
  not text.char_list().all(char => char.is_space()) and not text.char_list().any(char => char < ' ')
}

pub fn is_capitals(text: Str) -> Bool { text.bytes.all(byte => byte is 'A'..='Z') }

expect Name.of("Zoë Ng") is not none
expect Name.of(each("", " ", "a\nb", "a\u{0}")) is none
