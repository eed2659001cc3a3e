// Where an order is delivered.
import json { Json }
import sql { Row }
import unicode
import ./names { Name }

type Country = Text where it.size == 2 and names.is_capitals(it), "must be two capital letters"

pub data Address is Json, Row {
  recipient: Name,
  line1: Name,
  line2: Name?,
  city: Name,
  region: Name?,
  postal_code: Name?,
  country: Country,
}

// Whether every part is the same, apart from case, spacing and the dot of an i.
pub fn Address.agrees_with(self, other: Address) -> Bool {
  claim result == is_same_place(self, other)

  @country == other.country and @spelling() == other.spelling()
}

pub spec fn is_same_place(one: Address, other: Address) -> Bool {
  one.country == other.country
    and reads_alike(one.recipient, other.recipient)
    and reads_alike(one.line1, other.line1)
    and reads_alike(one.line2 else "", other.line2 else "")
    and reads_alike(one.city, other.city)
    and reads_alike(one.region else "", other.region else "")
    and postal_key(one.postal_code else "") == postal_key(other.postal_code else "")
}

spec fn reads_alike(one: Str, other: Str) -> Bool { key(one) == key(other) }

// However often goods are combined, and in whichever direction, their address can't drift.
pub proof fn agreement_carries_over(first: Address, second: Address, third: Address) {
  claim is_same_place(first, first)
  claim is_same_place(first, second) == is_same_place(second, first)
  claim if is_same_place(first, second) and is_same_place(second, third) {
    is_same_place(first, third)
  }
}

fn Address.spelling(self) -> List<Text> {
  // This names every field, so that one that's added can't be left out of the comparison.
  Address { recipient, line1, line2, city, region, postal_code, country: _ } = self
  parts: List<Text> = [recipient, line1, line2 else "", city, region else ""]
  parts.map(part => key(part)) + [postal_key(postal_code else "")]
}

// ## Evening out one part
// The claims share these functions, so they're only tested.

fn key(part: Str) -> Text { with_plain_i(folded(part)) }
fn postal_key(code: Str) -> Text { with_plain_i(folded(code).replace(" ", "")) }

// Evens out case, spacing and how accents were typed.
fn folded(part: Str) -> Text { unicode.name_key(unicode.words(part).join(" ")) }

const dot_above: Char = '\u{307}'

// Turkish pairs i with İ and ı with I, where other languages pair i with I, so all four count as
// one letter. Folding keeps ı, and turns İ into an i and a separate dot.
fn with_plain_i(folded_text: Str) -> Text {
  var plain = "", is_after_i = false
  for char in unicode.nfd(folded_text.replace("ı", "i")).chars {
    if is_after_i and char == dot_above { continue }
    is_after_i = char == 'i' or (is_after_i and is_clear_of_dot(char))
    plain.push_char(char)
  }

  plain
}

// Whether this is an accent that reads the same before or after the dot, as one below the letter
// does. Normalizing puts those between an i and its dot.
fn is_clear_of_dot(char: Char) -> Bool {
  unicode.nfd("{char}{dot_above}") == unicode.nfd("{dot_above}{char}")
}
