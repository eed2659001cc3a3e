// Where an order is delivered.
import json { Json }
import sql { Row }
import unicode
import ./names { Name }

type Country = Text where it.size == 2 and names.is_capitals(it), "must be two capital letters"

pub data Address is Json, Row {
  recipient: Name,
  line1: Name,
  line2: Name?,
  city: Name,
  region: Name?,
  postal_code: Name?,
  country: Country,
}

// Whether every part is the same, apart from case and spacing.
pub fn Address.agrees_with(self, other: Address) -> Bool {
  claim result == is_same_place(self, other)

  @country == other.country and @spelling() == other.spelling()
}

pub spec fn is_same_place(one: Address, other: Address) -> Bool {
  one.country == other.country
    and reads_alike(one.recipient, other.recipient)
    and reads_alike(one.line1, other.line1)
    and reads_alike(one.line2 else "", other.line2 else "")
    and reads_alike(one.city, other.city)
    and reads_alike(one.region else "", other.region else "")
    and reads_alike(one.postal_code else "", other.postal_code else "")
}

spec fn reads_alike(one: Str, other: Str) -> Bool { folded(one) == folded(other) }

// However often goods are combined, and in whichever direction, their address can't drift.
pub proof fn agreement_carries_over(first: Address, second: Address, third: Address) {
  claim is_same_place(first, first)
  claim is_same_place(first, second) == is_same_place(second, first)
  claim if is_same_place(first, second) and is_same_place(second, third) {
    is_same_place(first, third)
  }
}

fn Address.spelling(self) -> List<Text> {
  // This names every field, so that one that's added can't be left out of the comparison.
  Address { recipient, line1, line2, city, region, postal_code, country: _ } = self
  parts: List<Text> = [recipient, line1, line2 else "", city, region else "", postal_code else ""]
  parts.map(part => folded(part))
}

// Evens out case, spacing and how accents were typed. The claims share this, so it's only tested.
fn folded(part: Str) -> Text { unicode.name_key(unicode.words(part).join(" ")) }
