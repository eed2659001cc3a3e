// Where an order is delivered.
import json { Json }
import sql { Row }
import unicode
import ./names { Name }

type Country = Text where it.size == 2 and names.is_capitals(it), "must be two capital letters"

pub data Address is Json, Row {
  recipient: Name,
  line1: Name,
  line2: Name?,
  city: Name,
  region: Name?,
  postal_code: Name?,
  country: Country,
}

// Whether every part is the same, apart from case and spacing.
pub fn Address.agrees_with(self, other: Address) -> Bool { @spelling() == other.spelling() }

fn Address.spelling(self) -> List<Text> {
  // This names every field, so that one that's added can't be left out of the comparison.
  Address { recipient, line1, line2, city, region, postal_code, country } = self
  parts: List<Text> = [
    recipient,
    line1,
    line2 else "",
    city,
    region else "",
    postal_code else "",
    country,
  ]
  parts.map(part => unicode.name_key(part.words().list().join(" ")))
}
