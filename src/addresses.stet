// Where an order is delivered.
import json { Json }
import sql { Row }
import ./names { Name }

type Country = Text where it.size == 2 and names.is_capitals(it), "must be two capital letters"

pub data Address is Json, Row {
  recipient: Name,
  line1: Name,
  line2: Name?,
  city: Name,
  region: Name?,
  postal_code: Name?,
  country: Country,
}
