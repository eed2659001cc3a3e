// The ids that callers see. They're random, since a row's own id counts every customer's rows.
import clock

// It has 15 digits, which a JavaScript client reads exactly.
pub fn random() -> Int { 100_000_000_000_000 + clock.random_id(900_000_000_000_000) }
