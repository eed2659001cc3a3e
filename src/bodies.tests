// The JSON that tests send to split, move and cancel. It's built apart from the service's own
// types, so that it can say what they would refuse.
import json

pub const cancel_everything: Str = `{"reason":"other"}`

// One of a body's `lines`.
pub fn units(line: Int, quantity: Int) -> Text {
  json.object().int("line", line).int("quantity", quantity).finish()
}

// One of a body's `lines`, with no quantity.
pub fn whole_line(line: Int) -> Text { json.object().int("line", line).finish() }

pub fn split(lines: [Text]) -> Text { json.object().raw_list("lines", lines).finish() }

// `address` is JSON.
pub fn split_to(lines: [Text], address: Str) -> Text {
  json.object().raw_list("lines", lines).raw("address", address).finish()
}

pub fn move(lines: [Text], to: Str) -> Text {
  json.object().raw_list("lines", lines).text("to", to).finish()
}

pub fn cancel(lines: [Text], reason: Str = "other") -> Text {
  json.object().text("reason", reason).raw_list("lines", lines).finish()
}
