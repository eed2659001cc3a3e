// With no quantity the whole line goes, so nothing that's sent as one may be read as none.
test "whatever is sent as a quantity is read as just that, or refused" (value: json.Sample) {
  sent = json.encode(value.tree())
  line = json.object().int("line", 1).raw("quantity", sent).finish()
  if json.try_decode<AskedLine>(line) is some(asked) {
    expect asked.quantity is some(units) and sent.to_float() == F64(units)
  } else {
    expect not (sent.to_int() is some(units) and 1 <= units <= 1_000_000)
  }
}
