// With no quantity the whole line goes, so nothing that's sent as one may be read as none.
test "whatever is sent as a quantity is read as just that, or refused" (value: json.Sample) {
  sent = json.encode(value.tree())
  if json.try_decode<Pick>("\{\"line\":1,\"quantity\":{sent}}") is some(pick) {
    expect pick.quantity is some(units) and sent.to_float() == F64(units)
  } else {
    expect not (sent.to_int() is some(units) and 1 <= units <= 1_000_000)
  }
}
