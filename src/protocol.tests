expect parse_hello("HELLO sighter abc") == Hello { role: :sighter, token: "abc" }
expect parse_hello("HELLO skipper abc") fails :bad
expect parse_hello("PING") fails :unknown

expect parse("ENTER gbr-42 1.025") == :enter("GBR-42", 1.025)
expect parse("") fails :unknown
expect parse("HOIST GBR42") fails :unknown
expect parse("ENTER GBR42") fails :bad
expect parse("ENTER GBR_42 1") fails :bad
expect parse("ENTER ABCDEFGHIJKLMNOPQ 1") fails :bad

test "a rating is refused if it's out of range or would have to be rounded" {
  rating = each("0", "-1", "1000.000001", "1.0000005", "fast")
  expect parse("ENTER GBR42 {rating}") fails :bad
}
