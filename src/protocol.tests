expect parse_hello("HELLO sighter abc") == Hello { role: :sighter, token: "abc" }
expect parse_hello("HELLO skipper abc") fails :bad
expect parse_hello("PING") fails :unknown
expect parse_hello(concat(["HELLO sighter ", [u8(0xff)]])) fails :unknown

expect parse("ENTER gbr-42 1.025") == :enter("GBR-42", 1.025, none)
expect parse("ENTER gbr-42 1.025 slow") == :enter("GBR-42", 1.025, "SLOW")
expect parse(each("ENTER A 1 J/24", "ENTER A 1 J 24", "RESULTS J/24", "FINISHES J 24")) fails :bad
expect parse("MOVE gbr-42 slow") == :move_boat("GBR-42", "SLOW")
expect parse(each("MOVE", "MOVE A", "MOVE A J/24", "MOVE A 1 SLOW", "MOVE A_1 SLOW")) fails :bad
expect parse("CLASS j-24") == :add_class("J-24")
expect parse(each("CLASS", "CLASS J 24", "CLASS J/24", "CLASS ABCDEFGHIJKLMNOPQ")) fails :bad
expect parse("START 5") == :set_start(5, "MAIN")
expect parse("START 5 slow") == :set_start(5, "SLOW")
expect parse(each("START SLOW", "START SLOW 5", "START 5 J/24", "START 5 J 24")) fails :bad
expect parse("CODE gbr-42 DSQ") == :set_code("GBR-42", :disqualified)
expect parse("CODE clear CLEAR") == :set_code("CLEAR", none)

expect parse(
  each("CODE A", "CODE A XYZ", "CODE A dsq", "CODE A clear", "CODE A DSQ DNF")
) fails :bad

expect parse(each("BOATS J/24", "BOATS J 24", "CLASSES MAIN")) fails :bad
expect parse("SKIP 7") == :skip(7)
expect parse(each("SKIP", "SKIP one", "SKIP 7 GBR1")) fails :bad
expect parse("RETIME 7") == :retime(7)
expect parse(each("RETIME", "RETIME x", "RETIME -7", "RETIME 7 20000")) fails :bad
expect parse("") fails :unknown
expect parse("HOIST GBR42") fails :unknown
expect parse(concat(["CONFIRM 1 GBR1", [u8(0xff)]])) fails :unknown
expect parse("LINE 0 0 9.5 0") fails :bad
expect parse("ENTER GBR42") fails :bad
expect parse("ENTER GBR_42 1") fails :bad
expect parse("ENTER ABCDEFGHIJKLMNOPQ 1") fails :bad

test "a rating is refused if it's out of range or would have to be rounded" {
  rating = each("0", "-1", "1000.000001", "1.0000005", "fast")
  expect parse("ENTER GBR42 {rating}") fails :bad
}

expect parse("BLIP 7 10 1 -2 20 3 4") == :blip(
  7,
  Fix { time: 10, bow: Point { x: 1, y: -2 } },
  Fix { time: 20, bow: Point { x: 3, y: 4 } },
)

test "a line with no length, or a number out of range, is refused" {
  request = each(
    "LINE 5 5 5 5",
    "LINE 0 0 10000000001 0",
    "BLIP -1 10 0 -1 20 0 1",
    "BLIP 99999999999999999999 10 0 -1 20 0 1",
    "BLIP 1 -10 0 -1 20 0 1",
    "BLIP 1 10 0 -1 1000000000000001 0 1",
  )
  expect parse(request) fails :bad
}
