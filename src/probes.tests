test parse_line {
  "17 ok"                  => Line { number: 17, is_lost: false }
  " 0\tlost  # rain"       => Line { number: 0, is_lost: true }
  "9223372036854775807 ok" => Line { number: Int.max_value(), is_lost: false }
  ""                       => none
  "  # 17 ok"              => none
}

test "a line that can't be understood is refused" {
  expect parse_line(each("17", "ok", "17 ok 18 ok", "17,ok")) fails :bad_shape
  expect parse_line(each("-1 ok", "+1 ok", "1.5 ok", "9223372036854775808 ok")) fails :bad_number
  expect parse_line(each("17 lo", "17 OK", "17 0")) fails :bad_result
}

test "a comment that ends with CR alone doesn't swallow the next lines" {
  expect parse_line(each("1 ok # a\r2 lost\r3 lost\r", "# restarted\r2 lost")) fails :bad_ending
  expect parse_line(each("1 ok # a\r", "1 ok # a\r \r")) == Line { number: 1, is_lost: false }
}

// With so few numbers, most generated logs have repeats.
type FewNumbers = Int where 0 <= it < 8

test "merging agrees with looking up each number in turn" (drawn: List<(FewNumbers, Bool)>) {
  var expected = List<Probe>(), late_replies = 0
  for number in 0..8 {
    has_reply = drawn.has((number, false))
    has_loss = drawn.has((number, true))
    if has_reply or has_loss { expected.push(Probe { number, is_lost: not has_reply }) }
    if has_reply and has_loss { late_replies += 1 }
  }

  lines = drawn.map(((number, is_lost)) => Line { number, is_lost })
  expect merge(lines) == expected
  expect count_late_replies(lines, expected) == late_replies
}
