fn ok(number: probes.Number) -> Line { Line { number, is_lost: false } }
fn lost(number: probes.Number) -> Line { Line { number, is_lost: true } }

test "a result may change until the log is more than max_late past its probe" {
  (first, second) = each((lost(1), ok(1)), (ok(1), lost(1)))
  expect find([first, ok(601), second], 600) is none
  expect find([first, ok(602), second], 600) == 2
}

test "only the lines between a probe's first line and its first opposite one matter" {
  expect find([ok(900), lost(1), ok(2), ok(1), ok(900)], 600) is none
  expect find([lost(1), ok(1), ok(900), lost(1), ok(1)], 600) is none
  expect find([lost(1), ok(900), ok(2), lost(1), ok(1)], 600) == 4
}

test "the earliest late line is found, and not that of the lowest or the first probe" {
  expect find([lost(1), lost(2), ok(900), ok(2), ok(1)], 600) == 3
}

test "the highest numbers don't overflow" {
  top = Int.max_value()
  expect find([lost(top), ok(0), ok(top)], top) is none
  expect find([lost(0), ok(top), ok(0)], top) is none
  expect find([lost(0), ok(top), ok(0)], top - 1) == 2
}

type FewNumbers = Int where 0 <= it < 6

test "accepted logs that share no probe can be joined in any order, or given twice" (
  log: List<(FewNumbers, Bool)>,
  other_log: List<(FewNumbers, Bool)>,
) {
  // Their numbers interleave, and each log is cut where it would be refused.
  var even = log.map(((number, is_lost)) => Line { number: 2 * number, is_lost })
  var odd = other_log.map(((number, is_lost)) => Line { number: 2 * number + 1, is_lost })
  if find(even, 4) is some(at) { even.truncate(at) }
  if find(odd, 4) is some(at) { odd.truncate(at) }

  for joined in [even + odd, odd + even, even + even, even + odd + odd + even] {
    expect find(joined, 4) is none
  }
}
