test "a time is named by its bar and beat" {
  expect "{Meter {}.position(0)}" == "bar 1, beat 1"
  expect "{Meter {}.position(6 * beat + beat / 2)}" == "bar 2, beat 3 + 1/2"
}

test "a pickup ends bar 0" {
  waltz = Meter { beats_per_bar: 3, pickup: beat }
  expect "{waltz.position(0)}" == "bar 0, beat 3"
  expect "{waltz.position(beat)}" == "bar 1, beat 1"
}

test "a pickup that is longer than a bar begins before bar 0" {
  long = Meter { pickup: 5 * beat }
  expect "{long.position(0)}" == "bar -1, beat 4"
  expect "{long.position(beat)}" == "bar 0, beat 1"
}

fn eighths(start: u8, end: u8) -> Span {
  Span { start: Int(start) * beat / 2, end: Int(end) * beat / 2 }
}

test "an accent depends on where the note ends" {
  common = Meter {}
  expect common.is_accented(eighths(0, 8))
  expect common.is_accented(eighths(4, 6)) and not common.is_accented(eighths(4, 8))
  expect common.is_accented(eighths(2, 3)) and not common.is_accented(eighths(2, 4))
  expect not common.is_accented(eighths(1, 2))
  expect not Meter { beats_per_bar: 3 }.is_accented(eighths(2, 4))
}

test "among sixteenths, the one on the half beat is accented" {
  expect Meter {}.is_accented(Span { start: beat / 2, end: 3 * beat / 4 })
  expect not Meter {}.is_accented(Span { start: beat / 4, end: beat / 2 })
}

test "a note that is held through a stronger beat is accented" {
  expect Meter {}.is_accented(each(eighths(4, 12), eighths(2, 6), eighths(1, 3), eighths(2, 8)))
  expect Meter {}.is_accented(Span { start: 3 * beat / 4, end: 5 * beat / 4 })
}

test "the later notes of a triplet are unaccented" {
  expect not Meter {}.is_accented(Span { start: beat / 3, end: 2 * beat / 3 })
  expect not Meter {}.is_accented(Span { start: 2 * beat / 3, end: beat })
}

test "the bar line before a time is never that time, and may come before a pickup" {
  waltz = Meter { beats_per_bar: 3, pickup: beat }
  expect waltz.bar_line_before(each(beat + 1, 4 * beat)) == beat
  expect waltz.bar_line_before(each(1, beat)) == -2 * beat
}
