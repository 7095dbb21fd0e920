test "a time is named by its bar and beat" {
  expect "{Meter {}.position(0)}" == "bar 1, beat 1"
  expect "{Meter {}.position(6 * beat + beat / 2)}" == "bar 2, beat 3 + 1/2"
}

test "a pickup ends bar 0" {
  waltz = Meter { beats_per_bar: 3, pickup: beat }
  expect "{waltz.position(0)}" == "bar 0, beat 3"
  expect "{waltz.position(beat)}" == "bar 1, beat 1"
}

fn eighths(start: u8, end: u8) -> Span {
  Span { start: Int(start) * beat / 2, end: Int(end) * beat / 2 }
}

test "an accent depends on where the note ends" {
  common = Meter {}
  expect common.is_accented(eighths(0, 8))
  expect common.is_accented(eighths(4, 6)) and not common.is_accented(eighths(4, 8))
  expect common.is_accented(eighths(2, 3)) and not common.is_accented(eighths(2, 4))
  expect not common.is_accented(eighths(1, 2))
  expect not Meter { beats_per_bar: 3 }.is_accented(eighths(2, 4))
}
