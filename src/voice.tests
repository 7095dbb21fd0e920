import ./notation { parse_notes, parse_range, parse_slots }

test "a pin outside the range is refused" {
  expect Voice("alto", parse_range("G3 C5"), parse_slots("G3 ? C5")).slots.size == 3
  expect Voice(
    "alto",
    parse_range("G3 C5"),
    parse_slots("G3 ? {each("F#3", "C#5")}"),
  ) fails PinOutOfRange { voice: "alto", index: 2 }
}

test "notes that overlap or are out of order are refused" {
  tune = each(parse_notes("C4 D4").reversed(), parse_notes("C4:2") + parse_notes("r D4"))
  expect Voice.melody(tune) fails OutOfOrder { line: "melody", index: 1 }
  expect Voice.following("alto", full_range, tune) fails OutOfOrder { line: "alto", index: 1 }
  expect Voice("alto", full_range, tune.map(note => Slot.pinned(note))) fails OutOfOrder { .. }
}
