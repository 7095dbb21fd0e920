fn c_major() -> Style { textbook_style(Scale.major(parse_pitch("C4"))) }

test "a bass is written for a tune, and marking it gives the same penalties" {
  tune = parse_notes("C4:2 D4 | E4 G4 | F4 D4 | C4:4")
  bass = Voice("bass", parse_range("F2 D4"), parse_slots("C3:2 ? | ? ? | ? ? | ?:4"))
  :arranged(arrangement) = compose([Voice.melody(tune), bass], c_major()) else panic("a dead end")
  expect format_notes(arrangement.score.lines[1].notes) == "C3:2 B2 C3:1 D3 E3:2 D3 B2 C3:4"
  expect arrangement.marks.penalty() == 11
  expect mark(arrangement.score, c_major()) == arrangement.marks
}

test "a whole hymn is set in four parts, with the tune in the tenor" {
  phrase = "E4:1 E4 F4 G4 | G4 F4 E4 D4 | C4 C4 D4 E4 |"
  (half_close, close) = ("E4:3/2 D4:1/2 D4:2 |", "D4:3/2 C4:1/2 C4:2 |")
  bridge = "D4:1 D4 E4 C4 | D4 E4:1/2 F4 E4:1 C4 | D4 E4:1/2 F4 E4:1 D4 | C4 D4 G3:2 |"
  tune = parse_notes("{phrase} {half_close} {phrase} {close} {bridge} {phrase} {close}")
  voices = [
    Voice.following("soprano", parse_range("C4 G5"), tune),
    Voice.following("alto", parse_range("G3 D5"), tune),
    Voice.melody(tune),
    Voice.following("bass", parse_range("F2 C4"), tune),
  ]

  :arranged(arrangement) = compose(voices, c_major()) else panic("a dead end")
  expect arrangement.score.lines[2] == Line.melody(tune)
  expect arrangement.score.lines.any(line => line.notes.any(note => note.is_passing))
}

test "a refusal says what was wrong" {
  expect "{BadNotation.bad_pitch("H4")}" == `"H4" isn't a pitch from C-1 to G9`
  expect "{OutOfOrder { line: "alto", index: 1 }}"
    == "note 2 of alto starts before note 1 has ended"
  expect "{PinOutOfRange { voice: "alto", index: 0 }}"
    == "note 1 of alto is pinned outside the voice's range"
  expect "{BadNotation.bad_chord("H7")}" == `"H7" isn't a chord such as G, F#m, Bbmaj7 or D7/F#`
  expect "{BadChart.foreign_bass(0)}" == "the bass of chord 1 isn't one of its tones"
  expect "{BadChart.out_of_order(1)}" == "chord 2 starts before chord 1 has ended"
}

expect pitch_name(61) == "C#4" and pitch_name(61, :flats) == "Db4"
