import random
import ./samples { pick }

test "pitches are read with their accidentals and octaves" {
  expect ["C4", "F#4", "Bb3", "Cb4", "F##2", "C-1", "G9"].map(name => parse_pitch(name))
    == [60, 66, 58, 59, 43, 0, 127]
  expect parse_pitch(
    each("", "C", "H4", "G#9", "Cb-1", "C#b4", "é4", "C9223372036854775807")
  ) fails :bad_pitch(_)
}

test "a length holds until the next one, and a rest leaves a gap" {
  expect parse_notes("C4 D4:1/2 r | E4").map(note => (note.pitch, note.span.start, note.span.end))
    == [(60, 0, 480), (62, 480, 720), (64, 960, 1200)]
}

test "a bar line is ignored, even if it touches a note or is doubled" {
  expect parse_notes(each("C4:2 D4|E4", "|C4:2| D4 E4|", "C4:2 D4 | E4 ||"))
    == parse_notes("C4:2 D4 E4")
}

test "any run of spaces and bar lines just parts two words" (seed: u64) {
  var rng = random.new(seed), plain = "", barred = ""
  for _ in 0..rng.below(8) {
    word = pick(edit rng, ["C4", "Bb3:2", "F#4:1/2", "r", "r:3", "?", "?:3/2"])
    plain.add("{word} ")
    barred.add(word)
    for _ in 0..=rng.below(3) { barred.add(pick(edit rng, ["|", "|", " ", "\t", "\r\n"])) }
  }

  expect parse_slots(each("", "|") + barred) == parse_slots(plain)
}

test "a length has to be a positive whole number of ticks" {
  length = each("", "0", "-1", "1/0", "-1/-1", "1/7", "1.5", "9223372036854775807")
  expect parse_notes("C4:{length}") fails :bad_length(_)
  expect parse_notes("C4:100000000000000 D4") fails :bad_length("D4")
}

test "only a rhythm may have open slots" {
  expect parse_slots("? C4") is [:open(_), :pinned(Note { pitch: 60, .. })]
  expect parse_notes("? C4") fails :bad_pitch("?")
}

test "a chart is timed like a tune, and the bass is the root unless a slash gives another" {
  chords = parse_chart("G:2 D7/F# | Em:1 r Am|Am").chords
  expect chords.map(chord => (chord.root, chord.quality, chord.bass))
    == [(7, :major, 7), (2, :dominant_seventh, 6), (4, :minor, 4), (9, :minor, 9), (9, :minor, 9)]

  expect chords.map(chord => chord.span)
    == parse_notes("C4:2 C4 | C4:1 r C4|C4").map(note => note.span)
  expect parse_chart(each("", "r:4 |")) == Chart {}
}

test "a root or a bass may have one accidental" {
  expect parse_chart("Cb B# Bb F#m/Db").chords.map(chord => (chord.root, chord.bass))
    == [(11, 11), (0, 0), (10, 10), (6, 1)]
}

test "a chart with an unknown symbol, a foreign bass or a bad length is refused" {
  symbol =
    each("H7", "Csus4", "c", "C##", "Bbb", "C4", "?", "é", "C/", "/C", "C/Em", "C/E/G", "r/C")
  expect parse_chart("G {symbol}:2") fails BadNotation.bad_chord(named) and named == symbol
  expect parse_chart("C/D") fails BadChart.foreign_bass(0)
  expect parse_chart("C:0") fails BadNotation.bad_length("C:0")
}

test "a range runs from low to high" {
  expect parse_range("E2 C4") == Range { low: 40, high: 60 }
  expect parse_range(each("C4 E2", "C4", "C2 C3 C4")) fails :bad_range(_)
}

test "what is written reads back the same" (events: List<(Pitch, u16, u16)>, spelling: Spelling) {
  var notes = List<Note>(), now = 0
  for (pitch, rest, length) in events {
    start = now + rest
    now = start + length + 1
    notes.push(Note { pitch, span: Span { start, end: now } })
  }

  expect parse_notes(format_notes(notes, spelling)) == notes
}

expect format_notes(parse_notes("A#3:2 r:2 C4:3/2"), :flats) == "Bb3:2 r C4:3/2"
expect format_notes(parse_notes("C4 D4").reversed(), :flats) fails OutOfOrder { index: 1, .. }
