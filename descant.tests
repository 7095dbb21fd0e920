// What a user sees, through the package's public names alone.

const c_major = textbook_style(Scale.major(parse_pitch("C4")))
const a_minor = textbook_style(Scale.minor(parse_pitch("A4")))

fn voice_in(name: Str, range: Str, slots: Str) -> Voice {
  Voice(name, parse_range(range), parse_slots(slots))
}

// Composes companions under a tune.
fn harmonized(
  tune: Str,
  companions: [Voice],
  chart: Str = "",
  style: Style = c_major,
  beats_per_bar: u16 = 4,
  tie_repeats: Bool = false,
) -> Outcome {
  options = Options { meter: Meter { beats_per_bar }, chart: parse_chart(chart), tie_repeats }
  compose([Voice.melody(parse_notes(tune))] + companions, style, options)
}

fn arranged(outcome: Outcome) -> Arrangement {
  :arranged(arrangement) = outcome else panic("a dead end")
  arrangement
}

fn stopped(outcome: Outcome) -> DeadEnd {
  :dead_end(stuck) = outcome else panic("no dead end")
  stuck
}

// The companions' lines, and the penalty.
fn summary(outcome: Outcome) -> Text {
  Arrangement { score, marks } = arranged(outcome)
  "{score.lines[1..].map(line => format_notes(line.notes)).join(", ")} for {marks.penalty()}"
}

// Marks some lines in C major. The first is the melody.
fn marks_for(chart: Str, lines: [Str], beats_per_bar: u16 = 4) -> Marks {
  companions = lines[1..].map(text => Line {
    name: "line",
    range: parse_range("C2 C6"),
    notes: parse_notes(text),
  })

  mark(
    Score {
      lines: [Line.melody(parse_notes(lines[0]))] + companions,
      meter: Meter { beats_per_bar },
      chart: parse_chart(chart),
    },
    c_major,
  )
}

fn hard_marks(marks: Marks) -> List<Text> {
  marks.violations.filter(found => found.severity is :hard).map(found => "{found}")
}

// Names the rules that are marked on a beat of the first bar, in alphabetical order.
fn on_beat(marks: Marks, number: Int) -> Text {
  position = Position { bar: 1, beat: number, ticks: 0 }
  marks.violations
    .filter(found => found.position == position)
    .map(found => found.rule)
    .sorted()
    .join(", ")
}

fn old_hundredth() -> (List<Voice>, Style, Options) {
  tune = parse_notes(
    "G4:1 | G4 F#4 E4 D4 | G4 A4 B4 B4 | B4 B4 A4 G4 | C5 B4 A4 G4 | A4 B4 A4 G4 | "
      + "E4 F#4 G4 D5 | B4 G4 A4 C5 | B4 A4 G4:2"
  )

  chart = parse_chart(
    "G:1 | G D Em Bm | Em D G G | G G D Em | C G D Em | D G D G | "
      + "C D7/A G G | G Em D Am/C | G/D D7 G:2"
  )

  voices = [
    Voice.melody(tune),
    Voice.following("alto", parse_range("G3 D5"), tune),
    Voice.following("tenor", parse_range("C3 G4"), tune),
    Voice.following("bass", parse_range("E2 C4"), tune),
  ]

  style = textbook_style(Scale.major(parse_pitch("G4")))
  (voices, style, Options { meter: Meter { pickup: beat }, chart })
}

// Composing

test "a bass is written for a tune, and marking it gives the same penalties" {
  bass = voice_in("bass", "F2 D4", "C3:2 ? | ? ? | ? ? | ?:4")
  outcome = harmonized("C4:2 D4 | E4 G4 | F4 D4 | C4:4", [bass])
  expect summary(outcome) == "C3:2 B2 C3:1 D3 E3:2 D3 B2 C3:4 for 11"
  expect mark(arranged(outcome).score, c_major) == arranged(outcome).marks
}

test "a whole hymn is set in four parts, with the tune in the tenor" {
  phrase = "E4:1 E4 F4 G4 | G4 F4 E4 D4 | C4 C4 D4 E4 |"
  (half_close, close) = ("E4:3/2 D4:1/2 D4:2 |", "D4:3/2 C4:1/2 C4:2 |")
  bridge = "D4:1 D4 E4 C4 | D4 E4:1/2 F4 E4:1 C4 | D4 E4:1/2 F4 E4:1 D4 | C4 D4 G3:2 |"
  tune = parse_notes("{phrase} {half_close} {phrase} {close} {bridge} {phrase} {close}")
  voices = [
    Voice.following("soprano", parse_range("C4 G5"), tune),
    Voice.following("alto", parse_range("G3 D5"), tune),
    Voice.melody(tune),
    Voice.following("bass", parse_range("F2 C4"), tune),
  ]

  score = arranged(compose(voices, c_major)).score
  expect score.lines[2] == Line.melody(tune)
  expect score.lines.any(line => line.notes.any(note => note.is_passing))
}

// Figures that excuse a clash

test "a suspension has to resolve by the next bar line" {
  expect hard_marks(marks_for("", ["E4:4 | B4 | G4 | G4", "C4:12 B3:4"]))
    == ["bar 2, beat 1: unresolved clash"]
  expect hard_marks(marks_for("", ["E4:4 | D4 | D4", "C4:8 B3:4"])) == []
}

test "a suspension still holds when the bass strikes its note again, but not in another octave" {
  marks = marks_for("", ["C5:5 B4:1 | C5:3", "C3:3 | G3:1 G3 G3 | C3:3"], 3)
  expect hard_marks(marks) == [] and marks.penalty() == 36
  expect hard_marks(marks_for("", ["C5:5 B4:1 | C5:3", "C3:3 | G3:1 G2 G2 | C3:3"], 3))
    == ["bar 2, beat 2: unresolved clash"]
}

test "a passing note still passes when the melody strikes its note again" {
  expect hard_marks(marks_for("", ["C5:1 C5 C5 C5 | C5:4", "C3:2 D3 | E3:4"])) == []
}

test "a clash with no excuse is marked at each strike" {
  expect hard_marks(marks_for("", ["C5:4", "C3:1 G3 G3 G3"]))
    == [2, 3, 4].map(number => "bar 1, beat {number}: unresolved clash")
}

test "an excuse doesn't reach back to an earlier strike" {
  marks = marks_for("", ["C5:3 B4:1", "C4:1 G3 G3 G3"])
  expect hard_marks(marks) == ["bar 1, beat 2: unresolved clash"] and marks.penalty() == 48
}

test "a suspension that begins under a chord is still excused after the chord ends" {
  marks = marks_for("C:4 G:1", ["C5:7 B4:1 | C5:4", "C3:4 | G3:1 G3 G3 G3 | C3:4"])
  expect hard_marks(marks) == [] and marks.penalty() == 63
}

// Accents

test "in 9/8, a suspension may fall on beat 4" {
  marks = marks_for("", ["C5:4 B4:2 C5:3", "C3:3 G3 C3"], 9)
  expect hard_marks(marks) == [] and marks.penalty() == 25
}

test "in 12/8, beat 4 is strong among eighths, and weak among dotted quarters" {
  expect hard_marks(marks_for("", ["C5:3 D5:1 E5:2 C5:6", "C3:12"], 12))
    == ["bar 1, beat 4: unresolved clash"]
  expect hard_marks(marks_for("", ["C5:3 D5 E5:6", "C3:12"], 12)) == []
}

test "in 12/8, the sixteenth of a dotted rhythm is weak" {
  silent_night = ["G4:3/2 A4:1/2 G4:1 E4:3", "E4:3/2 F4:1/2 E4:1 C4:3", "C3:6"]
  expect hard_marks(marks_for(each("C:6", ""), silent_night, 12)) == []
  bass = voice_in("bass", "E2 C4", "?:12")
  expect summary(harmonized("C5:3/2 D5:1/2 E5:1 C5:9", [bass], beats_per_bar: 12)) == "C4:12 for 3"
}

test "a suspension may fall on beat 13 of fifteen, which go in threes, but not of sixteen" {
  fifteen = marks_for("", ["C5:13 B4:2 | C5:15", "C3:12 G3:3 | C3:15"], 15)
  expect hard_marks(fifteen) == [] and fifteen.penalty() == 25
  sixteen = marks_for("", ["C5:13 B4:3 | C5:16", "C3:12 G3:4 | C3:16"], 16)
  expect hard_marks(sixteen) == ["bar 1, beat 13: unresolved clash"] and sixteen.penalty() == 25
}

test "the middle of a triplet may pass among eighths, but not among quarters" {
  quarters = marks_for("", ["C5:2/3 D5 E5 C5:2", "C4:4"])
  expect hard_marks(quarters) == ["bar 1, beat 1 + 2/3: unresolved clash"]
  eighths = marks_for("", ["C5:1/3 D5 E5 C5:3", "C4:4"])
  expect hard_marks(eighths) == [] and quarters.penalty() == 3 and eighths.penalty() == 3
}

// Endings

test "an ending counts a bass that comes in after the beat, and one that leaves early" {
  late = marks_for("", ["G4:4 | C5:4", "E4:4 | E4", "C3:4 | r:1 C3:3"])
  expect late.violations.map(found => found.rule) == ["bare fifth", "repeated note"]
  expect late.penalty() == 5
  early = marks_for("", ["C5:4", "E4:4", "C3:1"])
  expect early.violations.map(found => found.rule) == ["bare octave"] and early.penalty() == 3
}

test "a hard rule on endings can be met over a bass that comes in after the beat" {
  var style = c_major
  style.rules.push(Rule.hard("end on an octave", :between(:outer, :closing_outside([0]))))
  voices = [voice_in("alto", "E4 G4", "?:4 | ?"), voice_in("bass", "C3 C3", "?:4 | r:1 ?:3")]
  expect summary(harmonized("G4:4 | C5:4", voices, style: style)) == "E4:4 E4, C3:4 r:1 C3:3 for 5"
}

// Marking against a chart

test "a dominant seventh is no clash, but has to resolve" {
  right = marks_for("G7:2 C", ["B4:2 C5", "F4:2 E4", "D4:2 C4", "G3:2 C3"])
  expect right.obeys_hard_rules() and right.penalty() == 12
  wrong = marks_for("G7:2 C", ["B4:2 C5", "F4:2 G4", "D4:2 C4", "G3:2 C3"])
  added = wrong.violations.filter(found => not right.violations.has(found))
  expect added.map(found => "{found}")
    == ["bar 1, beat 3: unresolved seventh", "bar 1, beat 3: missing third (penalty 10)"]
}

test "a badly voiced chord is charged for, and a note that two chords share may repeat" {
  marks = marks_for("G7:2 C", ["B4:2 C5", "G4:2 G4", "B3:2 E4", "D3:2 C3"])
  expect on_beat(marks, 1) == "bare octave, doubled leading note, missing seventh, wrong bass"
  expect on_beat(marks, 3) == "bare octave, leap" and marks.penalty() == 43
}

test "a note that is held into a new chord has to be a suspension" {
  resolved = marks_for("C:2 G", ["E4:2 D4", "C4:3 B3:1", "C3:2 G2"])
  expect resolved.obeys_hard_rules() and resolved.penalty() == 19
  expect on_beat(resolved, 3) == "bare fifth, leap, missing third, similar motion, wide spacing"
  held = marks_for("C:2 G", ["E4:2 D4", "C4:4", "C3:2 G2"])
  expect on_beat(held, 3)
    == "bare fifth, foreign note, leap, missing third, similar motion, wide spacing"
}

test "the first of two passing notes in a row isn't excused" {
  marks = marks_for("C:6", ["E5:6", "G3:1 A3 B3 | C4:3"], 3)
  expect hard_marks(marks) == ["bar 1, beat 2: foreign note"] and marks.penalty() == 35
}

test "the rules about clashes and endings come back where the chart has no chord" {
  lines = ["E4:2 D4", "C3:2 C3"]
  expect marks_for("C:2 C", lines).violations.map(found => "{found}")
    == ["bar 1, beat 3: missing third (penalty 10)"]
  marks = marks_for("C:2 r", lines)
  expect marks.violations.size == 5
    and on_beat(marks, 3)
      == "inverted last chord, repeated note, struck clash, unresolved clash, weak ending"
}

// Composing to a chart

test "a minor key gets its leading note from the chart, and marking again gives the same marks" {
  voices = [voice_in("alto", "C4 A4", "?:2 ? | ?:4"), voice_in("bass", "E3 C4", "?:2 ? | ?:4")]
  outcome = harmonized("C5:2 B4 | C5:4", voices, "Am:2 E | Am:4", a_minor)
  expect summary(outcome) == "E4:2 G#4 E4:4, A3:2 E3 A3:4 for 7"
  expect mark(arranged(outcome).score, a_minor) == arranged(outcome).marks
}

test "a passing note stays clear of the start of a chord" {
  bass = voice_in("bass", "C3 E3", "?:2 ?")
  expect summary(harmonized("C4:4", [bass], "C:2 C/E")) == "C3 D3 E3:2 for 13"
  expect summary(harmonized("C4:4", [bass], "C:1 C C/E:2")) == "C3:3/2 D3:1/2 E3:2 for 23"
}

test "a pin that is foreign to its chord is a dead end" {
  stuck = stopped(harmonized("E4:2 D4", [voice_in("bass", "E2 C4", "?:2 A2")], "C:2 G"))
  expect "{stuck}" == "bar 1, beat 3: bass is stopped by foreign note"
}

test "a bass isn't held through two bars of chords that it's foreign to" {
  bass = voice_in("bass", "G2 C3", "?:12 ?:4")
  stuck = stopped(harmonized("E5:4 | F#5 | G#5 | D5", [bass], "C:4 B E G"))
  expect "{stuck}" == "bar 1, beat 1: bass is stopped by foreign note"
}

test "Old Hundredth is set to its chart, and opens and closes in G" {
  (voices, style, options) = old_hundredth()
  Arrangement { score, marks } = arranged(compose(voices, style, options))
  basses = options.chart.chords.map(chord => {
    score.note(score.sounding(3, chord.span.start) else panic("the bass rests")).pitch % 12
  })

  expect basses[0] == 7 and basses.last_items(2) == [2, 7]
  expect mark(score, style) == marks
}

// Pitches that a chord rules out

test "in A minor, G natural isn't written under E major, unless it's pinned" {
  (slots, tenor) = each(("?:1 ? ?:2", "G#3 G#3 G#3:2"), ("?:1 G3 ?:2", "G#3 G3 G#3:2"))
  voices = [voice_in("tenor", "G3 G#3", slots), voice_in("bass", "E3 E3", "?:4")]
  expect summary(harmonized("B4:4", voices, "E:4", a_minor)) == "{tenor}, E3:4 for 1"
}

test "in C major, F natural isn't written under D major" {
  voices = [voice_in("tenor", "F3 F#3", "?:1 ? ?:2"), voice_in("bass", "D3 D3", "?:4")]
  expect summary(harmonized("A4:4", voices, "D:4")) == "F#3 F#3 F#3:2, D3:4 for 1"
}

test "the pitch under a chord's leading note is ruled out, unless it's a chord tone too" {
  bass = voice_in("bass", "G3 G3", "?:4")
  stuck = stopped(harmonized("D5:4", [bass], "G#dim:4", a_minor))
  expect "{stuck}" == "bar 1, beat 1: bass is stopped by out of range" and stuck.is_certain
  expect summary(harmonized("C5:4", [bass], "Abmaj7/G:4", a_minor)) == "G3:4 for 9"
}

test "a G that is held into E major is foreign, and one that would start there is ruled out" {
  held = stopped(harmonized("E5:4", [voice_in("bass", "G3 G3", "?:4")], "C:2 E", a_minor))
  expect "{held}" == "bar 1, beat 1: bass is stopped by foreign note"
  struck = stopped(harmonized("E5:4", [voice_in("bass", "G3 G3", "?:2 ?")], "C:2 E", a_minor))
  expect "{struck}" == "bar 1, beat 3: bass is stopped by out of range"
  expect format_notes(struck.so_far.lines[1].notes) == "G3:2"
}

test "a leap that would need G natural under E major stays unfilled" {
  bass = voice_in("bass", "F3 G#3", "?:4 | ?")
  expect summary(harmonized("B4:4 | A4", [bass], "E/G#:4 | F", a_minor)) == "G#3:4 F3 for 8"
}

// Ties

test "a run of repeats comes back as one note, if ties are asked for" {
  bass = voice_in("bass", "C3 D3", "?:1 ? ?:2")
  expect summary(harmonized("E4:1 E4 G4:2", [bass], "C:4", tie_repeats: true)) == "C3:4 for 3"
  expect summary(harmonized("E4:1 E4 G4:2", [bass], "C:4")) == "C3 C3 C3:2 for 4"
  expect not Options {}.tie_repeats
}

test "a tie crosses bar lines and changes of chord" {
  voices = [voice_in("tenor", "G3 A3", "?:2 ? | ?:4"), voice_in("bass", "B2 C3", "?:2 ? | ?:4")]
  outcome = harmonized("E4:2 D4 | E4:4", voices, "C:2 G/B | C:4", tie_repeats: true)
  expect summary(outcome) == "G3:8, C3:2 B2 C3:4 for 2"
}

test "no tie crosses a rest" {
  bass = voice_in("bass", "C3 D3", "?:1 r ? ?")
  expect summary(harmonized("E4:4", [bass], "C:4", tie_repeats: true)) == "C3 r C3:2 for 0"
}

test "a tied note isn't marked as repeated or struck, but one written by hand is" {
  bass = voice_in("bass", "C3 D3", "?:2 ? | ?:4")
  outcome = harmonized("C4:2 E4 | C4:4", [bass], tie_repeats: true)
  expect summary(outcome) == "C3:8 for 3"
  expect arranged(outcome).marks.violations.map(found => "{found}")
    == ["bar 1, beat 1: bare octave (penalty 3)"]
  expect marks_for("", ["C4:2 E4 | C4:4", "C3:2 C3 | C3:4"]).penalty() == 14
}

test "a note that gave up time to a passing note is tied to the one before it" {
  bass = voice_in("bass", "C3 E3", "?:2 ? | ?:4")
  outcome = harmonized("E4:4 | C4:4", [bass], "C:2 C | C/E:4", tie_repeats: true)
  expect summary(outcome) == "C3:3 D3:1 E3:4 for 0"
  expect arranged(outcome).score.lines[1].notes.map(note => note.is_passing) == [false, true, false]
}

test "a tie is made even if it raises the penalty" {
  bass = voice_in("bass", "C3 C3", "?:2 ?")
  (tie_repeats, expected, rules) = each(
    (false, "C3:2 C3 for 15", "weak opening"),
    (true, "C3:4 for 45", "weak ending, weak opening"),
  )

  outcome = harmonized("E4:4", [bass], "r:2 C", tie_repeats: tie_repeats)
  expect summary(outcome) == expected
  expect arranged(outcome).marks.violations.map(found => found.rule).sorted().join(", ") == rules
}

test "a tie doesn't spoil an ending over a bass that comes in late" {
  voices = [voice_in("alto", "E4 E4", "?:4 | ?:2 ?"), voice_in("bass", "C3 C3", "?:4 | r:2 ?")]
  expect summary(harmonized("G4:4 | C5:4", voices, tie_repeats: true)) == "E4:8, C3:4 r:2 C3 for 1"
}

test "the music before a dead end isn't tied" {
  bass = voice_in("bass", "C3 C3", "?:1 ? ?:2")
  stuck = stopped(harmonized("E4:1 E4 D4:2", [bass], "C:2 G", tie_repeats: true))
  expect stuck == stopped(harmonized("E4:1 E4 D4:2", [bass], "C:2 G"))
  expect "{stuck}" == "bar 1, beat 3: bass is stopped by foreign note"
  expect format_notes(stuck.so_far.lines[1].notes) == "C3 C3"
}

test "Old Hundredth's companions hold their repeats, and its tune doesn't" {
  (voices, style, options) = old_hundredth()
  (tie_repeats, sizes, penalty) = each((true, [21, 24, 27], 106), (false, [37, 33, 34], 144))
  Arrangement { score, marks } =
    arranged(compose(voices, style, Options { ..options, tie_repeats }))
  expect score.lines[1..].map(line => line.notes.size) == sizes and marks.penalty() == penalty
  expect score.lines[0].notes.map(note => Slot.pinned(note)) == voices[0].slots
  if tie_repeats {
    expect format_notes(score.lines[1].notes[..4]) == "D4:5/2 C4:1/2 B3:3 D4:11/2"
  }
}

// Names and messages

test "a refusal says what was wrong" {
  expect "{BadNotation.bad_pitch("H4")}" == `"H4" isn't a pitch from C-1 to G9`
  expect "{OutOfOrder { line: "alto", index: 1 }}"
    == "note 2 of alto starts before note 1 has ended"
  expect "{PinOutOfRange { voice: "alto", index: 0 }}"
    == "note 1 of alto is pinned outside the voice's range"
  expect "{BadNotation.bad_chord("H7")}" == `"H7" isn't a chord such as G, F#m, Bbmaj7 or D7/F#`
  expect "{BadChart.foreign_bass(0)}" == "the bass of chord 1 isn't one of its tones"
  expect "{BadChart.out_of_order(1)}" == "chord 2 starts before chord 1 has ended"
}

expect pitch_name(61) == "C#4" and pitch_name(61, :flats) == "Db4"
