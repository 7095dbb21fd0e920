import random
import ./model
import ./samples
import ./helpers { in_c, score_of }
import ./meter { Span, beat, in_beats }
import ./notation { parse_chart, parse_notes, parse_range }
import ./pitch { Scale }
import ./rules { ChordFault, Clashes, Fault, Figure, PairFault, Pairs, Rule }
import ./score { Line, Note }
import ./textbook { appoggiaturas, consonances, neighbor_notes, passing_notes, suspensions }

// Returns the times at which a rule is marked, in beats from 0.
fn marked(rule: Rule, lines: [Str], chart: Str = "") -> Text {
  marks = mark(score_of(lines, chart), in_c([rule]))
  marks.violations.map(violation => in_beats(violation.at)).join(" ")
}

fn forbidding(take fault: Fault) -> Rule { Rule.hard("rule", fault) }

test "faults in a single line are marked where they end" {
  expect marked(forbidding(:in_line(:outside(Scale.major(60)))), ["C4 F#4 G4 Bb4"]) == "1 3"
  expect marked(forbidding(:in_line(:move_over(7))), ["C4 G4 B3 G4"]) == "2 3"
  expect marked(forbidding(:in_line(:move_by([0, 6]))), ["F4 B4 C5 C5"]) == "1 3"
}

test "only a step back recovers a leap" {
  rule = forbidding(:in_line(:unrecovered_leap(5)))
  expect marked(rule, [each("C4 A4 G4", "A4 C4 D4", "C4 F4 G4", "C4 A4")]) == ""
  expect marked(rule, [each("C4 A4 B4", "C4 A4 F4", "C4 A4 A4", "A4 C4 B3")]) == "2"
}

test "a rest breaks a move" {
  expect marked(forbidding(:in_line(:move_over(2))), ["C4 r C5"]) == ""
}

test "the melody isn't judged by itself" {
  score = Score { lines: [Line.melody(parse_notes("C4 C6"))] }
  expect mark(score, in_c([Rule.hard("leap", :in_line(:move_over(2)))])).violations.is_empty()
}

test "marks come in order of time, with their notes and penalties" {
  var score = score_of(["C5 D5 G5", "C3 G3 C3"])
  score.lines[0].range = parse_range("D5 G5")
  marks = mark(score, in_c([Rule.soft("leap", 3, :in_line(:move_over(2)))]))
  expect marks.violations.map(violation => "{violation}") == [
    "bar 1, beat 1: out of range",
    "bar 1, beat 2: leap (penalty 3)",
    "bar 1, beat 3: leap (penalty 3)",
    "bar 1, beat 3: leap (penalty 3)",
  ]

  expect marks.violations[1].notes == [NoteId { line: 1, index: 0 }, NoteId { line: 1, index: 1 }]
  expect marks.penalty() == 9 and marks.of_line(1).penalty() == 6
  expect not marks.obeys_hard_rules() and marks.of_line(1).obeys_hard_rules()
}

test "a fault between two lines counts for each of them, and once in the total" {
  fifths = Rule.soft("fifths", 5, :between(:all_pairs, :parallel([7])))
  marks = mark(score_of(["G4 A4", "E4 E4", "C4 D4"]), in_c([fifths]))
  expect [0, 1, 2].map(line => marks.of_line(line).penalty()) == [5, 0, 5] and marks.penalty() == 5
}

test "a line whose notes are out of order is refused" {
  score = Score { lines: [Line.melody(parse_notes("C4 D4").reversed())] }
  expect mark(score, in_c([])) fails OutOfOrder { line: "melody", index: 1 }
}

fn marked_between(fault: PairFault, upper: Str, lower: Str) -> Text {
  marked(forbidding(:between(:all_pairs, fault)), [upper, lower])
}

test "distances are judged whenever either line starts a note" {
  expect marked_between(:crossing, "E4:2 C4", "C4 F4 C4 D4") == "1 3"
  expect marked_between(:closer_than(2), "E4:2 C4", "C4 F4 C4 D4") == "1 2"
  expect marked_between(:wider_than(12), "C5 D5 r E5", "C4:3") == "1"
  expect marked_between(:struck([7]), "G4:2 A4", "E4 C4 D3 D4") == "2"
}

test "the opening and the close are where two lines first and last sound together" {
  expect marked_between(:opening_outside([0]), "r E4 F4", "C4:2 D4") == "1"
  expect marked_between(:opening_outside([0]), "C5 F4", "C4 D4") == ""
  expect marked_between(:closing_outside([0]), "E4 F4 A4", "C4 D4:2") == "2"
  expect marked_between(:closing_outside([0]), "E4 D5", "C4 D4") == ""
}

test "an opening is judged after a pickup, and a close is judged before a tail" {
  expect marked_between(:opening_outside([0, 7]), "G4 C5 G5", "r E3 C3") == "1"
  expect marked_between(:opening_outside([0, 7]), "r C5 G5", "B2 E3 C3") == "1"
  expect marked_between(:opening_outside([0, 7]), "A4 C5 E5", "r C3 C3") == ""
  expect marked_between(:closing_outside([0]), "C5 C5 G4", "C3 E3") == "1"
  expect marked_between(:closing_outside([0]), "C5 C5", "C3 E3 A2") == "1"
  expect marked_between(:closing_outside([0]), "E5 C5 G4", "C3 C3") == ""
}

test "parallels need both lines to move the same way at once" {
  fifths = PairFault.parallel([7])
  expect marked_between(fifths, each("G4 A4", "G4 A5"), "C4 D4") == "1"
  expect marked_between(fifths, "G4 G4", "C4 C4") == ""
  expect marked_between(fifths, "G4 A4", each("C4 D3", "C4:1/2 r D4", "C4:3/2 D4", "B3 D4")) == ""
  expect marked_between(:similar_motion, "E4 F4 G4 G4 F4", "C4 D4 B3 C4 A3") == "1 4"
}

test "a direct fifth needs a leap in the upper line" {
  fifths = PairFault.direct([7])
  expect marked_between(fifths, "E4 A4", "C4 D4") == "1"
  expect marked_between(fifths, "G4 A4", "G3 D4") == ""
  expect marked_between(fifths, "E4 A4", "A3 D4") == ""
}

fn pairs_marked(pairs: Pairs, lines: [Str]) -> Text {
  marks = mark(score_of(lines), in_c([forbidding(:between(pairs, :wider_than(0)))]))
  marks.violations.map(violation => violation.notes.map(id => "{id.line}").join("")).join(" ")
}

test "pairs are chosen among the lines that are sounding" {
  lines = ["C5", "r", "G4", "E4", "C4", "r"]
  expect pairs_marked(:all_pairs, lines) == "02 03 04 23 24 34"
  expect pairs_marked(:outer, lines) == "04"
  expect pairs_marked(:adjacent, lines) == "02 23 34"
  expect pairs_marked(:with_bass, lines) == "04 24 34"
  expect pairs_marked(:above_bass, lines) == "02 03 23"
}

fn clashes_marked(figures: [Figure], upper: Str, lower: Str) -> Text {
  marked_between(:clash(Clashes { settled: consonances, figures }), upper, lower)
}

test "a clash is excused only by a figure that the rule allows" {
  expect clashes_marked([], "E4:2 F4 G4:4", "C4:4 B3") == "2"
  expect clashes_marked(passing_notes, "E4:2 F4 G4:4", "C4:4 B3") == ""
  expect clashes_marked(passing_notes, "C5:4 C5", "C4:2 D4 E4:4") == ""
  expect clashes_marked(passing_notes, "E4:2 F4 E4:4", "C4:4 C4") == "2"
  expect clashes_marked(neighbor_notes, "E4:2 F4 E4:4", "C4:4 C4") == ""
  expect clashes_marked(appoggiaturas, each("G4:4 D5:2 C5", "G5:4 D5:2 E5"), "C4:4 C4") == ""
}

test "a passing note is unaccented, and has a step on each side" {
  expect clashes_marked(passing_notes, "E4:4 F4 G4", "C4:12") == "4"
  upper = each("C4:2 F4 G4", "E4:2 F4 A4", "r:2 F4 G4", "E4:2 F4:1 r G4", "E4:2 F4")
  expect clashes_marked(passing_notes, upper, "C4:8") == "2"
}

test "a clash that is tied over the bar line is no passing note" {
  expect clashes_marked(passing_notes, "r:2 A4:4 B4 C5:2", "D4:4 F4 E4") == "6"
}

test "a clash can't resolve into another" {
  expect clashes_marked(passing_notes, "E4:2 F4 G4:4", "C4:4 A3") == "2 4"
}

test "a suspension is prepared, held and resolved downward" {
  expect clashes_marked(suspensions, "r:2 C5:4 B4:2", "E4:4 D4") == ""
  expect clashes_marked(suspensions, each("r:2 C5:4 D5:2", "r:2 C5 C5 B4"), "E4:4 D4") == "4"
  expect clashes_marked(suspensions, "r:2 C5:4 B4:2", "G4:4 D4") == "2 4"
}

test "a rule that is limited to where there's no chord goes by the time of its mark" {
  leap = Rule.hard("leap", :in_line(:move_over(2)))
  expect marked(leap, ["C4 E4 G4 C5"], "C r C") == "1 2 3"
  expect marked(leap.where_no_chord(), ["C4 E4 G4 C5"], "C r C") == "1 3"
  expect marked(leap.where_no_chord(), ["C4 E4 G4 C5"], "") == "1 2 3"

  crossing = Rule.hard("crossing", :between(:all_pairs, :crossing)).where_no_chord()
  expect marked(crossing, ["C4:2", "r E4"], "C r") == "1"
  expect marked(crossing, ["C4:2", "r E4"], each("r C", "r:1/2 C:1")) == ""
}

fn foreign_marked(figures: [Figure], chart: Str, line: Str) -> Text {
  marked(forbidding(:with_chord(:foreign_note(figures))), [line], chart)
}

test "a foreign note is judged once for each chord, at the later of their starts" {
  expect foreign_marked([], "C:4", "C4 D4 E4 F4") == "1 3"
  expect foreign_marked([], "r C C G r F", "r:1/2 D4:7") == "1 2 5"
  expect foreign_marked([], "C r G", "C4 F#4 r") == ""
}

test "a foreign note may pass, but not where its chord begins" {
  expect foreign_marked(passing_notes, each("C:4", "C:2 Am", "C:2 r"), "C4 D4 E4") == ""
  expect foreign_marked(passing_notes, "C C:3", "C4 D4 E4") == "1"
  expect foreign_marked(passing_notes, "C:4", "r C4 D4 E4") == "2"
  expect foreign_marked(appoggiaturas, "C C:3", "A3 D4 C4") == "0"
}

test "a foreign note resolves to a tone of the chord that the next note starts under" {
  expect foreign_marked(passing_notes, "C:2 G", "C4 D4 E4") == "1 2"
}

test "a suspension is prepared under a chord of its own, or under none" {
  expect foreign_marked(suspensions, each("C:2 G", "r:2 G", "C:1 G:3"), "C4:3 B3:1") == ""
  expect foreign_marked(suspensions, "D:2 G", "C4:3 B3:1") == "0 2"
  expect foreign_marked(suspensions, "C:2 G", each("C4:3 D4:1", "C4:4", "C4:2 C4:1 B3")) == "2"
}

test "the melody may be foreign to its chords" {
  score = Score { lines: [Line.melody(parse_notes("D4"))], chart: parse_chart("C") }
  expect mark(score, in_c([forbidding(:with_chord(:foreign_note([])))])).violations == []
}

const seventh_rule = forbidding(:with_chord(:unresolved_seventh))

test "a seventh that ends with its chord has to repeat or step down" {
  chart = each("G7 C", "G7", "G7 G7", "Gm7 C", "Gm7b5 C", "Gbmaj7 C", "G#dim7 C")
  expect marked(seventh_rule, [each("F4 F4", "F4 E4", "F4 Eb4", "F4 r G4", "B4 G4")], chart) == ""
  expect marked(seventh_rule, [each("F4 F#4", "F4 D4", "F4 F3", "F4 E5")], chart) == "1"
}

test "a seventh is judged however early it began, but only if it ends when its chord does" {
  expect marked(seventh_rule, ["F4:2 G4"], "F G7 C") == "2"
  expect marked(seventh_rule, [each("F4 G4 G4", "F4:3 G4")], "G7:2 C") == ""
  expect marked(seventh_rule, ["F4 G4"], "G C") == ""
}

test "an unresolved seventh's mark has both notes, and the melody gets none" {
  lines = [Line.melody(parse_notes("F5 G5"))] + score_of(["F4 G4"]).lines
  marks = mark(Score { lines, chart: parse_chart("G7") }, in_c([seventh_rule.where_no_chord()]))
  expect marks.violations.map(violation => violation.notes)
    == [[NoteId { line: 1, index: 0 }, NoteId { line: 1, index: 1 }]]
}

// Returns each mark's time in beats from 0, and the lines of its notes. The first is the melody.
fn voicing_marked(fault: ChordFault, chart: Str, lines: [Str]) -> Text {
  var score = score_of(lines, chart)
  score.lines[0].is_melody = true
  marks = mark(score, in_c([forbidding(:with_chord(fault))])).violations
  marks.map(found => "{in_beats(found.at)}:{found.notes.map(id => "{id.line}").join("")}").join(" ")
}

test "the bass is the last line that's sounding where a chord begins" {
  expect voicing_marked(:wrong_bass, "C:2 C/E", ["C5:4", "C3 G3 E3 C3"]) == ""
  expect voicing_marked(:wrong_bass, "C C/E C", ["C5:3", "E4:3", "C3:2"]) == "1:2 2:1"
  expect voicing_marked(:wrong_bass, "C", ["C3", "E4"]) == "0:1"
}

test "a tone is missing if the chord has it and no line sounds it as the chord begins" {
  expect voicing_marked(:missing(:third), "C:2 Am", ["C5:4", "C4 E4 A3"]) == "0:01"
  expect voicing_marked(:missing(:root), "C Am", ["C5:2", "r", "E4:2"]) == "1:02"
  expect voicing_marked(:missing(:fifth), "C Caug", ["G4:2", "C4:2"]) == "1:01"
  expect voicing_marked(:missing(:seventh), "C C7 Am7", ["G4:3", "C4:3"]) == "1:01"
  six_lines = ["C6", "G5", "C5", "G4", "C4", "C3"]
  expect voicing_marked(:missing(:third), "C", six_lines) == "0:012345"
}

test "one mark has all the leading notes that are sounding as a chord begins" {
  fault = ChordFault.doubled_leading_note
  expect voicing_marked(fault, "G Em C", ["B4:3", "G4 B3 C4", "B2:2"]) == "0:02 1:012"
  expect voicing_marked(fault, "G:2", ["B4:2", "G3 B3"]) == ""
}

test "the leading note of a minor key is the raised one" {
  style = Style { scale: Scale.minor(69), rules: [forbidding(:with_chord(:doubled_leading_note))] }

  score = score_of(["G4 G#4", "G3 G#2"], "Em E")
  expect mark(score, style).violations.map(violation => violation.at) == [beat]
}

test "a chord that begins under fewer than two lines isn't judged, even when more come in" {
  fault: ChordFault = each(:wrong_bass, :missing(:third), :doubled_leading_note)
  expect voicing_marked(fault, "F:2", [each("B4:2", "r B4"), "r B3"]) == ""
}

test "the marks are exactly those of a plain reading of the rules" (seed: u64) {
  var rng = random.new(seed)
  (score, style) = (samples.score(edit rng), samples.style(edit rng))
  marks = mark(score, style)
  found = marks.violations.map(violation => {
    notes = violation.notes.map(id => model.placed(id.line, score.note(id)))
    expect violation.position == score.meter.position(violation.at)
    "{violation.rule} {violation.severity} {violation.at} {notes}"
  })

  expected = model.breaches(score, style)
    .map(breach => "{breach.rule} {breach.severity} {breach.at} {breach.notes}")
  expect found.sorted() == expected.sorted()
  expect marks.violations.map(violation => violation.at).is_sorted()
  expect model.cost(score, style) == if marks.obeys_hard_rules() { marks.penalty() } else { none }
}

test "striking a note again and again spoils no figure that is made against it" (seed: u64) {
  var rng = random.new(seed)
  style = in_c([Rule.hard("clash", :between(:all_pairs, :clash(samples.clashes(edit rng))))])
  (meter, line) = (samples.meter(edit rng), Line.melody(samples.tune(edit rng, 8, 70)))
  tune = samples.tune(edit rng, 8, 62)

  // The other line stops with the note that is struck, which so makes no figure of its own.
  for index, note in tune {
    length = note.span.length() / samples.pick(edit rng, [2, 4, 8])
    var strikes = List<Note>()
    for start in note.span.start..note.span.end by length {
      strikes.push(Note { ..note, span: Span { start, end: start + length } })
    }

    [held, struck] = [[note], strikes].map(ending => {
      score = Score { lines: [line, Line.melody(tune[..index] + ending)], meter }
      marks = mark(score, style).violations.filter(found => found.notes[1].index >= index)
      Set.of(marks.map(found => found.notes[0]))
    }) else panic("two endings")

    expect held.has_all(struck)
  }
}
