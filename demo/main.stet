// Five things that a music tutor might do with the package.

import descant { Line, Outcome, Rule, Scale, Score, Voice, parse_notes, parse_range, parse_slots }

fn main() {
  harmonize_a_tune()
  follow_a_chart()
  write_suspensions()
  explain_a_dead_end()
  mark_homework()
}

fn c_major() -> descant.Style {
  descant.textbook_style(Scale.major(descant.parse_pitch("C4")))
}

fn harmonize_a_tune() {
  tune = parse_notes("C5 C5 G5 G5 | A5 A5 G5:2 | F5:1 F5 E5 E5 | D5 D5 C5:2")
  voices = [
    Voice.melody(tune),
    Voice.following("alto", parse_range("G3 D5"), tune),
    Voice("bass", parse_range("F2 D4"), parse_slots("C3:2 ? | ? ? | ? ? | G3 ?")),
  ]

  show("A tune in three parts", descant.compose(voices, c_major()))
}

// The chart brings in the G sharp, which the natural minor scale lacks.
fn follow_a_chart() {
  tune = parse_notes("E5:2 F5 | D5 E5 | C5 D5 | B4 C5")
  chart = descant.parse_chart("Am7:2 Dm7 | G7 Cmaj7 | Fmaj7 Bm7b5 | E7 Am")
  voices = [
    Voice.melody(tune),
    Voice.following("alto", parse_range("G3 D5"), tune),
    Voice.following("tenor", parse_range("C3 G4"), tune),
    Voice.following("bass", parse_range("E2 C4"), tune),
  ]

  style = descant.textbook_style(Scale.minor(descant.parse_pitch("A4")))
  show("A circle of fifths, from a chord chart", descant.compose(voices, style, descant.Options {
    chart,
  }))
}

// The upper voice is tied over each bar line, so any clash there has to resolve downward.
fn write_suspensions() {
  voices = [
    Voice("soprano", parse_range("C4 G5"), parse_slots("r:2 ?:4 ? ? ? ? ? ? ? ? C#5:2 D5:4")),
    Voice.melody(parse_notes("D4:4 F4 E4 D4 G4 F4 A4 G4 F4 E4 D4")),
  ]

  var style = c_major()
  style.rules.push(Rule.hard("repeated note", :in_line(:move_by([0]))))
  show("Syncopation over a cantus firmus", descant.compose(voices, style, descant.Options {
    passing_lengths: [],
  }))
}

fn explain_a_dead_end() {
  voices = [
    Voice.melody(parse_notes("C4:4 G4 B4 C5")),
    Voice("bass", parse_range("C3 E3"), parse_slots("C3:4 C3 ? C3")),
  ]

  var style = c_major()
  style.rules.push(Rule.hard("sixth", :between(:all_pairs, :struck([8, 9]))))
  show("An exercise that can't be done without sixths", descant.compose(voices, style))
}

fn mark_homework() {
  student = Line {
    name: "bass",
    range: parse_range("F2 D4"),
    notes: parse_notes("C4:2 G3 A3 E4 B3 C4"),
  }

  score = Score { lines: [Line.melody(parse_notes("C5:2 D5 E5 F5 D5 C5")), student] }
  Console.print("A student's bass")
  for line in score.lines { Console.print("  {written(line)}") }
  for violation in descant.mark(score, c_major()).violations {
    if violation.severity is :hard { Console.print("  {violation}") }
  }
}

fn show(title: Str, outcome: Outcome) {
  Console.print(title)
  match outcome {
    :arranged(arrangement) => {
      for index, line in arrangement.score.lines {
        Console.print("  {written(line)}  (penalty {arrangement.marks.of_line(index).penalty()})")
      }
    }
    :dead_end(dead_end) => Console.print("  {dead_end}")
  }

  Console.print("")
}

fn written(line: Line) -> Text { "{line.name.pad_end(8)}{descant.format_notes(line.notes)}" }
