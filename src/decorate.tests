import random
import ./compose { Options, compose }
import ./helpers { in_c, score_of, written }
import ./marking { mark }
import ./meter { beat }
import ./model
import ./notation { format_notes, parse_chart, parse_slots }
import ./pitch { Scale, full_range }
import ./rules { Rule }
import ./samples
import ./textbook { textbook_style }

const usual_lengths: List<Length> = [2 * beat, beat, beat / 2]

// Decorates the first line, as if all of its slots were open.
fn filled(lines: [Str], style: Style, lengths: [Length] = usual_lengths, chart: Str = "") -> Text {
  var score = score_of(lines, chart)
  decorate(edit score, 0, Voice.following("line", full_range, score.lines[0].notes), style, lengths)
  written(score)[0]
}

test "a leap is filled with the longest passing notes that fit" {
  free = in_c([])
  expect filled(["C4:4 E4"], free) == "C4:2 D4 E4:4"
  expect filled(["F4:4 C4"], free) == "F4:2 E4:1 D4 C4:4"
  expect filled(["C4:2 G4"], free) == "C4:1/2 D4 E4 F4 G4:2"
  expect filled(["C4:3 E4"], free) == "C4:2 D4:1 E4:3"
  expect filled(["C4 F4"], free, [beat / 3]) == "C4:1/3 D4 E4 F4:1"
}

test "steps, rests and leaps with no room are left alone" {
  line = each("C4 D4 D4", "C4 r E4", "C4 F4", "C4:1/2 E4")
  expect filled([line], in_c([])) == line
}

test "passing notes follow the scale, and can't cross a gap in it" {
  var style = Style { scale: Scale { tonic: 60, degrees: [0, 2, 4, 7, 9] }, rules: [] }
  expect filled(["D4:2 G4"], style) == "D4:2 G4"
  style.largest_step = 3
  expect filled(["D4:2 G4"], style) == "D4 E4 G4:2"
}

test "a passing note is ruled out by the chord that it starts under, and by no other" {
  expect filled(["E4:4 G4"], in_c([]), chart: "D:4") == "E4:4 G4"
  expect filled(["E4:4 G4"], in_c([]), chart: "D:3 C") == "E4:3 F4:1 G4:4"
  expect filled(["E4:4 G4"], in_c([]), chart: "C:3 D") == "E4:2 F4 G4:4"
}

test "a leap is filled around a pitch that is ruled out, if the steps are wide enough" {
  wide = Style { ..in_c([]), largest_step: 3 }
  expect filled(["D4:4 G4"], wide) == "D4:2 F4 G4:4"
  expect filled(["D4:4 G4"], wide, chart: "D:4") == "D4:2 E4 G4:4"
}

test "a leap is filled with the fewest steps" {
  chromatic = Style { scale: Scale { tonic: 60, degrees: List.filled_by(12, i => i) }, rules: [] }
  expect filled(["C4:4 F#4"], chromatic) == "C4:2 D4:1 E4 F#4:4"
}

test "a length that doesn't divide the note's is passed over" {
  expect filled(["C4:5 E4"], in_c([])) == "C4:4 D4:1 E4:5"
}

test "by default, passing notes last two beats, one beat or half a beat" {
  expect filled(["E4:4 C4:2 E4:1 C4:1/2 E4"], in_c([]), Options {}.passing_lengths)
    == "E4:2 D4 C4:1 D4 E4:1/2 D4 C4 E4"
}

test "a pinned note isn't shortened, but may be led into" {
  var score = score_of(["C4:2 E4 G4"])
  decorate(edit score, 0, Voice("line", full_range, parse_slots("C4:2 ? G4")), in_c([]), [beat])
  expect written(score)[0] == "C4:2 E4:1 F4 G4:2"
  expect score.lines[0].notes.map(note => note.is_passing) == [false, false, true, false]
}

test "a passing note that would make parallel fifths is left out" {
  fifths = Rule {
    name: "fifths",
    forbids: :between(:all_pairs, :parallel([7])),
    severity: each(:hard, :soft(1)),
  }

  expect filled(["A4:2 F4", "C4:2 Bb3"], in_c([fifths])) == "A4:2 F4"
  expect filled(["A4:2 F4", "C4:2 D4"], in_c([fifths])) == "A4 G4 F4:2"
}

test "shorter passing notes are tried if longer ones would clash on an accent" {
  style = textbook_style(Scale.major(60))
  expect filled(["C5:4 F5", "C4:4 A3"], style, [beat, beat / 3]) == "C5:10/3 D5:1/3 E5 F5:4"
}

// Judges each filling by the model's cost of the whole score.
fn decorated_slowly(take score: Score, voices: [Voice], style: Style) -> Score {
  for line, voice in voices {
    for index, slot in reverse voice.slots {
      notes = score.lines[line].notes
      next = notes.get(index + 1) else continue
      if slot is :pinned(_) or next.span.start != notes[index].span.end { continue }
      runs = usual_lengths.filter_map(
        length => run_toward(next.pitch, notes[index], length, score.chart, style)
      )
      if runs.is_empty() { continue }
      plain = model.cost(score, style) else panic("a hard rule is broken")
      for run in runs {
        var trial = copy score
        trial.lines[line].notes = notes[..index] + run + notes[index + 1..]
        if model.cost(trial, style) is some(cost) and cost <= plain {
          score = trial
          break
        }
      }
    }
  }

  score
}

test "looking just around a leap decides as looking at the whole score does" (seed: u64) {
  var rng = random.new(seed)
  (voices, style) = (samples.voices(edit rng, 7, 8, 100), samples.style(edit rng))
  options = Options {
    meter: samples.meter(edit rng),
    beam_width: 3,
    passing_lengths: [],
    chart: samples.chart_for(edit rng, voices),
  }

  // Without this, the lines would seldom leap.
  leaping = Style {
    ..style,
    rules: style.rules + [Rule.soft("no leap", 9, :in_line(:move_by([0, 1, 2])))],
  }

  :arranged(plain) = compose(voices, leaping, options) else return
  var score = copy plain.score
  for line, voice in voices { decorate(edit score, line, voice, style, usual_lengths) }
  expect score == decorated_slowly(plain.score, voices, style)
}

// Real passing notes seldom disturb a distant figure, so this splits every note, to any pitch.
test "splitting a note changes no mark beyond the ones that are looked at" (seed: u64) {
  var rng = random.new(seed), style = samples.style(edit rng)
  style.rules.push(Rule.hard("clash", :between(:all_pairs, :clash(samples.clashes(edit rng)))))
  style.rules.push(
    Rule.hard("foreign", :with_chord(:foreign_note(samples.clashes(edit rng).figures)))
  )
  for edit rule in style.rules { rule.severity = :soft(u32(1 + rng.below(1000))) }
  score = samples.score(edit rng)
  whole = mark(score, style).penalty()
  for line in 0..score.lines.size {
    for index, note in score.lines[line].notes {
      pitch = note.pitch + rng.below(7) - 3
      run = try run_from(note, [pitch], note.span.length() / samples.pick(edit rng, [2, 4]))
      var split = copy score
      split.lines[line].notes.replace_range(index, index + 1, run)
      before = try penalty_around(score, style, line, note.span)
      after = try penalty_around(split, style, line, note.span)
      expect after - before == mark(split, style).penalty() - whole
    }
  }
}
