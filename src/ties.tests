import random { Rng }
import ./compose { Arrangement, Options, compose }
import ./helpers { in_c, lines_for, melody, score_of, voice_in, written }
import ./model
import ./notation { format_notes, parse_chart }
import ./pitch { Scale, full_range }
import ./rules { Clashes, Figure, Move, Rule, Scope }
import ./samples
import ./score { Line }
import ./textbook { textbook_style }

// Ties the lines, as if all of their slots were open.
fn tied(lines: [Str], style: Style, chart: Str = "") -> List<Text> {
  var score = score_of(lines, chart)
  expect model.cost(score, style) is not none
  voices = score.lines.map(line => Voice.following("line", full_range, line.notes))
  tie_repeats(edit score, voices, style)
  written(score)
}

const with_ties = Options { tie_repeats: true }

test "octaves, rests and empty lines are left alone" {
  line = each("C4 C5 C4", "C4 r C4", "C4", "")
  expect tied([line], in_c([])) == [line]
}

test "the melody and the pins aren't tied, but the open notes around them are" {
  voices = [melody("E4 E4 E4:4"), voice_in("alto", "C4 C4", "? ? C4 C4 ? ?")]
  expect lines_for(voices, in_c([]), with_ties) == ["E4 E4 E4:4", "C4:2 C4:1 C4 C4:2"]
}

test "a tie that would spoil a suspension isn't made, though the others are" {
  // The first C5 starts in a clash with D4, so it can't be the one that is held over the next D4.
  voices = [
    voice_in("alto", "B4 C5", "r:2 ?:2 ?:6 B4:2"),
    melody("D4:3 C4:5 D4:4"),
    voice_in("bass", "G2 G2", "r:10 ?:1 ?"),
  ]
  var style = textbook_style(Scale.major(60))
  style.scale.degrees = [0, 7]
  expect lines_for(voices, style, with_ties) == ["r:2 C5 C5:6 B4:2", "D4:3 C4:5 D4:4", "r:10 G2:2"]
}

test "a run that can't be tied whole is tied as far as it can be" {
  (style, tune) = (textbook_style(Scale.major(60)), "D4:3 C4:5 D4:4")
  expect tied(["r:2 C5:2 C5:1 C5 C5 C5:3 B4:2", tune], style) == ["r:2 C5 C5:6 B4:2", tune]
}

// Where there's no chord, a second or a ninth has to have a note that repeats, and then so moves.
fn restruck_second(exit: Move) -> Rule {
  figures = [true, false].map(is_accented => Figure { entry: :moved(:repeat), exit, is_accented })
  clashes = Clashes { settled: [0, 10], figures }
  Rule.hard("second", :between(:all_pairs, :clash(clashes))).where_no_chord()
}

test "two ties that are legal only together are both made" {
  style = in_c([restruck_second(:step_down), restruck_second(:step_up)])
  expect tied(["D5 D5 C5", "C4 C4 D4"], style, "C") == ["D5:2 C5:1", "C4:2 D4:1"]
}

test "a tie is made once another has cleared its way" {
  expect tied(["D5 D5 C5 D5", "C4 C4:2 C4:1 B3"], in_c([restruck_second(:step_down)]), "C")
    == ["D5:2 C5:1 D5", "C4:3 C4:1 B3"]
}

test "a tie isn't made if a later repeat needs the suspension at its strike" {
  // C5 is suspended over the G3 on beat 3, and that excuses it over each pin that has no chord.
  voices = [melody("C5:3 B4:1"), voice_in("bass", "G3 G3", "r ? ?:1/4 G3 G3 G3 G3:1")]
  options = Options { chart: parse_chart(each("C:2", "C:2 r:1/4 C:1/2")), tie_repeats: true }
  style = textbook_style(Scale.major(60))
  expect lines_for(voices, style, options) == ["C5:3 B4:1", "r G3 G3:1/4 G3 G3 G3 G3:1"]
}

// The rest compare the ties with a slow model, on random music.

fn sounding(notes: [Note], at: Int) -> Int? {
  (try notes.first_where(note => note.span.start <= at < note.span.end)).pitch
}

// Ties each repeat in a line that starts at one of the chosen times.
fn tied_slowly(take score: Score, voices: [Voice], is_chosen: fn(Int, Int) -> Bool) -> Score {
  for line, voice in voices {
    var notes = List<Note>()
    for note in score.lines[line].notes {
      if notes.last() is some(held)
          and held.pitch == note.pitch
          and held.span.end == note.span.start
          and not voice.slots.has(:pinned(held))
          and not voice.slots.has(:pinned(note))
          and is_chosen(line, note.span.start) {
        notes[notes.size - 1].span.end = note.span.end
      } else {
        notes.push(note)
      }
    }

    score.lines[line].notes = notes
  }

  score
}

fn expect_as_modeled(plain: Score, score: Score, voices: [Voice], style: Style) {
  expect model.cost(score, style) is not none
  for line, voice in voices {
    (was, now) = (plain.lines[line].notes, score.lines[line].notes)
    for at in (was + now).flat_map(note => [note.span.start, note.span.end]) {
      expect sounding(was, at) == sounding(now, at)
    }

    for slot in voice.slots {
      if slot is :pinned(note) { expect now.has(note) }
    }
  }

  // Nothing has changed but for ties.
  expect score == tied_slowly(plain, voices, (line, at) => {
    not score.lines[line].notes.any(note => note.span.start == at)
  })

  all_tied = tied_slowly(plain, voices, (_, _) => true)
  if model.cost(all_tied, style) is not none { expect score == all_tied }

  // No repeat that is left could have been tied.
  for line in 0..voices.size {
    for note in score.lines[line].notes {
      further = tied_slowly(score, voices, (index, at) => index == line and at == note.span.start)
      expect further == score or model.cost(further, style) is none
    }
  }
}

test "ties change no sound and no dead end, and the marks are of the tied lines" (seed: u64) {
  var rng = random.new(seed)
  (voices, style) = (samples.voices(edit rng, 8, 3, 100), samples.style(edit rng))
  options = Options {
    meter: samples.meter(edit rng),
    beam_width: 1 + rng.below(8),
    chart: samples.chart_for(edit rng, voices),
  }

  outcome = compose(voices, style, Options { ..options, tie_repeats: true })
  match compose(voices, style, options) {
    :dead_end(stuck) => expect outcome == :dead_end(stuck)
    :arranged(plain) => {
      :arranged(Arrangement { score, marks }) = outcome else panic("ties made a dead end")
      expect_as_modeled(plain.score, score, voices, style)
      for line, voice in voices {
        for note in score.lines[line].notes {
          expect voice.slots.has(:pinned(note))
            or not model.is_ruled_out(note, style.scale, score.chart)
        }
      }

      expect marks == mark_ordered(score, style) and model.cost(score, style) == marks.penalty()
    }
  }
}

// Ties seldom break a rule in composed music. So this draws many rules, and keeps those that the
// untied lines obey.
fn obeyed_style(edit rng: Rng, score: Score) -> Style {
  rules = List.filled_by(60, index => Rule {
    ..Rule.hard("rule {index}", samples.fault(edit rng)),
    scope: samples.pick(edit rng, Scope.all),
  })

  marks = mark_ordered(score, in_c(rules)).violations
  in_c(rules.filter(rule => not marks.any(mark => mark.rule == rule.name)))
}

fn repetitive_score(edit rng: Rng) -> Score {
  lines = List.filled_by(2 + rng.below(2), index => {
    var notes = samples.tune(edit rng, 2 + rng.below(7), 70 - 4 * index)
    for i in 1..notes.size {
      if rng.below(2) == 0 { notes[i].pitch = notes[i - 1].pitch }
    }

    Line { name: "line", range: full_range, notes }
  })

  chart = samples.chart(edit rng, lines.flat_map(line => line.notes))
  Score { lines, meter: samples.meter(edit rng), chart }
}

test "a repeat is left only where a hard rule stands in the way" (seed: u64) {
  var rng = random.new(seed)
  plain = repetitive_score(edit rng)
  style = obeyed_style(edit rng, plain)
  voices = plain.lines.map(line => Voice.following("line", full_range, line.notes))
  var score = copy plain
  tie_repeats(edit score, voices, style)
  expect_as_modeled(plain, score, voices, style)
}
