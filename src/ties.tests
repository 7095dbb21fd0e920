import random
import ./compose { Arrangement, Options, compose }
import ./helpers { alto, in_c, melody, score_of }
import ./model
import ./notation { format_notes }
import ./pitch { Scale, full_range }
import ./rules { Rule }
import ./samples
import ./textbook { textbook_style }

// Ties the lines, as if all of their slots were open.
fn tied(lines: [Str], style: Style) -> List<Text> {
  var score = score_of(lines)
  expect model.cost(score, style) is not none
  voices = score.lines.map(line => Voice.following("line", full_range, line.notes))
  tie_repeats(edit score, voices, style)
  score.lines.map(line => format_notes(line.notes, :sharps))
}

fn composed(voices: [Voice], style: Style) -> List<Text>? {
  :arranged(arrangement) = compose(voices, style, Options { tie_repeats: true }) else return none
  arrangement.score.lines.map(line => format_notes(line.notes, :sharps))
}

test "octaves, rests and empty lines are left alone" {
  line = each("C4 C5 C4", "C4 r C4", "C4", "")
  expect tied([line], in_c([])) == [line]
}

test "the melody and the pins aren't tied, but the open notes around them are" {
  voices = [melody("E4 E4 E4:4"), alto("C4 C4", "? ? C4 C4 ? ?")]
  expect composed(voices, in_c([])) == ["E4 E4 E4:4", "C4:2 C4:1 C4 C4:2"]
}

test "a tie that would spoil a suspension isn't made, though the others are" {
  // The first C5 starts in a clash with D4, so it can't be the one that is held over the next D4.
  voices = [
    alto("B4 C5", "r:2 ?:2 ?:6 B4:2"),
    melody("D4:3 C4:5 D4:4"),
    alto("G2 G2", "r:10 ?:1 ?"),
  ]
  var style = textbook_style(Scale.major(60))
  style.scale.degrees = [0, 7]
  expect composed(voices, style) == ["r:2 C5 C5:6 B4:2", "D4:3 C4:5 D4:4", "r:10 G2:2"]
}

fn sounding(notes: [Note], at: Int) -> Int? {
  (try notes.first_where(note => note.span.start <= at < note.span.end)).pitch
}

// Ties each repeat in a line that starts at one of the chosen times.
fn tied_slowly(take score: Score, voices: [Voice], is_chosen: fn(Int, Int) -> Bool) -> Score {
  for line, voice in voices {
    var notes = List<Note>()
    for note in score.lines[line].notes {
      if notes.last() is some(held)
          and held.pitch == note.pitch
          and held.span.end == note.span.start
          and not voice.slots.has(:pinned(held))
          and not voice.slots.has(:pinned(note))
          and is_chosen(line, note.span.start) {
        notes[notes.size - 1].span.end = note.span.end
      } else {
        notes.push(note)
      }
    }

    score.lines[line].notes = notes
  }

  score
}

fn expect_as_modeled(plain: Score, score: Score, voices: [Voice], style: Style) {
  expect model.cost(score, style) is not none
  for line, voice in voices {
    (was, now) = (plain.lines[line].notes, score.lines[line].notes)
    for at in (was + now).flat_map(note => [note.span.start, note.span.end]) {
      expect sounding(was, at) == sounding(now, at)
    }

    for slot in voice.slots {
      if slot is :pinned(note) { expect now.has(note) }
    }
  }

  // Nothing has changed but for ties.
  expect score == tied_slowly(plain, voices, (line, at) => {
    not score.lines[line].notes.any(note => note.span.start == at)
  })

  all_tied = tied_slowly(plain, voices, (_, _) => true)
  if model.cost(all_tied, style) is not none { expect score == all_tied }
}

test "ties change no sound and no dead end, and the marks are of the tied lines" (seed: u64) {
  var rng = random.new(seed)
  (voices, style) = (samples.voices(edit rng, 8, 3, 100), samples.style(edit rng))
  options = Options {
    meter: samples.meter(edit rng),
    beam_width: 1 + rng.below(8),
    chart: samples.chart_for(edit rng, voices),
  }

  outcome = compose(voices, style, Options { ..options, tie_repeats: true })
  match compose(voices, style, options) {
    :dead_end(stuck) => expect outcome == :dead_end(stuck)
    :arranged(plain) => {
      :arranged(Arrangement { score, marks }) = outcome else panic("ties made a dead end")
      expect_as_modeled(plain.score, score, voices, style)
      expect marks == mark_ordered(score, style) and model.cost(score, style) == marks.penalty()
    }
  }
}
