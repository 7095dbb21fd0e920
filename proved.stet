// The package's promises, stated of the calls that a user makes.

import ./descant {
  Note, NoteId, Options, Scale, Score, Slot, Style, Voice, compose, mark, textbook_style,
}
import ./src/meaning { breaks, obeys }

pub proof fn the_melody_never_changes(
  tune: [Note],
  voices: [Voice],
  line: Size,
  style: Style,
  options: Options,
) {
  require line < voices.size and voices[line].slots == tune.map(note => Slot.pinned(note))
  claim if compose(voices, style, options) returns outcome {
    if outcome is :arranged(arrangement) { arrangement.score.lines[line].notes == tune }
  }
}

pub proof fn a_pinned_note_never_changes(
  note: Note,
  voices: [Voice],
  line: Size,
  style: Style,
  options: Options,
) {
  require line < voices.size and voices[line].slots.has(:pinned(note))
  claim if compose(voices, style, options) returns outcome {
    if outcome is :arranged(arrangement) { arrangement.score.lines[line].notes.has(note) }
  }
}

pub proof fn every_note_is_in_range(voices: [Voice], line: Size, style: Style, options: Options) {
  require line < voices.size
  claim if compose(voices, style, options) returns outcome {
    if outcome is :arranged(arrangement) {
      every note in arrangement.score.lines[line].notes {
        voices[line].range.low <= note.pitch <= voices[line].range.high
      }
    }
  }
}

pub proof fn marking_is_exact(score: Score, style: Style) {
  claim if mark(score, style) returns marks { marks.are_exact(score, style) }
}

// This holds because compose marks its result, and would panic sooner than return a bad one.
pub proof fn no_hard_rule_is_broken(voices: [Voice], style: Style, options: Options) {
  claim if compose(voices, style, options) returns outcome {
    if outcome is :arranged(arrangement) { obeys(arrangement.score, style) }
  }
}

// The harms that the textbook style is there to prevent, in terms of the notes alone.

pub proof fn textbook_lines_never_leap_awkwardly(
  voices: [Voice],
  line: Size,
  index: Size,
  scale: Scale,
  options: Options,
) {
  require line < voices.size and not voices[line].is_melody
  claim if compose(voices, textbook_style(scale), options) returns outcome {
    if outcome is :arranged(arrangement)
        and move_at(arrangement.score, line, index) is some((before, after)) {
      size = (after.pitch - before.pitch).abs()
      size <= 12 and size != 6 and size != 10 and size != 11
    }
  }

  if compose(voices, textbook_style(scale), options) is :arranged(arrangement)
      and move_at(arrangement.score, line, index) is not none {
    notes = [NoteId { line, index: index - 1 }, NoteId { line, index }]
    style = textbook_style(scale)
    prove not breaks(arrangement.score, style, :in_line(:move_over(12)), notes)
    prove not breaks(arrangement.score, style, :in_line(:move_by([6, 10, 11])), notes)
  }
}

// A note of a line and the one that leads straight into it, in order of time.
spec fn move_at(score: Score, line: Int, index: Int) -> (Note, Note)? {
  notes = (try score.lines.get(line)).notes
  (before, after) = (try notes.get(index - 1), try notes.get(index))
  if before.span.end == after.span.start { (before, after) } else { none }
}
