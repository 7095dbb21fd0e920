// The package's promises, stated of the calls that a user makes.

import ./descant { Note, Options, Score, Slot, Style, Voice, compose, mark }

pub proof fn the_melody_never_changes(
  tune: [Note],
  voices: [Voice],
  line: Size,
  style: Style,
  options: Options,
) {
  require line < voices.size and voices[line].slots == tune.map(note => Slot.pinned(note))
  claim if compose(voices, style, options) returns outcome {
    if outcome is :arranged(arrangement) { arrangement.score.lines[line].notes == tune }
  }
}

pub proof fn a_pinned_note_never_changes(
  note: Note,
  voices: [Voice],
  line: Size,
  style: Style,
  options: Options,
) {
  require line < voices.size and voices[line].slots.has(:pinned(note))
  claim if compose(voices, style, options) returns outcome {
    if outcome is :arranged(arrangement) { arrangement.score.lines[line].notes.has(note) }
  }
}

pub proof fn every_note_is_in_range(voices: [Voice], line: Size, style: Style, options: Options) {
  require line < voices.size
  claim if compose(voices, style, options) returns outcome {
    if outcome is :arranged(arrangement) {
      every note in arrangement.score.lines[line].notes {
        voices[line].range.low <= note.pitch <= voices[line].range.high
      }
    }
  }
}

pub proof fn marking_is_exact(score: Score, style: Style) {
  claim if mark(score, style) returns marks { marks.are_exact(score, style) }
}
