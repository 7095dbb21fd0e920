// Writes the open notes of some voices, and says how that went.

import ./marking { Marks, mark_ordered }
import ./meter { Meter, Position, Tick }
import ./pitch { Scale }
import ./rules { Style }
import ./score { Line, NoteId, Score }
import ./search { BeamWidth, search }
import ./voice { Voice }

pub data Options {
  meter: Meter = Meter {},

  // How many versions are kept after each note. More take longer, and find better lines.
  beam_width: BeamWidth = 100,
}

pub type Outcome = arranged(Arrangement) | dead_end(DeadEnd)

// The score has a line for each voice, in the same order. The marks are its penalties.
pub data Arrangement { score: Score, marks: Marks }

// No version could place this note, where `note.index` counts the voice's slots.
pub data DeadEnd { at: Tick, position: Position, note: NoteId }

pub fn compose(voices: [Voice], style: Style, options: Options) -> Outcome {
  found = search(voices, options.meter, style, options.beam_width)
  if found.stop is some(stop) {
    at = voices[stop.note.line].slots[stop.note.index].span().start
    return :dead_end(DeadEnd { at, position: options.meter.position(at), note: stop.note })
  }

  score = Score { lines: chosen_lines(voices, style.scale, found.choices), meter: options.meter }

  // The search looks at a few notes at a time, so the whole score is marked afresh.
  marks = mark_ordered(score, style)
  if not marks.obeys_hard_rules() { panic("the lines that were written break a hard rule") }
  :arranged(Arrangement { score, marks })
}

fn chosen_lines(voices: [Voice], scale: Scale, choices: [List<Size>]) -> List<Line> {
  List.filled_by(voices.size, line => chosen_line(voices[line], scale, choices[line]))
}

fn chosen_line(voice: Voice, scale: Scale, choices: [Size]) -> Line {
  palette = scale.pitches_in(voice.range)
  voice.line(index => palette[choices[index]])
}
