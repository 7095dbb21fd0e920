// Writes the open notes of some voices, and says how that went.

import ./chart { Chart }
import ./decorate { decorate }
import ./marking { Marks, mark_ordered }
import ./meaning { obeys }
import ./meter { Length, Meter, Position, Tick, beat }
import ./pitch { Scale }
import ./rules { Style }
import ./score { Line, NoteId, Score }
import ./search { BeamWidth, Blocker, Stop, is_worst_first, search }
import ./ties { tie_repeats }
import ./voice { Voice }

pub data Options {
  meter: Meter = Meter {},

  // How many versions are kept after each note. More take longer, and find better lines.
  beam_width: BeamWidth = 100,

  // The lengths to try for passing notes, in order of preference. With none, no leap is filled.
  passing_lengths: List<Length> = [2 * beat, beat, beat / 2],

  // The chords to write to. The score that comes back keeps them.
  chart: Chart = Chart {},

  // Whether a voice holds a note instead of striking it again. A pinned note is never tied, and no
  // tie is made that would break a hard rule.
  tie_repeats: Bool = false,
}

pub type Outcome = arranged(Arrangement) | dead_end(DeadEnd)

// The score has a line for each voice, in the same order. The marks are its penalties.
pub data Arrangement { score: Score, marks: Marks }

// The point at which every version died.
pub data DeadEnd {
  at: Tick,
  position: Position,

  // The note that couldn't be placed. `note.index` counts the slots of the voice.
  voice: Text,
  note: NoteId,

  // The rules that stopped it, starting with the one that stopped the most tries.
  blockers: List<Blocker>,

  // If this is true, the rules can't be met with these rhythms, ranges and pins in this scale and
  // chart. If not, some versions had been dropped for lack of room, and a wider beam might get
  // through.
  is_certain: Bool,

  // The notes before this point in the cheapest version, without decoration.
  so_far: Score,
}

DeadEnd is Shown {
  fn text(self) -> Text {
    rules = @blockers.map(blocker => blocker.rule).join(", ")
    advice = if @is_certain { "" } else { " (a wider beam might get through)" }
    "{@position}: {@voice} is stopped by {rules}{advice}"
  }
}

// Each voice has its line, which keeps its pinned notes and stays in its range.
pub spec fn is_faithful(score: Score, voices: [Voice]) -> Bool {
  score.lines.size == voices.size and every line, voice in voices {
    voice.labels(score.lines[line])
      and voice.is_kept_in(score.lines[line].notes)
      and voice.can_reach(score.lines[line].notes)
  }
}

// No note that the chart rules out starts anywhere but at a pin.
pub spec fn has_none_ruled_out(score: Score, voices: [Voice], scale: Scale) -> Bool {
  score.lines.size == voices.size and every line, voice in voices {
    every note in score.lines[line].notes {
      if score.chart.rules_out(note.pitch, note.span.start, scale) {
        voice.pins_at(note.span.start)
      }
    }
  }
}

// The voice, the time and the beat are all those of the note that the dead end names.
pub spec fn DeadEnd.is_at_its_note(self, voices: [Voice], meter: Meter) -> Bool {
  voice = voices.get(@note.line) else return false
  slot = voice.slots.get(@note.index) else return false
  @voice == voice.name and @at == slot.span().start and meter.names(@at, @position)
}

pub fn compose(voices: [Voice], style: Style, options: Options) -> Outcome {
  claim if result is :arranged(arrangement) {
    is_faithful(arrangement.score, voices)
      and has_none_ruled_out(arrangement.score, voices, style.scale)
  }

  claim if result is :arranged(arrangement) {
    arrangement.score.is_in_order()
      and arrangement.score.meter == options.meter
      and arrangement.score.chart == options.chart
  }

  claim if result is :arranged(arrangement) {
    arrangement.marks == mark_ordered(arrangement.score, style)
      and arrangement.marks.obeys_hard_rules()
  }

  claim if result is :arranged(arrangement) {
    obeys(arrangement.score, style) and arrangement.marks.are_exact(arrangement.score, style)
  }

  claim if result is :dead_end(stuck) {
    stuck.is_at_its_note(voices, options.meter) and is_worst_first(stuck.blockers)
  }

  found = search(voices, options.meter, options.chart, style, options.beam_width)
  if found.stop is some(stop) {
    return :dead_end(dead_end(stop, voices, style.scale, options, found.choices))
  }

  var score =
    decorated(voices, style, options.meter, options.chart, options.passing_lengths, found.choices)
  if options.tie_repeats { tie_repeats(edit score, voices, style) }

  // The steps above mostly look at a few notes at a time, so the whole is marked afresh.
  marks = mark_ordered(score, style)
  if not marks.obeys_hard_rules() { panic("the lines that were written break a hard rule") }
  :arranged(Arrangement { score, marks })
}

// Writes out the search's choices, with their passing notes.
fn decorated(
  voices: [Voice],
  style: Style,
  meter: Meter,
  chart: Chart,
  lengths: [Length],
  choices: [List<Size>],
) -> Score {
  claim is_faithful(result, voices) and has_none_ruled_out(result, voices, style.scale)
  claim result.is_in_order() and result.meter == meter and result.chart == chart

  var score = Score { lines: chosen_lines(voices, style.scale, chart, choices), meter, chart }
  for line, voice in voices {
    // The lines that are still to be decorated have one note for each slot.
    invariant every later in line..voices.size {
      voices[later].is_outlined_by(score.lines[later].notes)
    }

    decorate(edit score, line, voice, style, lengths)
  }

  score
}

fn dead_end(
  stop: Stop,
  voices: [Voice],
  scale: Scale,
  options: Options,
  choices: [List<Size>],
) -> DeadEnd {
  voice = voices[stop.note.line]
  at = voice.slots[stop.note.index].span().start
  DeadEnd {
    at,
    position: options.meter.position(at),
    voice: voice.name,
    note: stop.note,
    blockers: stop.blockers,
    is_certain: stop.is_certain,
    so_far: Score {
      lines: chosen_lines(voices.map(whole => whole.before(at)), scale, options.chart, choices),
      meter: options.meter,
      chart: options.chart,
    },
  }
}

fn chosen_lines(voices: [Voice], scale: Scale, chart: Chart, choices: [List<Size>]) -> List<Line> {
  List.filled_by(voices.size, line => chosen_line(voices[line], scale, chart, choices[line]))
}

// Reads the search's indexes in palettes that are built afresh. Whatever the search chose, a pitch
// then comes from a palette, so it's proved to be in range and not ruled out without a word about
// the beam.
fn chosen_line(voice: Voice, scale: Scale, chart: Chart, choices: [Size]) -> Line {
  voice.line(index => {
    chart.palette(voice.slots[index].span().start, scale, voice.range)[choices[index]]
  })
}
