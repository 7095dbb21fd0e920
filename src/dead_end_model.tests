// A slow reading of where a search has to stop. It writes the voices out in every possible way, and
// works out the note at which each of those scores would have died.

import ./chart { Chart }
import ./compose { DeadEnd }
import ./helpers { written }
import ./meter { Meter }
import ./model
import ./notation { format_notes }
import ./rules { Style }
import ./score { Score }
import ./voice { Voice }

// The dead end is where the longest lived scores die, and names just the rules that kill them
// there.
pub fn expect_as_modeled(
  stuck: DeadEnd,
  voices: [Voice],
  meter: Meter,
  chart: Chart,
  style: Style,
) {
  var causes = Map<Turn, Set<Text>>(), pasts = Map<Turn, Set<List<Text>>>()
  for score in model.every_score(voices, meter, chart, style) {
    fatal = model.breaches(score, style).filter(breach => breach.severity is :hard)
    deaths = fatal.map(breach => fatal_turn(breach, score, voices, style) else panic("no flaw"))
    death = deaths.min() else panic("a legal score was missed")
    pasts.get_or_insert(death, Set()).add(written_before(death.0, score))
    for index, breach in fatal {
      if deaths[index] == death { causes.get_or_insert(death, Set()).add(breach.rule) }
    }
  }

  last = causes.keys().max() else panic("the model has no score")

  // With no pitch to try, no other rule had a say.
  if causes[last].has("out of range") { causes[last] = Set.of<Text>(["out of range"]) }
  expect stuck.at == last.0 and stuck.note.line == -last.2
  expect stuck.position == meter.position(last.0) and stuck.voice == voices[-last.2].name
  expect voices[stuck.note.line].slots[stuck.note.index].span().start == last.0
  expect causes.get(last) == Set.of(stuck.blockers.map(blocker => blocker.rule))
  expect stuck.blockers.map(blocker => -blocker.tries).is_sorted()
  expect pasts[last].has(written(stuck.so_far)) and stuck.so_far.meter == meter
  expect stuck.so_far.chart == chart
}

fn written_before(at: Int, score: Score) -> List<Text> {
  score.lines.map(line => format_notes(line.notes.filter(note => note.span.start < at), :sharps))
}

// A note's turn to be placed: its start, its rank, and minus its line. The rank is 0 in the
// melody, 1 for another pin and 2 for an open slot.
type Turn = (Int, Int, Int)

fn turns(notes: [(Int, Int)], voices: [Voice]) -> List<Turn> {
  notes.map(((line, start)) => {
    is_open = voices[line].slots.any(slot => slot is :open(span) and span.start == start)
    (start, if is_open { 2 } else if voices[line].is_melody { 0 } else { 1 }, -line)
  })
}

fn last_open_turn(notes: [(Int, Int)], voices: [Voice]) -> Turn? {
  turns(notes, voices).filter(turn => turn.1 == 2).max()
}

// A breach is fatal as soon as its open notes are placed, or if it has none, its pinned ones. A
// clash or a foreign note also waits until each figure that might have excused it has shown a flaw.
fn fatal_turn(breach: model.Breach, score: Score, voices: [Voice], style: Style) -> Turn? {
  if breach.is_doubling { return doubling_turn(breach.notes, voices) }
  due = try (last_open_turn(breach.notes, voices) else turns(breach.notes, voices).max())
  var fatal = due
  for figure in breach.figures {
    flaws = model.foreign_flaws(score, style, figure, breach.notes[0], breach.at)
    fatal = max(fatal, try flaws.map(flaw => last_open_turn(flaw, voices) else due).min())
  }

  (some(clashes), [upper, lower]) = (breach.clashes, breach.notes) else return fatal
  for figure in clashes.figures {
    for (own, opposite) in [(upper, lower), (lower, upper)] {
      for flaws in model.chances(score, style, clashes, figure, own, opposite) {
        fatal = max(fatal, try flaws.map(flaw => last_open_turn(flaw, voices) else due).min())
      }
    }
  }

  fatal
}

// A leading note is doubled by its second pin, or else as soon as an open note makes two.
fn doubling_turn(notes: [(Int, Int)], voices: [Voice]) -> Turn? {
  placed = turns(notes, voices).sorted()
  pins = placed.filter(turn => turn.1 != 2)
  pins.get(1) else placed.filter(turn => turn.1 == 2).get(1 - pins.size)
}
