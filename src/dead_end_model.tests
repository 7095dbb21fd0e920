// A slow reading of where a search has to stop. It writes the voices out in every possible way, and
// works out the note at which each of those scores would have died.

import ./chart { Chart }
import ./compose { DeadEnd }
import ./helpers { written }
import ./meter { Meter }
import ./model { Breach, Ground, Placed }
import ./notation { format_notes }
import ./rules { Clashes, Figure, Style }
import ./score { Score }
import ./voice { Voice }

// The dead end is where the longest lived scores die, and names just the rules that kill them
// there.
pub fn expect_as_modeled(
  stuck: DeadEnd,
  voices: [Voice],
  meter: Meter,
  chart: Chart,
  style: Style,
) {
  var causes = Map<Turn, Set<Text>>(), pasts = Map<Turn, Set<List<Text>>>()
  for score in model.every_score(voices, meter, chart, style) {
    fatal = model.breaches(score, style).filter(breach => breach.severity is :hard)
    deaths = fatal.map(breach => fatal_turn(breach, score, voices, style) else panic("no flaw"))
    death = deaths.min() else panic("a legal score was missed")
    pasts.get_or_insert(death, Set()).add(written_before(death.start, score))
    for index, breach in fatal {
      if deaths[index] == death { causes.get_or_insert(death, Set()).add(breach.rule) }
    }
  }

  last = causes.keys().max() else panic("the model has no score")

  // With no pitch to try, no other rule had a say.
  if causes[last].has("out of range") { causes[last] = Set.of<Text>(["out of range"]) }
  expect stuck.at == last.start and stuck.note.line == last.line(voices)
  expect stuck.position == meter.position(last.start)
    and stuck.voice == voices[last.line(voices)].name
  expect voices[stuck.note.line].slots[stuck.note.index].span().start == last.start
  expect causes.get(last) == Set.of(stuck.blockers.map(blocker => blocker.rule))
  expect stuck.blockers.map(blocker => -blocker.tries).is_sorted()
  expect pasts[last].has(written(stuck.so_far)) and stuck.so_far.meter == meter
  expect stuck.so_far.chart == chart
}

fn written_before(at: Int, score: Score) -> List<Text> {
  score.lines.map(line => format_notes(line.notes.filter(note => note.span.start < at), :sharps))
}

// A note's turn to be placed. Of the notes that start together, the melody's comes first, then the
// other pins, and then the open slots, each from the lowest line up.
data Turn { start: Int, is_open: Bool, is_companion: Bool, lines_below: Int }

Turn is Ordered

fn Turn.line(self, voices: [Voice]) -> Int { voices.size - 1 - @lines_below }

fn turns(notes: [Placed], voices: [Voice]) -> List<Turn> {
  notes.map(note => {
    voice = voices[note.line]
    Turn {
      start: note.start,
      is_open: voice.slots.any(slot => slot is :open(span) and span.start == note.start),
      is_companion: not voice.is_melody,
      lines_below: voices.size - 1 - note.line,
    }
  })
}

fn last_open_turn(notes: [Placed], voices: [Voice]) -> Turn? {
  turns(notes, voices).filter(turn => turn.is_open).max()
}

// A breach is fatal as soon as its open notes are placed, or if it has none, its pinned ones. A
// clash or a foreign note also waits until each figure that might have excused it has shown a flaw.
fn fatal_turn(breach: Breach, score: Score, voices: [Voice], style: Style) -> Turn? {
  if breach.fault is some(:with_chord(:doubled_leading_note)) {
    return doubling_turn(breach.notes, voices)
  }

  due = try (last_open_turn(breach.notes, voices) else turns(breach.notes, voices).max())
  var fatal = due
  for chance in chances(breach, score, style) {
    fatal =
      max(fatal, try chance.flaws.map(flaw => last_open_turn(flaw.notes, voices) else due).min())
  }

  fatal
}

// A leading note is doubled by its second pin, or else as soon as an open note makes two.
fn doubling_turn(notes: [Placed], voices: [Voice]) -> Turn? {
  placed = turns(notes, voices).sorted()
  pins = placed.filter(turn => not turn.is_open)
  pins.get(1) else placed.filter(turn => turn.is_open).get(1 - pins.size)
}

// One figure that a note might have made at one time, and all that kept it from doing so.
data Chance { flaws: List<Flaw> }

// Notes whose pitches spoil a figure. There are none if the rhythm spoils it.
data Flaw { notes: List<Placed> }

// Returns each chance that a breach had to be excused.
fn chances(breach: Breach, score: Score, style: Style) -> List<Chance> {
  match (breach.fault, breach.notes) {
    (some(:with_chord(:foreign_note(figures))), [note]) =>
      figures.map(figure => Chance { flaws: flaws(score, style, figure, note, breach.at, :chart) })
    (some(:between(_, :clash(clashes))), [upper, lower]) => {
      chances_against(score, style, clashes, upper, lower)
        + chances_against(score, style, clashes, lower, upper)
    }
    else => []
  }
}

// One note of a clash has a chance to make each figure at each of the other line's strikes so far.
// A change of pitch since that strike is a flaw.
fn chances_against(
  score: Score,
  style: Style,
  clashes: Clashes,
  note: Placed,
  against: Placed,
) -> List<Chance> {
  var found = List<Chance>(), changes = List<Flaw>()
  ground = Ground.line(against.line, clashes.settled)
  for strike in model.strikes_up_to(score, against, note) {
    if strike.pitch != against.pitch { changes.push(Flaw { notes: [strike, against] }) }
    at = max(note.start, strike.start)
    for figure in clashes.figures {
      found.push(Chance { flaws: changes + flaws(score, style, figure, note, at, ground) })
    }
  }

  found
}

const wrong_rhythm: List<Flaw> = [Flaw { notes: [] }]

// Returns all that keeps a note from making a figure at a time.
fn flaws(
  score: Score,
  style: Style,
  figure: Figure,
  note: Placed,
  at: Int,
  ground: Ground,
) -> List<Flaw> {
  resolution = model.next(score, note) else return wrong_rhythm
  if figure.is_accented != model.falls_on_accent(score, note, at, ground) { return wrong_rhythm }
  if (figure.entry is :held) != (note.start < at) { return wrong_rhythm }

  var found = List<Flaw>(), must_settle: List<Placed> = [resolution]
  if model.move(style, note, resolution) != figure.exit {
    found.push(Flaw { notes: [note, resolution] })
  }

  match figure.entry {
    :held => {
      if model.waits_too_long(score.meter, note, at) { return wrong_rhythm }
      must_settle.push(note)
    }
    :moved(entry) => {
      source = model.previous(score, note) else return wrong_rhythm
      if model.move(style, source, note) != entry { found.push(Flaw { notes: [source, note] }) }
    }
  }

  for part in must_settle {
    if model.starts_settled(score, part, ground) { continue }
    if ground is :line(other, _) and model.heard(score, other, part.start) is some(met) {
      found.push(Flaw { notes: [part, met] })
    } else {
      found.push(Flaw { notes: [part] })
    }
  }

  found
}
