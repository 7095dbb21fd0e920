// A slow, plain reading of the rules, for tests to compare the package with. It shares the
// package's types, and has to call none of its functions.

import ./chart { Chart, Chord }
import ./meter { Meter }
import ./pitch { Interval, Scale }
import ./rules {
  ChordFault, Clashes, Entry, Fault, Figure, LineFault, Move, PairFault, Pairs, Severity, Style,
}
import ./score { Line, Note, Score }
import ./voice { Voice }

// A note, with the index of its line.
pub data Placed { line: Size, pitch: Int, start: Int, end: Int }

pub fn placed(line: Size, note: Note) -> Placed {
  Placed { line, pitch: note.pitch, start: note.span.start, end: note.span.end }
}

// The fault is the one that the rule forbids, or none for a note that is out of range.
pub data Breach { rule: Text, severity: Severity, at: Int, notes: List<Placed>, fault: Fault? }

// The time and the notes of a fault that was made.
data Finding { at: Int, notes: List<Placed> }

pub fn breaches(score: Score, style: Style) -> List<Breach> {
  var found = List<Breach>()
  for i, line in score.lines {
    for note in notes_in(score, i) {
      if line.range.low <= note.pitch <= line.range.high { continue }
      found.push(Breach {
        rule: "out of range",
        severity: :hard,
        at: note.start,
        notes: [note],
        fault: none,
      })
    }
  }

  for rule in style.rules {
    findings = match rule.forbids {
      :in_line(fault) => line_faults(score, style, fault)
      :between(pairs, fault) => pair_faults(score, style, pairs, fault)
      :with_chord(fault) =>
        score.chart.chords.flat_map(chord => chord_faults(score, style, chord, fault))
    }

    for finding in findings {
      Finding { at, notes } = finding
      if rule.scope == :where_no_chord and chord_over(score.chart, at) is not none { continue }
      found.push(Breach {
        rule: rule.name,
        severity: rule.severity,
        at,
        notes,
        fault: rule.forbids,
      })
    }
  }

  found
}

// Returns none if a hard rule is broken.
pub fn cost(score: Score, style: Style) -> Int? {
  var total = 0
  for breach in breaches(score, style) {
    :soft(penalty) = breach.severity else return none
    total += penalty
  }

  total
}

// Fills the open slots in every way that the ranges, the scale and the chart allow. Where they
// allow none, a slot gets a pitch that is out of range, so that the notes before it can still be
// judged.
pub fn every_score(voices: [Voice], meter: Meter, chart: Chart, style: Style) -> List<Score> {
  var scores: List<Score> = [Score { lines: [], meter, chart }]
  for voice in voices {
    lines = every_line(voice, style.scale, chart)
    scores =
      scores.flat_map(score => lines.map(line => Score { ..score, lines: score.lines + [line] }))
  }

  scores
}

fn every_line(voice: Voice, scale: Scale, chart: Chart) -> List<Line> {
  var tunes: List<List<Note>> = [[]]
  for slot in voice.slots {
    var options: List<Note> = match slot {
      :pinned(note) => [note]
      :open(span) => List
        .filled_by(128, pitch => Note { pitch, span })
        .filter(
          note => voice.range.low <= note.pitch <= voice.range.high
            and is_offered(note, scale, chart)
        )
    }

    if options.is_empty() and slot is :open(span) {
      options.push(Note { pitch: (voice.range.high + 1) % 128, span })
    }

    tunes = tunes.flat_map(notes => options.map(note => notes + [note]))
  }

  tunes.map(notes => Line {
    name: voice.name,
    range: voice.range,
    notes,
    is_melody: voice.is_melody,
  })
}

// An open note may take the scale's pitches, or the tones of the chord that it starts under.
pub fn is_offered(note: Note, scale: Scale, chart: Chart) -> Bool {
  (is_in(scale, note.pitch) and not is_ruled_out(note, scale, chart))
    or (chord_over(chart, note.span.start) is some(chord) and is_tone(chord, note.pitch))
}

// The note is a semitone below a major third or a leading note that its chord has and the scale
// lacks, and isn't a chord tone itself.
pub fn is_ruled_out(note: Note, scale: Scale, chart: Chart) -> Bool {
  chord = chord_over(chart, note.span.start) else return false
  raised = tones(chord).filter(tone => {
    (tone == tones(chord)[1] and tone == (chord.root + 4) % 12) or tone == (scale.tonic + 11) % 12
  })

  raised.any(tone => not is_in(scale, tone) and (tone + 11) % 12 == note.pitch % 12)
    and not is_tone(chord, note.pitch)
}

fn chord_over(chart: Chart, at: Int) -> Chord? {
  chart.chords.first_where(chord => chord.span.start <= at < chord.span.end)
}

// Stacks thirds on the root, so the tones are the root, the third, the fifth and any seventh.
fn tones(chord: Chord) -> List<Int> {
  thirds: List<Int> = match chord.quality {
    :major => [4, 3]
    :minor => [3, 4]
    :diminished => [3, 3]
    :augmented => [4, 4]
    :dominant_seventh => [4, 3, 3]
    :minor_seventh => [3, 4, 3]
    :major_seventh => [4, 3, 4]
    :half_diminished => [3, 3, 4]
    :diminished_seventh => [3, 3, 3]
  }

  List.filled_by(thirds.size + 1, count => (chord.root + thirds[..count].sum()) % 12)
}

fn is_tone(chord: Chord, pitch: Int) -> Bool { tones(chord).has(pitch % 12) }

fn is_in(scale: Scale, pitch: Int) -> Bool {
  scale.degrees.any(degree => (scale.tonic + degree - pitch) % 12 == 0)
}

fn line_faults(score: Score, style: Style, fault: LineFault) -> List<Finding> {
  var found = List<Finding>()
  for i, line in score.lines {
    if line.is_melody { continue }
    notes = notes_in(score, i)
    for first in 0..notes.size {
      for last in first..notes.size {
        if last > first and previous(score, notes[last]) is none { break }
        run = notes[first..last + 1]
        if is_line_fault(fault, style, run.map(note => note.pitch)) {
          found.push(Finding { at: notes[last].start, notes: run })
        }
      }
    }
  }

  found
}

fn is_line_fault(fault: LineFault, style: Style, run: [Int]) -> Bool {
  match fault {
    :outside(scale) => run is [a] and not is_in(scale, a)
    :move_over(limit) => run is [a, b] and (a > b + limit or b > a + limit)
    :move_by(sizes) => run is [a, b] and sizes.any(size => a + size == b or a - size == b)
    :unrecovered_leap(limit) => {
      [a, b, c] = run else return false
      step = style.largest_step
      (b - a > limit and not (b - step <= c < b)) or (a - b > limit and not (b < c <= b + step))
    }
  }
}

fn pair_faults(score: Score, style: Style, pairs: Pairs, fault: PairFault) -> List<Finding> {
  var found = List<Finding>()
  for lower in 0..score.lines.size {
    for upper in 0..lower {
      for (a, b) in meetings(score, upper, lower) {
        at = max(a.start, b.start)

        // A close counts every line that sounds at any time while its notes sound together.
        last = if fault is :closing_outside(_) { min(a.end, b.end) - 1 } else { at }
        if is_pair(score, pairs, upper, lower, at, last)
            and faulty_notes(score, style, fault, a, b) is some(notes) {
          found.push(Finding { at, notes })
        }
      }
    }
  }

  found
}

// Returns each two notes of the lines that sound together, in order of time.
fn meetings(score: Score, upper: Size, lower: Size) -> List<(Placed, Placed)> {
  var found = List<(Placed, Placed)>()
  for a in score.lines[upper].notes {
    for b in score.lines[lower].notes {
      if max(a.span.start, b.span.start) < min(a.span.end, b.span.end) {
        found.push((placed(upper, a), placed(lower, b)))
      }
    }
  }

  found
}

fn is_pair(score: Score, pairs: Pairs, i: Size, j: Size, first: Int, last: Int) -> Bool {
  sounds = score.lines.map(
    line => line.notes.any(note => note.span.start <= last and first < note.span.end)
  )
  (above, inside, below) =
    (sounds[..i].has(true), sounds[i + 1..j].has(true), sounds[j + 1..].has(true))
  match pairs {
    :all_pairs => true
    :outer => not above and not below
    :adjacent => not inside
    :with_bass => not below
    :above_bass => below
  }
}

// Returns the notes that make a fault where an upper note meets a lower one, if they make it.
fn faulty_notes(
  score: Score,
  style: Style,
  fault: PairFault,
  a: Placed,
  b: Placed,
) -> List<Placed>? {
  width = (a.pitch - b.pitch).abs()
  is_fault = match fault {
    :clash(clashes) => {
      not clashes.settled.has(width % 12)
        and not is_excused(score, style, clashes, a, b)
        and not is_excused(score, style, clashes, b, a)
    }
    :crossing => b.pitch > a.pitch
    :closer_than(limit) => width < limit
    :wider_than(limit) => width > limit
    :struck(set) => a.start == b.start and set.has(width % 12)
    :opening_outside(set) =>
      meetings(score, a.line, b.line).first() == (a, b) and not set.has(width % 12)
    :closing_outside(set) =>
      meetings(score, a.line, b.line).last() == (a, b) and not set.has(width % 12)
    :similar_motion | :parallel(_) | :direct(_) => {
      (from_a, from_b) = (try previous(score, a), try previous(score, b))
      if not is_motion_fault(fault, style, from_a, a, from_b, b) { return none }
      return [a, b, from_a, from_b]
    }
  }

  if is_fault { [a, b] } else { none }
}

fn is_motion_fault(
  fault: PairFault,
  style: Style,
  from_a: Placed,
  a: Placed,
  from_b: Placed,
  b: Placed,
) -> Bool {
  both_rise = a.pitch > from_a.pitch and b.pitch > from_b.pitch
  both_fall = a.pitch < from_a.pitch and b.pitch < from_b.pitch
  if a.start != b.start or not (both_rise or both_fall) { return false }
  (was, now) = ((from_a.pitch - from_b.pitch).abs() % 12, (a.pitch - b.pitch).abs() % 12)
  match fault {
    :parallel(set) => was == now and set.has(now)
    :direct(set) => was != now and set.has(now) and move(style, from_a, a) is :leap_up | :leap_down
    else => true
  }
}

fn chord_faults(score: Score, style: Style, chord: Chord, fault: ChordFault) -> List<Finding> {
  if fault is :wrong_bass | :missing(_) | :doubled_leading_note {
    return voicing_faults(score, style, chord, fault)
  }

  var found = List<Finding>()
  for i, line in score.lines {
    if line.is_melody { continue }
    for note in notes_in(score, i) {
      match fault {
        :foreign_note(figures) => {
          at = max(note.start, chord.span.start)
          if at >= min(note.end, chord.span.end) or is_tone(chord, note.pitch) { continue }
          if not makes_figure(score, style, figures, note, at, :chart) {
            found.push(Finding { at, notes: [note] })
          }
        }
        :unresolved_seventh => {
          if note.end != chord.span.end or tones(chord).get(3) != note.pitch % 12 { continue }
          resolution = next(score, note) else continue
          if move(style, note, resolution) is :step_up | :leap_up | :leap_down {
            found.push(Finding { at: resolution.start, notes: [note, resolution] })
          }
        }
        else => panic("not a fault of one line")
      }
    }
  }

  found
}

fn voicing_faults(score: Score, style: Style, chord: Chord, fault: ChordFault) -> List<Finding> {
  var sounding = List<Placed>()
  for line in 0..score.lines.size {
    if heard(score, line, chord.span.start) is some(note) { sounding.push(note) }
  }

  if sounding.size < 2 { return [] }
  marked: List<Placed> = match fault {
    :wrong_bass => sounding.last_items(1).filter(note => note.pitch % 12 != chord.bass)
    :missing(tone) => {
      wanted = tones(chord).get(Int(tone)) else return []
      if sounding.any(note => note.pitch % 12 == wanted) { [] } else { sounding }
    }
    :doubled_leading_note => {
      leading = sounding.filter(note => note.pitch % 12 == (style.scale.tonic + 11) % 12)
      if leading.size >= 2 { leading } else { [] }
    }
    else => panic("not a fault of voicing")
  }

  if marked.is_empty() { [] } else { [Finding { at: chord.span.start, notes: marked }] }
}

// A figure goes on excusing its note while the other line strikes the same pitch again.
fn is_excused(score: Score, style: Style, clashes: Clashes, note: Placed, against: Placed) -> Bool {
  ground = Ground.line(against.line, clashes.settled)
  for strike in strikes_up_to(score, against, note) {
    if strike.pitch != against.pitch { break }
    at = max(note.start, strike.start)
    if makes_figure(score, style, clashes.figures, note, at, ground) { return true }
  }

  false
}

// Goes back from a note, as far as a rest or the start of a note that is held against it.
pub fn strikes_up_to(score: Score, last: Placed, held: Placed) -> List<Placed> {
  var strikes: List<Placed> = [last], strike = last
  while strike.start > held.start {
    strike = previous(score, strike) else break
    strikes.push(strike)
  }

  strikes
}

// What a figure is heard against. A line has its index, and the intervals that are settled with it.
pub type Ground = line(Size, List<Interval>) | chart

fn makes_figure(
  score: Score,
  style: Style,
  figures: [Figure],
  note: Placed,
  at: Int,
  ground: Ground,
) -> Bool {
  resolution = next(score, note) else return false
  if not starts_settled(score, resolution, ground) { return false }
  entry: Entry = if note.start < at {
    if not starts_settled(score, note, ground) { return false }
    if waits_too_long(score.meter, note, at) { return false }
    :held
  } else {
    source = previous(score, note) else return false
    :moved(move(style, source, note))
  }

  is_accented = falls_on_accent(score, note, at, ground)
  figures.has(Figure { entry, exit: move(style, note, resolution), is_accented })
}

// A note is settled against a rest, and where there's no chord.
pub fn starts_settled(score: Score, note: Placed, ground: Ground) -> Bool {
  match ground {
    :line(line, settled) => {
      against = heard(score, line, note.start) else return true
      settled.has((note.pitch - against.pitch).abs() % 12)
    }
    :chart => {
      chord = chord_over(score.chart, note.start) else return true
      is_tone(chord, note.pitch)
    }
  }
}

pub fn falls_on_accent(score: Score, note: Placed, at: Int, ground: Ground) -> Bool {
  if ground is :chart and score.chart.chords.any(chord => chord.span.start == at) { return true }
  weight = strength(score.meter, at)
  for tick in at..note.end {
    if note.start == at and strength(score.meter, tick) > max(weight, half_beat) { return true }
  }

  weight == bar_line or weight > strength(score.meter, note.end)
}

// Says whether a held note ends later than the first bar line after a time.
pub fn waits_too_long(meter: Meter, note: Placed, at: Int) -> Bool {
  var next_bar = at + 1
  while strength(meter, next_bar) != bar_line { next_bar += 1 }
  note.end > next_bar
}

// The strengths that have rules of their own.
const bar_line = 5
const half_beat = 1

fn strength(meter: Meter, at: Int) -> Int {
  (time, bar) = (at - meter.pickup, 480 * Int(meter.beats_per_bar))
  if time % bar == 0 { return bar_line }
  if time % 480 == 0 {
    if time % (bar / 2) == 0 { return 4 }
    return if bar % (3 * 480) == 0 and time % (3 * 480) == 0 { 3 } else { 2 }
  }

  if time % 240 == 0 { half_beat } else { 0 }
}

pub fn move(style: Style, a: Placed, b: Placed) -> Move {
  rise = b.pitch - a.pitch
  if rise > style.largest_step { return :leap_up }
  if rise < -style.largest_step { return :leap_down }
  if rise > 0 { :step_up } else if rise < 0 { :step_down } else { :repeat }
}

fn notes_in(score: Score, line: Size) -> List<Placed> {
  score.lines[line].notes.map(note => placed(line, note))
}

pub fn heard(score: Score, line: Size, at: Int) -> Placed? {
  placed(
    line,
    try score.lines[line].notes.first_where(note => note.span.start <= at < note.span.end),
  )
}

// The note that leads straight into this one.
pub fn previous(score: Score, note: Placed) -> Placed? { heard(score, note.line, note.start - 1) }

// The note that this one leads straight into.
pub fn next(score: Score, note: Placed) -> Placed? { heard(score, note.line, note.end) }
