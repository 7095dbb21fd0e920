// A slow, plain reading of the rules, for tests to compare the package with. It shares the
// package's types, and has to call none of its functions.

import ./chart { Chart, Chord }
import ./meter { Meter }
import ./pitch { Scale }
import ./rules {
  ChordFault, Clashes, Entry, Figure, LineFault, Move, PairFault, Pairs, Severity, Style,
}
import ./score { Line, Note, Score }
import ./voice { Voice }

// Each of the notes is a line's index and a start time. A clash has the terms of its rule too, and
// a foreign note has its rule's figures.
pub data Breach {
  rule: Text,
  severity: Severity,
  at: Int,
  notes: List<(Int, Int)>,
  clashes: Clashes? = none,
  figures: List<Figure> = [],
  is_doubling: Bool = false,
}

pub fn breaches(score: Score, style: Style) -> List<Breach> {
  var found = List<Breach>()
  for i, line in score.lines {
    for note in line.notes {
      if note.pitch < line.range.low or note.pitch > line.range.high {
        found.push(Breach {
          rule: "out of range",
          severity: :hard,
          at: note.span.start,
          notes: [(i, note.span.start)],
        })
      }
    }
  }

  for rule in style.rules {
    places = match rule.forbids {
      :in_line(fault) => line_faults(score, style, fault).map(notes => timed(notes))
      :between(pairs, fault) => pair_faults(score, style, pairs, fault).map(notes => timed(notes))
      :with_chord(fault) =>
        score.chart.chords.flat_map(chord => chord_faults(score, style, chord, fault))
    }

    clashes: Clashes? = if rule.forbids is :between(_, :clash(terms)) { terms } else { none }
    figures: List<Figure> = if rule.forbids is :with_chord(:foreign_note(terms)) {
      terms
    } else {
      []
    }

    for (at, notes) in places {
      if rule.scope == :where_no_chord and chord_over(score.chart, at) is not none { continue }
      found.push(Breach {
        rule: rule.name,
        severity: rule.severity,
        at,
        notes,
        clashes,
        figures,
        is_doubling: rule.forbids is :with_chord(:doubled_leading_note),
      })
    }
  }

  found
}

// A fault's time, and its notes.
type Place = (Int, List<(Int, Int)>)

fn timed(notes: [(Int, Int)]) -> Place {
  (notes.map(((_, start)) => start).max() else panic("a fault has notes"), notes)
}

// Returns none if a hard rule is broken.
pub fn cost(score: Score, style: Style) -> Int? {
  var total = 0
  for breach in breaches(score, style) {
    :soft(penalty) = breach.severity else return none
    total += penalty
  }

  total
}

// Fills the open slots in every way that the ranges, the scale and the chart allow. Where they
// allow none, a slot gets a pitch that is out of range, so that the notes before it can still be
// judged.
pub fn every_score(voices: [Voice], meter: Meter, chart: Chart, style: Style) -> List<Score> {
  var scores: List<Score> = [Score { lines: [], meter, chart }]
  for voice in voices {
    lines = every_line(voice, style.scale, chart)
    scores =
      scores.flat_map(score => lines.map(line => Score { ..score, lines: score.lines + [line] }))
  }

  scores
}

fn every_line(voice: Voice, scale: Scale, chart: Chart) -> List<Line> {
  var tunes: List<List<Note>> = [[]]
  for slot in voice.slots {
    var options: List<Note> = match slot {
      :pinned(note) => [note]
      :open(span) => List
        .filled_by(128, pitch => Note { pitch, span })
        .filter(
          note => voice.range.low <= note.pitch <= voice.range.high
            and is_offered(note, scale, chart)
        )
    }

    if options.is_empty() and slot is :open(span) {
      options.push(Note { pitch: (voice.range.high + 1) % 128, span })
    }

    tunes = tunes.flat_map(notes => options.map(note => notes + [note]))
  }

  tunes.map(notes => Line {
    name: voice.name,
    range: voice.range,
    notes,
    is_melody: voice.is_melody,
  })
}

// An open note may take the scale's pitches, or the tones of the chord that it starts under.
pub fn is_offered(note: Note, scale: Scale, chart: Chart) -> Bool {
  (is_in(scale, note.pitch) and not is_ruled_out(note, scale, chart))
    or (chord_over(chart, note.span.start) is some(chord) and is_tone(chord, note.pitch))
}

// The note is a semitone below a major third or a leading note that its chord has and the scale
// lacks, and isn't a chord tone itself.
pub fn is_ruled_out(note: Note, scale: Scale, chart: Chart) -> Bool {
  chord = chord_over(chart, note.span.start) else return false
  raised = tones(chord).filter(tone => {
    (tone == tones(chord)[1] and tone == (chord.root + 4) % 12) or tone == (scale.tonic + 11) % 12
  })

  raised.any(tone => not is_in(scale, tone) and (tone + 11) % 12 == note.pitch % 12)
    and not is_tone(chord, note.pitch)
}

fn chord_over(chart: Chart, at: Int) -> Chord? {
  chart.chords.first_where(chord => chord.span.start <= at < chord.span.end)
}

// Stacks thirds on the root, so the tones are the root, the third, the fifth and any seventh.
fn tones(chord: Chord) -> List<Int> {
  thirds: List<Int> = match chord.quality {
    :major => [4, 3]
    :minor => [3, 4]
    :diminished => [3, 3]
    :augmented => [4, 4]
    :dominant_seventh => [4, 3, 3]
    :minor_seventh => [3, 4, 3]
    :major_seventh => [4, 3, 4]
    :half_diminished => [3, 3, 4]
    :diminished_seventh => [3, 3, 3]
  }

  List.filled_by(thirds.size + 1, count => (chord.root + thirds[..count].sum()) % 12)
}

fn is_tone(chord: Chord, pitch: Int) -> Bool { tones(chord).has(pitch % 12) }

fn is_in(scale: Scale, pitch: Int) -> Bool {
  scale.degrees.any(degree => (scale.tonic + degree - pitch) % 12 == 0)
}

fn line_faults(score: Score, style: Style, fault: LineFault) -> List<List<(Int, Int)>> {
  var places = List<List<(Int, Int)>>()
  for i, line in score.lines {
    if line.is_melody { continue }
    for first in 0..line.notes.size {
      for last in first..line.notes.size {
        if last > first and previous(line, line.notes[last]) is none { break }
        run = line.notes[first..last + 1]
        if is_line_fault(fault, style, run.map(note => Int(note.pitch))) {
          places.push(run.map(note => (Int(i), Int(note.span.start))))
        }
      }
    }
  }

  places
}

fn is_line_fault(fault: LineFault, style: Style, run: [Int]) -> Bool {
  match fault {
    :outside(scale) => run is [a] and not is_in(scale, a)
    :move_over(limit) => run is [a, b] and (a > b + limit or b > a + limit)
    :move_by(sizes) => run is [a, b] and sizes.any(size => a + size == b or a - size == b)
    :unrecovered_leap(limit) => {
      [a, b, c] = run else return false
      step = style.largest_step
      (b - a > limit and not (b - step <= c < b)) or (a - b > limit and not (b < c <= b + step))
    }
  }
}

fn pair_faults(
  score: Score,
  style: Style,
  pairs: Pairs,
  fault: PairFault,
) -> List<List<(Int, Int)>> {
  var places = List<List<(Int, Int)>>()
  for j, lower in score.lines {
    for i, upper in score.lines[..j] {
      for a in upper.notes {
        for b in lower.notes {
          (at, end) = (max(a.span.start, b.span.start), min(a.span.end, b.span.end))
          if at >= end { continue }

          // A close counts every line that sounds at any time while its notes sound together.
          last = if fault is :closing_outside(_) { end - 1 } else { at }
          if not is_pair(score, pairs, i, j, at, last) { continue }
          notes = faulty_notes(fault, style, score.meter, upper, a, lower, b)
          if notes.is_empty() { continue }
          places.push(
            List.filled_by(
              notes.size,
              k => (if k % 2 == 0 { Int(i) } else { Int(j) }, Int(notes[k].span.start)),
            )
          )
        }
      }
    }
  }

  places
}

fn is_pair(score: Score, pairs: Pairs, i: Size, j: Size, first: Int, last: Int) -> Bool {
  sounds = score.lines.map(
    line => line.notes.any(note => note.span.start <= last and first < note.span.end)
  )
  (above, inside, below) =
    (sounds[..i].has(true), sounds[i + 1..j].has(true), sounds[j + 1..].has(true))
  match pairs {
    :all_pairs => true
    :outer => not above and not below
    :adjacent => not inside
    :with_bass => not below
    :above_bass => below
  }
}

fn faulty_notes(
  fault: PairFault,
  style: Style,
  meter: Meter,
  upper: Line,
  a: Note,
  lower: Line,
  b: Note,
) -> List<Note> {
  width = (a.pitch - b.pitch).abs()
  is_fault = match fault {
    :clash(clashes) => {
      not clashes.settled.has(width % 12)
        and not is_excused(clashes, style, meter, upper, a, lower, b)
        and not is_excused(clashes, style, meter, lower, b, upper, a)
    }
    :crossing => b.pitch > a.pitch
    :closer_than(limit) => width < limit
    :wider_than(limit) => width > limit
    :struck(set) => a.span.start == b.span.start and set.has(width % 12)
    :opening_outside(set) => meetings(upper, lower).first() == (a, b) and not set.has(width % 12)
    :closing_outside(set) => meetings(upper, lower).last() == (a, b) and not set.has(width % 12)
    :similar_motion | :parallel(_) | :direct(_) => {
      (some(from_a), some(from_b)) = (previous(upper, a), previous(lower, b)) else return []
      return if is_motion_fault(fault, style, from_a, a, from_b, b) {
        [a, b, from_a, from_b]
      } else {
        []
      }
    }
  }

  if is_fault { [a, b] } else { [] }
}

// Returns each two notes of the lines that sound together, in order of time.
fn meetings(upper: Line, lower: Line) -> List<(Note, Note)> {
  pairs = upper.notes.flat_map(a => lower.notes.map(b => (a, b)))
  pairs.filter(((a, b)) => max(a.span.start, b.span.start) < min(a.span.end, b.span.end))
}

fn is_motion_fault(
  fault: PairFault,
  style: Style,
  from_a: Note,
  a: Note,
  from_b: Note,
  b: Note,
) -> Bool {
  both_rise = a.pitch > from_a.pitch and b.pitch > from_b.pitch
  both_fall = a.pitch < from_a.pitch and b.pitch < from_b.pitch
  if a.span.start != b.span.start or not (both_rise or both_fall) { return false }
  (was, now) = ((from_a.pitch - from_b.pitch).abs() % 12, (a.pitch - b.pitch).abs() % 12)
  match fault {
    :parallel(set) => was == now and set.has(now)
    :direct(set) => was != now and set.has(now) and move(style, from_a, a) is :leap_up | :leap_down
    else => true
  }
}

// A figure goes on excusing its note while the other line strikes the same pitch again.
fn is_excused(
  clashes: Clashes,
  style: Style,
  meter: Meter,
  line: Line,
  note: Note,
  other: Line,
  against: Note,
) -> Bool {
  for strike in strikes_up_to(against, other, note) {
    if strike.pitch != against.pitch { break }
    if is_figure(clashes, style, meter, line, note, other, strike) { return true }
  }

  false
}

// Goes back from a note of a line, as far as a rest or the start of a note that is held against it.
fn strikes_up_to(last: Note, line: Line, held: Note) -> List<Note> {
  var strikes: List<Note> = [last], strike = last
  while strike.span.start > held.span.start {
    strike = previous(line, strike) else break
    strikes.push(strike)
  }

  strikes
}

fn is_figure(
  clashes: Clashes,
  style: Style,
  meter: Meter,
  line: Line,
  note: Note,
  other: Line,
  against: Note,
) -> Bool {
  next = line.notes.first_where(later => later.span.start == note.span.end) else return false
  if not starts_settled(clashes, next, other) { return false }
  entry: Entry = if note.span.start < against.span.start {
    if not starts_settled(clashes, note, other) { return false }
    if waits_too_long(meter, note, against.span.start) { return false }
    :held
  } else {
    source = previous(line, note) else return false
    :moved(move(style, source, note))
  }

  is_accented = falls_on_accent(meter, note, against)
  clashes.figures.has(Figure { entry, exit: move(style, note, next), is_accented })
}

fn falls_on_accent(meter: Meter, note: Note, against: Note) -> Bool {
  at = max(note.span.start, against.span.start)
  weight = strength(meter, at)
  for tick in at..note.span.end {
    if note.span.start == at and strength(meter, tick) > max(weight, 1) { return true }
  }

  weight == 5 or weight > strength(meter, note.span.end)
}

// Says whether a held note ends later than the first bar line after a time.
fn waits_too_long(meter: Meter, note: Note, at: Int) -> Bool {
  var bar_line = at + 1
  while strength(meter, bar_line) != 5 { bar_line += 1 }
  note.span.end > bar_line
}

// One note of a clash has a chance to make a figure at each of the other line's strikes so far.
// Returns the flaws of each chance.
pub fn chances(
  score: Score,
  style: Style,
  clashes: Clashes,
  figure: Figure,
  own: (Int, Int),
  opposite: (Int, Int),
) -> List<List<List<(Int, Int)>>> {
  (line, other) = (score.lines[own.0], score.lines[opposite.0])
  (some(note), some(against)) =
    (heard(line, own.1), heard(other, opposite.1)) else panic("a breach's notes are in the score")
  var found = List<List<List<(Int, Int)>>>(), changes = List<List<(Int, Int)>>()
  for strike in strikes_up_to(against, other, note) {
    struck = (opposite.0, Int(strike.span.start))
    if strike.pitch != against.pitch { changes.push([struck, opposite]) }
    found.push(changes + flaws(score, style, clashes, figure, own, struck))
  }

  found
}

// Returns each group of notes whose pitches keep one note of a clash from making a figure. The
// group is empty if the rhythm does.
fn flaws(
  score: Score,
  style: Style,
  clashes: Clashes,
  figure: Figure,
  own: (Int, Int),
  opposite: (Int, Int),
) -> List<List<(Int, Int)>> {
  (line, other) = (score.lines[own.0], score.lines[opposite.0])
  (some(note), some(against)) =
    (heard(line, own.1), heard(other, opposite.1)) else panic("a breach's notes are in the score")
  next = line.notes.first_where(later => later.span.start == note.span.end) else return [[]]
  if figure.is_accented != falls_on_accent(score.meter, note, against) { return [[]] }
  if (figure.entry is :held) != (note.span.start < against.span.start) { return [[]] }

  var found = List<List<(Int, Int)>>(), must_settle: List<Note> = [next]
  if move(style, note, next) != figure.exit { found.push([own, (own.0, next.span.start)]) }
  match figure.entry {
    :held => {
      if waits_too_long(score.meter, note, against.span.start) { return [[]] }
      must_settle.push(note)
    }
    :moved(entry) => {
      source = previous(line, note) else return [[]]
      if move(style, source, note) != entry { found.push([(own.0, source.span.start), own]) }
    }
  }

  for part in must_settle {
    if heard(other, part.span.start) is some(met) and not starts_settled(clashes, part, other) {
      found.push([(own.0, part.span.start), (opposite.0, met.span.start)])
    }
  }

  found
}

fn chord_faults(score: Score, style: Style, chord: Chord, fault: ChordFault) -> List<Place> {
  if fault is :wrong_bass | :missing(_) | :doubled_leading_note {
    return voicing_faults(score, style, chord, fault)
  }

  var places = List<Place>()
  for i, line in score.lines {
    if line.is_melody { continue }
    for note in line.notes {
      own = (Int(i), Int(note.span.start))
      match fault {
        :foreign_note(figures) => {
          at = max(note.span.start, chord.span.start)
          if at >= min(note.span.end, chord.span.end) or is_tone(chord, note.pitch) { continue }
          if figures.any(figure => foreign_flaws(score, style, figure, own, at).is_empty()) {
            continue
          }

          places.push((at, [own]))
        }
        :unresolved_seventh => {
          if note.span.end != chord.span.end or tones(chord).get(3) != note.pitch % 12 { continue }
          next = heard(line, note.span.end) else continue
          if move(style, note, next) is :step_up | :leap_up | :leap_down {
            places.push((next.span.start, [own, (i, next.span.start)]))
          }
        }
        else => panic("not a fault of one line")
      }
    }
  }

  places
}

fn voicing_faults(score: Score, style: Style, chord: Chord, fault: ChordFault) -> List<Place> {
  var sounding = List<(Int, Note)>()
  for i, line in score.lines {
    if heard(line, chord.span.start) is some(note) { sounding.push((i, note)) }
  }

  if sounding.size < 2 { return [] }
  marked: List<(Int, Note)> = match fault {
    :wrong_bass => sounding.last_items(1).filter(((_, note)) => note.pitch % 12 != chord.bass)
    :missing(tone) => {
      wanted = tones(chord).get(Int(tone)) else return []
      if sounding.any(((_, note)) => note.pitch % 12 == wanted) { [] } else { sounding }
    }
    :doubled_leading_note => {
      leading = sounding.filter(((_, note)) => note.pitch % 12 == (style.scale.tonic + 11) % 12)
      if leading.size >= 2 { leading } else { [] }
    }
    else => panic("not a fault of voicing")
  }

  if marked.is_empty() { return [] }
  [(chord.span.start, marked.map(((i, note)) => (i, Int(note.span.start))))]
}

// The same as `flaws`, for a note that is foreign to the chord at a time.
pub fn foreign_flaws(
  score: Score,
  style: Style,
  figure: Figure,
  own: (Int, Int),
  at: Int,
) -> List<List<(Int, Int)>> {
  line = score.lines[own.0]
  note = heard(line, own.1) else panic("a breach's notes are in the score")
  next = line.notes.first_where(later => later.span.start == note.span.end) else return [[]]
  chord_begins = score.chart.chords.any(chord => chord.span.start == at)
  if figure.is_accented != (chord_begins or falls_on_accent(score.meter, note, note)) {
    return [[]]
  }

  if (figure.entry is :held) != (note.span.start < at) { return [[]] }

  var found = List<List<(Int, Int)>>(), must_settle: List<Note> = [next]
  if move(style, note, next) != figure.exit { found.push([own, (own.0, next.span.start)]) }
  match figure.entry {
    :held => {
      if waits_too_long(score.meter, note, at) { return [[]] }
      must_settle.push(note)
    }
    :moved(entry) => {
      source = previous(line, note) else return [[]]
      if move(style, source, note) != entry { found.push([(own.0, source.span.start), own]) }
    }
  }

  for part in must_settle {
    if chord_over(score.chart, part.span.start) is some(chord) and not is_tone(chord, part.pitch) {
      found.push([(own.0, part.span.start)])
    }
  }

  found
}

fn starts_settled(clashes: Clashes, note: Note, other: Line) -> Bool {
  against = heard(other, note.span.start) else return true
  clashes.settled.has((note.pitch - against.pitch).abs() % 12)
}

fn strength(meter: Meter, at: Int) -> Int {
  (time, bar) = (at - meter.pickup, 480 * Int(meter.beats_per_bar))
  if time % bar == 0 { return 5 }
  if time % 480 == 0 {
    if time % (bar / 2) == 0 { return 4 }
    return if bar % (3 * 480) == 0 and time % (3 * 480) == 0 { 3 } else { 2 }
  }

  if time % 240 == 0 { 1 } else { 0 }
}

fn move(style: Style, a: Note, b: Note) -> Move {
  rise = b.pitch - a.pitch
  if rise > style.largest_step { return :leap_up }
  if rise < -style.largest_step { return :leap_down }
  if rise > 0 { :step_up } else if rise < 0 { :step_down } else { :repeat }
}

fn heard(line: Line, at: Int) -> Note? {
  line.notes.first_where(note => note.span.start <= at < note.span.end)
}

fn previous(line: Line, note: Note) -> Note? {
  line.notes.first_where(earlier => earlier.span.end == note.span.start)
}
