// What it means to break a rule. Marking is proved against this, so it's the page to read to see
// what the proofs promise. It has to call none of the code that finds or judges faults.

import ./chart { Chart, Chord, Tone }
import ./meter { Tick }
import ./pitch { Interval, Pitch, Scale }
import ./rules {
  ChordFault, Clashes, Fault, Figure, LineFault, Move, PairFault, Pairs, Rule, Style,
}
import ./score { Note, NoteId, Score }

// No hard rule is broken by any notes of the score.
pub spec fn obeys(score: Score, style: Style) -> Bool {
  every rule in style.rules {
    if rule.severity is :hard {
      every at: Tick {
        every notes: List<NoteId> {
          not (applies(score, rule, at) and breaks(score, style, rule.forbids, at, notes))
        }
      }
    }
  }
}

pub spec fn applies(score: Score, rule: Rule, at: Int) -> Bool {
  rule.scope == :everywhere or chord_over(score.chart, at) is none
}

pub spec fn chord_over(chart: Chart, at: Int) -> Chord? {
  chart.chords.first_where(chord => chord.span.start <= at < chord.span.end)
}

pub spec fn is_in_range(score: Score) -> Bool {
  every at: Tick {
    every notes: List<NoteId> { not is_out_of_range(score, at, notes) }
  }
}

// This is one note, which starts at this time and is outside its line's range.
pub spec fn is_out_of_range(score: Score, at: Int, notes: [NoteId]) -> Bool {
  if notes.size != 1 or not score.has(notes[0]) { return false }
  (range, pitch) = (score.lines[notes[0].line].range, score.note(notes[0]).pitch)
  score.note(notes[0]).span.start == at and (pitch < range.low or pitch > range.high)
}

// These notes make the fault at this time. They are listed as a violation lists them.
pub spec fn breaks(score: Score, style: Style, fault: Fault, at: Int, notes: [NoteId]) -> Bool {
  judged = judged_notes(score, fault, at, notes)
  is_place(score, fault, at, judged)
    and is_wrong(score, style, fault, at, judged)
    and notes == blamed_notes(score, style, fault, judged)
}

// A doubled leading note is judged on all the notes that are sounding, and is blamed on just the
// leading notes among them. Any other fault is judged on the notes that it's blamed on.
pub spec fn judged_notes(score: Score, fault: Fault, at: Int, blamed: [NoteId]) -> [NoteId] {
  if fault is :with_chord(:doubled_leading_note) { heard_at(score, at) } else { blamed }
}

pub spec fn blamed_notes(score: Score, style: Style, fault: Fault, judged: [NoteId]) -> [NoteId] {
  if fault is not :with_chord(:doubled_leading_note) { return judged }
  judged.filter(id => score.pitch_of(id) is some(pitch) and leads_to_tonic(style.scale, pitch))
}

spec fn leads_to_tonic(scale: Scale, pitch: Int) -> Bool {
  (pitch + 1 - scale.tonic).floor_mod(12) == 0
}

// The rhythm puts these notes where the fault could be made at this time.
pub spec fn is_place(score: Score, fault: Fault, at: Int, notes: [NoteId]) -> Bool {
  claim if result {
    takes(fault, notes.size) and every id in notes { score.has(id) }
  }

  takes(fault, notes.size) and match fault {
    :in_line(_) => {
      is_run(score, notes)
        and not score.lines[notes[0].line].is_melody
        and at == score.note(notes[notes.size - 1]).span.start
    }
    :between(pairs, kind) => {
      is_pair(score, pairs, notes[0], notes[1], kind is :closing_outside(_))
        and is_timed_for(score, kind, notes)
        and at == meeting_time(score, notes[0], notes[1])
    }
    :with_chord(kind) => {
      chord_for(score, fault, at) is some(chord) and meets_chord(score, kind, chord, at, notes)
    }
  }
}

// The fault is judged on this many notes.
pub spec fn takes(fault: Fault, count: Int) -> Bool {
  match fault {
    :in_line(:outside(_)) | :with_chord(:foreign_note(_) | :wrong_bass) => count == 1
    :in_line(:unrecovered_leap(_)) => count == 3
    :between(_, :similar_motion | :parallel(_) | :direct(_)) => count == 4
    :with_chord(:missing(_) | :doubled_leading_note) => count >= 2
    else => count == 2
  }
}

// The chord that a fault at this time is judged by.
pub spec fn chord_for(score: Score, fault: Fault, at: Int) -> Chord? {
  match fault {
    :in_line(_) | :between(_, _) => none
    :with_chord(:unresolved_seventh) => chord_over(score.chart, at - 1)
    :with_chord(_) => chord_over(score.chart, at)
  }
}

pub spec fn meets_chord(
  score: Score,
  fault: ChordFault,
  chord: Chord,
  at: Int,
  notes: [NoteId],
) -> Bool {
  opaque

  claim if result {
    notes.size >= 1
      and score.sounds(notes[notes.size - 1], at)
      and every id in notes { score.has(id) }
  }

  match fault {
    :foreign_note(_) => {
      notes.size == 1
        and score.sounds(notes[0], at)
        and not score.lines[notes[0].line].is_melody
        and at == max(score.note(notes[0]).span.start, chord.span.start)
    }
    :unresolved_seventh => {
      notes.size == 2
        and score.leads_into(notes[0], notes[1])
        and not score.lines[notes[0].line].is_melody
        and at == score.note(notes[0]).span.end
        and at == chord.span.end
    }
    :wrong_bass => {
      heard = heard_at(score, at)
      at == chord.span.start and heard.size >= 2 and notes == [heard[heard.size - 1]]
    }
    :missing(_) | :doubled_leading_note =>
      at == chord.span.start and notes.size >= 2 and notes == heard_at(score, at)
  }
}

// The notes that are sounding at a time, from the highest line to the lowest.
pub spec fn heard_at(score: Score, at: Int) -> [NoteId] { heard_above(score, score.lines.size, at) }

// The same, in just the lines that are listed before this one.
pub spec fn heard_above(score: Score, end: Int, at: Int) -> [NoteId] {
  opaque

  claim result.size <= max(end, 0) and every id in result { score.sounds(id, at) }

  if end <= 0 or end > score.lines.size { return [] }
  (line, above) = (end - 1, heard_above(score, end - 1, at))
  index = score.lines[line].notes.find_where(note => note.span.start <= at < note.span.end)
    else return above
  above + [NoteId { line, index }]
}

// The notes follow one another in one line, with no rest between them.
pub spec fn is_run(score: Score, notes: [NoteId]) -> Bool {
  (every id in notes { score.has(id) })
    and every i in 1..notes.size { score.leads_into(notes[i - 1], notes[i]) }
}

// The time at which the later of two notes starts.
pub spec fn meeting_time(score: Score, a: NoteId, b: NoteId) -> Int {
  require score.has(a) and score.has(b)

  max(score.note(a).span.start, score.note(b).span.start)
}

// The time at which the earlier of two notes ends.
pub spec fn parting_time(score: Score, a: NoteId, b: NoteId) -> Int {
  require score.has(a) and score.has(b)

  min(score.note(a).span.end, score.note(b).span.end)
}

// The notes sound together, and their lines are one of these pairs. That goes by the lines that
// sound as they begin to, or for a close, by those that sound at any time until they part.
pub spec fn is_pair(
  score: Score,
  pairs: Pairs,
  upper: NoteId,
  lower: NoteId,
  is_close: Bool,
) -> Bool {
  if not (score.has(upper) and score.has(lower) and upper.line < lower.line) { return false }
  at = meeting_time(score, upper, lower)
  until = if is_close { parting_time(score, upper, lower) } else { at + 1 }
  is_top = are_silent(score, 0, upper.line, at, until)
  is_bass = are_silent(score, lower.line + 1, score.lines.size, at, until)
  score.sounds(upper, at) and score.sounds(lower, at) and match pairs {
    :all_pairs => true
    :outer => is_top and is_bass
    :adjacent => are_silent(score, upper.line + 1, lower.line, at, until)
    :with_bass => is_bass
    :above_bass => not is_bass
  }
}

// No line from first up to, but not including, end sounds from one time until another.
pub spec fn are_silent(score: Score, first: Int, end: Int, at: Int, until: Int) -> Bool {
  every id: NoteId {
    if first <= id.line < end and score.has(id) {
      score.note(id).span.end <= at or until <= score.note(id).span.start
    }
  }
}

// The notes are the upper and the lower one, and for a fault of motion, the two that led to them.
pub spec fn is_timed_for(score: Score, fault: PairFault, notes: [NoteId]) -> Bool {
  require notes.size >= 2 and score.has(notes[0]) and score.has(notes[1])

  (upper, lower) = (notes[0], notes[1])
  both_start = score.note(upper).span.start == score.note(lower).span.start
  match fault {
    :clash(_) | :crossing | :closer_than(_) | :wider_than(_) => notes.size == 2
    :struck(_) => notes.size == 2 and both_start
    :opening_outside(_) => notes.size == 2 and meet_first(score, upper, lower)
    :closing_outside(_) => notes.size == 2 and meet_last(score, upper, lower)
    :similar_motion | :parallel(_) | :direct(_) => {
      notes.size == 4
        and both_start
        and score.leads_into(notes[2], upper)
        and score.leads_into(notes[3], lower)
    }
  }
}

// The two notes' lines never sound together before these notes do.
pub spec fn meet_first(score: Score, upper: NoteId, lower: NoteId) -> Bool {
  require score.has(upper) and score.has(lower)

  every a in score.lines[upper.line].notes {
    every b in score.lines[lower.line].notes {
      start = max(a.span.start, b.span.start)
      if start < min(a.span.end, b.span.end) { start >= meeting_time(score, upper, lower) }
    }
  }
}

// The two notes' lines never sound together after these notes do.
pub spec fn meet_last(score: Score, upper: NoteId, lower: NoteId) -> Bool {
  require score.has(upper) and score.has(lower)

  every a in score.lines[upper.line].notes {
    every b in score.lines[lower.line].notes {
      end = min(a.span.end, b.span.end)
      if max(a.span.start, b.span.start) < end { end <= parting_time(score, upper, lower) }
    }
  }
}

// The pitches make the fault, and no figure excuses it.
pub spec fn is_wrong(score: Score, style: Style, fault: Fault, at: Int, notes: [NoteId]) -> Bool {
  require takes(fault, notes.size) and every id in notes { score.has(id) }

  pitches = notes.map(id => score.pitch_of(id) else 0)
  are_faulty(style, fault, chord_for(score, fault, at), pitches) and match fault {
    :between(_, :clash(clashes)) => {
      not is_excused(score, style, clashes, notes[0], notes[1])
        and not is_excused(score, style, clashes, notes[1], notes[0])
    }
    :with_chord(:foreign_note(figures)) =>
      not makes_figure(score, style, figures, notes[0], at, :chart)
    else => true
  }
}

pub spec fn are_faulty(style: Style, fault: Fault, chord: Chord?, pitches: [Pitch]) -> Bool {
  require takes(fault, pitches.size)

  match fault {
    :in_line(:outside(scale)) => not is_in_scale(scale, pitches[0])
    :in_line(:move_over(limit)) => (pitches[1] - pitches[0]).abs() > limit
    :in_line(:move_by(sizes)) => any size in sizes { (pitches[1] - pitches[0]).abs() == size }
    :in_line(:unrecovered_leap(limit)) => {
      (leap, next) = (pitches[1] - pitches[0], pitches[2] - pitches[1])
      (leap > limit and not is_move(style, :step_down, next))
        or (leap < -limit and not is_move(style, :step_up, next))
    }
    :between(_, :clash(clashes)) => not is_among(clashes.settled, pitches[0] - pitches[1])
    :between(_, :crossing) => pitches[0] < pitches[1]
    :between(_, :closer_than(limit)) => -limit < pitches[0] - pitches[1] < limit
    :between(_, :wider_than(limit)) => not (-limit <= pitches[0] - pitches[1] <= limit)
    :between(_, :struck(set)) => is_among(set, pitches[0] - pitches[1])
    :between(_, :opening_outside(set) | :closing_outside(set)) =>
      not is_among(set, pitches[0] - pitches[1])
    :between(_, :similar_motion) => go_the_same_way(pitches)
    :between(_, :parallel(set)) => {
      (now, was) = (pitches[0] - pitches[1], pitches[2] - pitches[3])
      go_the_same_way(pitches) and is_among(set, now) and was.abs() % 12 == now.abs() % 12
    }
    :between(_, :direct(set)) => {
      (now, was) = (pitches[0] - pitches[1], pitches[2] - pitches[3])
      top_leaps = (pitches[0] - pitches[2]).abs() > style.largest_step
      go_the_same_way(pitches)
        and is_among(set, now)
        and was.abs() % 12 != now.abs() % 12
        and top_leaps
    }
    :with_chord(:foreign_note(_)) => chord is some(over) and not is_tone(over, pitches[0])
    :with_chord(:unresolved_seventh) => {
      chord is some(ended)
        and has_as(ended, :seventh, pitches[0])
        and not (0 <= pitches[0] - pitches[1] <= style.largest_step)
    }
    :with_chord(:wrong_bass) => chord is some(over) and (pitches[0] - over.bass).floor_mod(12) != 0
    :with_chord(:missing(tone)) => {
      chord is some(over)
        and not (tone == :seventh and over.quality is :major | :minor | :diminished | :augmented)
        and every pitch in pitches { not has_as(over, tone, pitch) }
    }
    :with_chord(:doubled_leading_note) => {
      chord is not none and pitches.count(pitch => leads_to_tonic(style.scale, pitch)) >= 2
    }
  }
}

pub spec fn is_tone(chord: Chord, pitch: Int) -> Bool {
  has_as(chord, :root, pitch)
    or has_as(chord, :third, pitch)
    or has_as(chord, :fifth, pitch)
    or has_as(chord, :seventh, pitch)
}

// The chord has the pitch as this tone, in some octave.
pub spec fn has_as(chord: Chord, tone: Tone, pitch: Int) -> Bool {
  above_root = (pitch - chord.root).floor_mod(12)
  match (tone, chord.quality) {
    (:root, _) => above_root == 0
    (:third, :major | :augmented | :dominant_seventh | :major_seventh) => above_root == 4
    (:third, _) => above_root == 3
    (:fifth, :diminished | :half_diminished | :diminished_seventh) => above_root == 6
    (:fifth, :augmented) => above_root == 8
    (:fifth, _) => above_root == 7
    (:seventh, :diminished_seventh) => above_root == 9
    (:seventh, :dominant_seventh | :minor_seventh | :half_diminished) => above_root == 10
    (:seventh, :major_seventh) => above_root == 11
    (:seventh, _) => false
  }
}

spec fn go_the_same_way(pitches: [Pitch]) -> Bool {
  require pitches.size == 4

  (pitches[0] > pitches[2] and pitches[1] > pitches[3])
    or (pitches[0] < pitches[2] and pitches[1] < pitches[3])
}

spec fn is_in_scale(scale: Scale, pitch: Int) -> Bool {
  any degree in scale.degrees { (pitch - scale.tonic).floor_mod(12) == degree }
}

// A difference of pitches, up or down, is one of these intervals, give or take some octaves.
pub spec fn is_among(intervals: [Interval], difference: Int) -> Bool {
  any interval in intervals { difference.abs() % 12 == interval }
}

pub spec fn is_move(style: Style, move: Move, rise: Int) -> Bool {
  match move {
    :repeat => rise == 0
    :step_up => 0 < rise <= style.largest_step
    :step_down => -style.largest_step <= rise < 0
    :leap_up => rise > style.largest_step
    :leap_down => rise < -style.largest_step
  }
}

// What a figure is heard against. A line has its index, and the intervals that are settled with it.
pub type Ground = line(Size, List<Interval>) | chart

spec fn has_ground(score: Score, ground: Ground) -> Bool {
  if ground is :line(line, _) { line < score.lines.size }
}

// The note makes a figure where it meets the other, or did so against an earlier note whose pitch
// the other line has only struck again since.
pub spec fn is_excused(
  score: Score,
  style: Style,
  clashes: Clashes,
  id: NoteId,
  other: NoteId,
) -> Bool {
  require score.has(id) and score.has(other)

  any first: NoteId { is_excused_from(score, style, clashes, id, first, other) }
}

// The note makes a figure against `first`, whose pitch is struck again all the way up to `last`.
pub spec fn is_excused_from(
  score: Score,
  style: Style,
  clashes: Clashes,
  id: NoteId,
  first: NoteId,
  last: NoteId,
) -> Bool {
  if not (lasts_from(score, id, first, last) and has_one_pitch(score, first, last)) { return false }
  (at, ground) = (meeting_time(score, id, first), Ground.line(last.line, clashes.settled))
  makes_figure(score, style, clashes.figures, id, at, ground)
}

// The note meets `first`, from which the other line goes on to `last` with no rest.
pub spec fn lasts_from(score: Score, id: NoteId, first: NoteId, last: NoteId) -> Bool {
  if not (score.overlap(id, first) and score.has(last)) { return false }
  notes = score.lines[last.line].notes
  first.line == last.line
    and first.index <= last.index
    and every i in first.index..last.index { notes[i].span.end == notes[i + 1].span.start }
}

spec fn has_one_pitch(score: Score, first: NoteId, last: NoteId) -> Bool {
  require score.has(last)

  notes = score.lines[last.line].notes
  every i in first.index..last.index { notes[i].pitch == notes[last.index].pitch }
}

// The note, which is at odds with its ground at this time, makes one of the figures.
pub spec fn makes_figure(
  score: Score,
  style: Style,
  figures: [Figure],
  id: NoteId,
  at: Int,
  ground: Ground,
) -> Bool {
  require score.has(id) and has_ground(score, ground)

  (notes, note) = (score.lines[id.line].notes, score.note(id))
  next = notes.get(id.index + 1) else return false
  next.span.start == note.span.end
    and starts_settled(score, next, ground)
    and any figure in figures {
      figure.is_accented == is_accented_at(score, note, at, ground)
        and is_move(style, figure.exit, next.pitch - note.pitch)
        and match figure.entry {
          :held => is_held_in_time(score, note, at) and starts_settled(score, note, ground)
          :moved(move) => {
            note.span.start == at
              and notes.get(id.index - 1) is some(source)
              and source.span.end == at
              and is_move(style, move, note.pitch - source.pitch)
          }
        }
    }
}

// The note is held into this time, and ends no later than the first bar line after it.
pub spec fn is_held_in_time(score: Score, note: Note, at: Int) -> Bool {
  note.span.start < at and not score.meter.has_bar_line_between(at, note.span.end)
}

// A note's clash at this time is accented. Against the chart, it always is where a chord begins.
pub spec fn is_accented_at(score: Score, note: Note, at: Int, ground: Ground) -> Bool {
  (ground is :chart and chord_over(score.chart, at) is some(chord) and chord.span.start == at)
    or falls_on_accent(score, note, at)
}

// The meter accents a note's clash at this time. Syncopation counts only if the note starts with
// the clash, or else any long note would make a suspension of whatever is played against it.
pub spec fn falls_on_accent(score: Score, note: Note, at: Int) -> Bool {
  if note.span.start < at {
    score.meter.is_strong(at, note.span.end)
  } else {
    score.meter.accents(at, note.span.end)
  }
}

// The note is settled against whatever its ground is sounding when it starts.
pub spec fn starts_settled(score: Score, note: Note, ground: Ground) -> Bool {
  require has_ground(score, ground)

  match ground {
    :line(other, settled) => every heard in score.lines[other].notes {
      if heard.span.start <= note.span.start < heard.span.end {
        is_among(settled, note.pitch - heard.pitch)
      }
    }
    :chart => if chord_over(score.chart, note.span.start) is some(chord) {
      is_tone(chord, note.pitch)
    }
  }
}
