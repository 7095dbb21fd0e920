// What it means to break a rule. Marking is proved against this, so it's the page to read to see
// what the proofs promise. It has to call none of the code that finds or judges faults.

import ./chart { Chart, Chord }
import ./meter { Tick }
import ./pitch { Interval, Pitch, Scale }
import ./rules { Clashes, Fault, Figure, LineFault, Move, PairFault, Pairs, Rule, Style }
import ./score { Line, Note, NoteId, Score }

// No hard rule is broken by any notes of the score.
pub spec fn obeys(score: Score, style: Style) -> Bool {
  every rule in style.rules {
    if rule.severity is :hard {
      every at: Tick {
        every notes: List<NoteId> {
          not (applies(score, rule, at) and breaks(score, style, rule.forbids, at, notes))
        }
      }
    }
  }
}

pub spec fn applies(score: Score, rule: Rule, at: Int) -> Bool {
  rule.scope == :everywhere or chord_over(score.chart, at) is none
}

pub spec fn chord_over(chart: Chart, at: Int) -> Chord? {
  chart.chords.first_where(chord => chord.span.start <= at < chord.span.end)
}

pub spec fn is_in_range(score: Score) -> Bool {
  every at: Tick {
    every notes: List<NoteId> { not is_out_of_range(score, at, notes) }
  }
}

// This is one note, which starts at this time and is outside its line's range.
pub spec fn is_out_of_range(score: Score, at: Int, notes: [NoteId]) -> Bool {
  if notes.size != 1 or not score.has(notes[0]) { return false }
  (range, pitch) = (score.lines[notes[0].line].range, score.note(notes[0]).pitch)
  score.note(notes[0]).span.start == at and (pitch < range.low or pitch > range.high)
}

// These notes make the fault at this time. They are listed as a violation lists them.
pub spec fn breaks(score: Score, style: Style, fault: Fault, at: Int, notes: [NoteId]) -> Bool {
  is_place(score, fault, at, notes) and is_wrong(score, style, fault, notes)
}

// The rhythm puts these notes where the fault could be made, and the last of them starts at this
// time.
pub spec fn is_place(score: Score, fault: Fault, at: Int, notes: [NoteId]) -> Bool {
  claim if result {
    notes.size == size_of(fault) and every id in notes { score.has(id) }
  }

  notes.size == size_of(fault) and match fault {
    :in_line(_) => {
      is_run(score, notes)
        and not score.lines[notes[0].line].is_melody
        and at == score.note(notes[notes.size - 1]).span.start
    }
    :between(pairs, kind) => {
      is_pair(score, pairs, notes[0], notes[1])
        and is_timed_for(score, kind, notes)
        and at == meeting_time(score, notes[0], notes[1])
    }
  }
}

pub spec fn size_of(fault: Fault) -> Int {
  match fault {
    :in_line(:outside(_)) => 1
    :in_line(:unrecovered_leap(_)) => 3
    :between(_, :similar_motion | :parallel(_) | :direct(_)) => 4
    else => 2
  }
}

// The notes follow one another in one line, with no rest between them.
pub spec fn is_run(score: Score, notes: [NoteId]) -> Bool {
  (every id in notes { score.has(id) })
    and every i in 1..notes.size { score.leads_into(notes[i - 1], notes[i]) }
}

// The time at which the later of two notes starts.
pub spec fn meeting_time(score: Score, a: NoteId, b: NoteId) -> Int {
  require score.has(a) and score.has(b)

  max(score.note(a).span.start, score.note(b).span.start)
}

// The notes sound together, and as they begin to, their lines are one of these pairs.
pub spec fn is_pair(score: Score, pairs: Pairs, upper: NoteId, lower: NoteId) -> Bool {
  if not (score.has(upper) and score.has(lower) and upper.line < lower.line) { return false }
  at = meeting_time(score, upper, lower)
  is_top = are_silent(score, 0, upper.line, at)
  is_bass = are_silent(score, lower.line + 1, score.lines.size, at)
  score.sounds(upper, at) and score.sounds(lower, at) and match pairs {
    :all_pairs => true
    :outer => is_top and is_bass
    :adjacent => are_silent(score, upper.line + 1, lower.line, at)
    :with_bass => is_bass
    :above_bass => not is_bass
  }
}

// No line from first up to, but not including, end is sounding.
pub spec fn are_silent(score: Score, first: Int, end: Int, at: Int) -> Bool {
  every id: NoteId {
    if first <= id.line < end { not score.sounds(id, at) }
  }
}

// The notes are the upper and the lower one, and for a fault of motion, the two that led to them.
pub spec fn is_timed_for(score: Score, fault: PairFault, notes: [NoteId]) -> Bool {
  require notes.size >= 2 and score.has(notes[0]) and score.has(notes[1])

  (upper, lower) = (notes[0], notes[1])
  both_start = score.note(upper).span.start == score.note(lower).span.start
  match fault {
    :clash(_) | :crossing | :closer_than(_) | :wider_than(_) => notes.size == 2
    :struck(_) => notes.size == 2 and both_start
    :opening_outside(_) => notes.size == 2 and meet_first(score, upper, lower)
    :closing_outside(_) => notes.size == 2 and meet_last(score, upper, lower)
    :similar_motion | :parallel(_) | :direct(_) => {
      notes.size == 4
        and both_start
        and score.leads_into(notes[2], upper)
        and score.leads_into(notes[3], lower)
    }
  }
}

// The two notes' lines never sound together before these notes do.
pub spec fn meet_first(score: Score, upper: NoteId, lower: NoteId) -> Bool {
  require score.has(upper) and score.has(lower)

  every a in score.lines[upper.line].notes {
    every b in score.lines[lower.line].notes {
      start = max(a.span.start, b.span.start)
      if start < min(a.span.end, b.span.end) { start >= meeting_time(score, upper, lower) }
    }
  }
}

// The two notes' lines never sound together after these notes do.
pub spec fn meet_last(score: Score, upper: NoteId, lower: NoteId) -> Bool {
  require score.has(upper) and score.has(lower)

  parting_time = min(score.note(upper).span.end, score.note(lower).span.end)
  every a in score.lines[upper.line].notes {
    every b in score.lines[lower.line].notes {
      end = min(a.span.end, b.span.end)
      if max(a.span.start, b.span.start) < end { end <= parting_time }
    }
  }
}

// The pitches make the fault, and no figure excuses it.
pub spec fn is_wrong(score: Score, style: Style, fault: Fault, notes: [NoteId]) -> Bool {
  require notes.size == size_of(fault) and every id in notes { score.has(id) }

  if not are_faulty(style, fault, notes.map(id => score.pitch_of(id) else 0)) { return false }
  :between(_, :clash(clashes)) = fault else return true
  not is_excused(score, style, clashes, notes[0], notes[1])
    and not is_excused(score, style, clashes, notes[1], notes[0])
}

pub spec fn are_faulty(style: Style, fault: Fault, pitches: [Pitch]) -> Bool {
  require pitches.size == size_of(fault)

  match fault {
    :in_line(:outside(scale)) => not is_in_scale(scale, pitches[0])
    :in_line(:move_over(limit)) => (pitches[1] - pitches[0]).abs() > limit
    :in_line(:move_by(sizes)) => any size in sizes { (pitches[1] - pitches[0]).abs() == size }
    :in_line(:unrecovered_leap(limit)) => {
      (leap, next) = (pitches[1] - pitches[0], pitches[2] - pitches[1])
      (leap > limit and not is_move(style, :step_down, next))
        or (leap < -limit and not is_move(style, :step_up, next))
    }
    :between(_, :clash(clashes)) => not is_among(clashes.settled, pitches[0] - pitches[1])
    :between(_, :crossing) => pitches[0] < pitches[1]
    :between(_, :closer_than(limit)) => -limit < pitches[0] - pitches[1] < limit
    :between(_, :wider_than(limit)) => not (-limit <= pitches[0] - pitches[1] <= limit)
    :between(_, :struck(set)) => is_among(set, pitches[0] - pitches[1])
    :between(_, :opening_outside(set) | :closing_outside(set)) =>
      not is_among(set, pitches[0] - pitches[1])
    :between(_, :similar_motion) => go_the_same_way(pitches)
    :between(_, :parallel(set)) => {
      (now, was) = (pitches[0] - pitches[1], pitches[2] - pitches[3])
      go_the_same_way(pitches) and is_among(set, now) and was.abs() % 12 == now.abs() % 12
    }
    :between(_, :direct(set)) => {
      (now, was) = (pitches[0] - pitches[1], pitches[2] - pitches[3])
      top_leaps = (pitches[0] - pitches[2]).abs() > style.largest_step
      go_the_same_way(pitches)
        and is_among(set, now)
        and was.abs() % 12 != now.abs() % 12
        and top_leaps
    }
  }
}

spec fn go_the_same_way(pitches: [Pitch]) -> Bool {
  require pitches.size == 4

  (pitches[0] > pitches[2] and pitches[1] > pitches[3])
    or (pitches[0] < pitches[2] and pitches[1] < pitches[3])
}

spec fn is_in_scale(scale: Scale, pitch: Int) -> Bool {
  any degree in scale.degrees { (pitch - scale.tonic).floor_mod(12) == degree }
}

// A difference of pitches, up or down, is one of these intervals, give or take some octaves.
pub spec fn is_among(intervals: [Interval], difference: Int) -> Bool {
  any interval in intervals { difference.abs() % 12 == interval }
}

pub spec fn is_move(style: Style, move: Move, rise: Int) -> Bool {
  match move {
    :repeat => rise == 0
    :step_up => 0 < rise <= style.largest_step
    :step_down => -style.largest_step <= rise < 0
    :leap_up => rise > style.largest_step
    :leap_down => rise < -style.largest_step
  }
}

// The first note, which clashes with the other, makes one of the rule's figures.
pub spec fn is_excused(
  score: Score,
  style: Style,
  clashes: Clashes,
  id: NoteId,
  other: NoteId,
) -> Bool {
  require score.has(id) and score.has(other)

  (notes, against) = (score.lines[id.line].notes, score.lines[other.line])
  (note, at) = (notes[id.index], meeting_time(score, id, other))
  next = notes.get(id.index + 1) else return false
  next.span.start == note.span.end
    and starts_settled(clashes, next, against)
    and any figure in clashes.figures {
      figure.is_accented == is_accented_at(score, note, at)
        and is_move(style, figure.exit, next.pitch - note.pitch)
        and match figure.entry {
          :held => note.span.start < at and starts_settled(clashes, note, against)
          :moved(move) => {
            note.span.start == at
              and notes.get(id.index - 1) is some(source)
              and source.span.end == at
              and is_move(style, move, note.pitch - source.pitch)
          }
        }
    }
}

// A note's clash at this time is accented. Syncopation counts only if the note starts with the
// clash, or else any long note would make a suspension of whatever is played against it.
pub spec fn is_accented_at(score: Score, note: Note, at: Int) -> Bool {
  if note.span.start < at {
    score.meter.is_strong(at, note.span.end)
  } else {
    score.meter.accents(at, note.span.end)
  }
}

// The note is settled against whatever the other line is sounding when it starts.
pub spec fn starts_settled(clashes: Clashes, note: Note, other: Line) -> Bool {
  every heard in other.notes {
    if heard.span.start <= note.span.start < heard.span.end {
      is_among(clashes.settled, note.pitch - heard.pitch)
    }
  }
}
