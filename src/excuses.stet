// Decides whether a clash or a foreign note is approached and resolved in a way that its rule
// allows.

part proofs/excuses

import ./chart { Chord }
import ./meaning {
  chord_over, has_ground, is_accented_at, is_excused, is_held_in_time, meeting_time, starts_settled,
}
import ./meter { Span, Tick }
import ./pitch { Interval, Pitch, interval }
import ./rules { Figure, Ground, Move, Style }
import ./score { NoteId, Score }

// The surroundings of a foreign note, or of one of a clash's two notes, which may turn out to make
// a figure. The landing is what its ground is sounding when the resolution starts.
pub data Excuse {
  note: NoteId,
  approach: Approach,
  resolution: NoteId,
  landing: Heard,
  is_accented: Bool,
}

// A held note has what its ground was sounding when it started, and one that moved has the note
// that it came from.
pub type Approach = held(Heard) | moved(NoteId)

// What another line or the chart is sounding.
pub type Heard = nothing | note(NoteId) | chord(Chord)

fn Heard.note_id(self) -> NoteId? {
  if self is :note(id) { id } else { none }
}

fn heard_in(score: Score, ground: Ground, at: Tick) -> Heard {
  claim if score.is_in_order() { is_heard(result, score, ground, at) }

  match ground {
    :line(line) => if score.sounding(line, at) is some(id) { :note(id) } else { :nothing }
    :chart => if score.chart.sounding(at) is some(chord) { :chord(chord) } else { :nothing }
  }
}

// Returns an excuse for each of two overlapping notes whose rhythm allows a figure.
pub fn excuses_for(score: Score, a: NoteId, b: NoteId) -> List<Excuse> {
  claim if score.is_in_order() and score.has(a) and score.has(b) {
    are_excuses(result, score, a, b)
  }

  at = max(score.note(a).span.start, score.note(b).span.start)
  [(a, b), (b, a)].filter_map(((note, other)) => excuse_for(score, note, at, :line(other.line)))
}

// Returns none if the rhythm allows no figure for a note that is at odds with its ground at a time.
pub fn excuse_for(score: Score, note: NoteId, at: Tick, ground: Ground) -> Excuse? {
  claim if score.is_in_order() and score.has(note) and score.note(note).span.start <= at {
    if result is some(excuse) {
      excuse.describes(score, note, at, ground)
    } else {
      not has_room(score, note, at)
    }
  }

  span = score.note(note).span
  (approach, is_strong) = if span.start < at {
    if at < score.meter.bar_line_before(span.end) { return none }
    held = Approach.held(heard_in(score, ground, span.start))
    (held, score.meter.starts_strong(Span { start: at, end: span.end }))
  } else {
    (Approach.moved(try score.before(note)), score.meter.is_accented(span))
  }

  Excuse {
    note,
    approach,
    resolution: try score.after(note),
    landing: heard_in(score, ground, span.end),
    is_accented: is_strong or (ground is :chart and score.chart.sounding(at)?.span.start == at),
  }
}

// Returns every note whose pitch may_hold reads.
pub fn Excuse.notes(self) -> List<NoteId> {
  source: NoteId? = match @approach {
    :held(other) => other.note_id()
    :moved(before) => before
  }

  [some(@note), source, some(@resolution), @landing.note_id()].filter_map(id => id)
}

// Says whether some figure fits the pitches that are known. So the search drops a clash that was
// badly approached at once, and doesn't keep it until its resolution is due.
pub fn Excuse.may_hold(
  self,
  settled: [Interval],
  figures: [Figure],
  style: Style,
  pitch_of: fn(NoteId) -> Pitch?,
) -> Bool {
  if not may_settle(settled, @resolution, @landing, pitch_of) { return false }
  figures.any(figure => {
    if figure.is_accented != @is_accented { return false }
    enters = match (figure.entry, @approach) {
      (:held, :held(other)) => may_settle(settled, @note, other, pitch_of)
      (:moved(move), :moved(before)) => may_move(style, move, pitch_of(before), pitch_of(@note))
      else => false
    }

    enters and may_move(style, figure.exit, pitch_of(@note), pitch_of(@resolution))
  })
}

// Says whether the notes that end the figure have been chosen.
pub fn Excuse.is_complete(self, pitch_of: fn(NoteId) -> Pitch?) -> Bool {
  if @landing is :note(landing) and pitch_of(landing) is none { return false }
  pitch_of(@resolution) is not none
}

// Any note is settled against a rest, or where there's no chord.
fn may_settle(
  settled: [Interval],
  note: NoteId,
  other: Heard,
  pitch_of: fn(NoteId) -> Pitch?,
) -> Bool {
  pitch = pitch_of(note) else return true
  match other {
    :nothing => true
    :note(id) => settled.has(interval(pitch, pitch_of(id) else return true))
    :chord(chord) => chord.has(pitch)
  }
}

fn may_move(style: Style, move: Move, before: Pitch?, after: Pitch?) -> Bool {
  (some(a), some(b)) = (before, after) else return true
  style.move(a, b) == move
}

// There is an excuse for each of the two notes that has room for a figure, and no other.
pub spec fn are_excuses(excuses: [Excuse], score: Score, a: NoteId, b: NoteId) -> Bool {
  require score.has(a) and score.has(b)

  (at, under_a, under_b) = (meeting_time(score, a, b), Ground.line(b.line), Ground.line(a.line))
  (every excuse in excuses {
    excuse.describes(score, a, at, under_a) or excuse.describes(score, b, at, under_b)
  })
    and has_excuse(excuses, score, a, at, under_a)
    and has_excuse(excuses, score, b, at, under_b)
}

// The same, for one note against the chart.
pub spec fn are_chart_excuses(excuses: [Excuse], score: Score, id: NoteId, at: Int) -> Bool {
  require score.has(id)

  (every excuse in excuses { excuse.describes(score, id, at, :chart) })
    and has_excuse(excuses, score, id, at, :chart)
}

spec fn has_excuse(excuses: [Excuse], score: Score, id: NoteId, at: Int, ground: Ground) -> Bool {
  require score.has(id)

  not has_room(score, id, at) or any excuse in excuses { excuse.describes(score, id, at, ground) }
}

// The note leads into another, and either is held into this time and ends soon enough, or has one
// that leads into it then.
pub spec fn has_room(score: Score, id: NoteId, at: Int) -> Bool {
  require score.has(id)

  (notes, span) = (score.lines[id.line].notes, score.note(id).span)
  (notes.get(id.index + 1) is some(next) and next.span.start == span.end)
    and (is_held_in_time(score, score.note(id), at)
      or (span.start == at and notes.get(id.index - 1) is some(source) and source.span.end == at))
}

pub spec fn Excuse.describes(self, score: Score, note: NoteId, at: Int, ground: Ground) -> Bool {
  require score.has(note)

  span = score.note(note).span
  @note == note
    and score.leads_into(note, @resolution)
    and is_heard(@landing, score, ground, span.end)
    and @is_accented == is_accented_at(score, score.note(note), at, ground)
    and match @approach {
      :held(heard) => {
        is_held_in_time(score, score.note(note), at) and is_heard(heard, score, ground, span.start)
      }
      :moved(source) => span.start == at and score.leads_into(source, note)
    }
}

// This is the one note or chord that a ground is sounding at a time, or nothing if there's none.
spec fn is_heard(heard: Heard, score: Score, ground: Ground, at: Int) -> Bool {
  claim if result and heard is :note(id) { ground == :line(id.line) and score.sounds(id, at) }

  match ground {
    :line(line) => heard is not :chord(_) and every id: NoteId {
      (heard == :note(id)) == (id.line == line and score.sounds(id, at))
    }
    :chart => if chord_over(score.chart, at) is some(chord) {
      heard == :chord(chord)
    } else {
      heard == :nothing
    }
  }
}
