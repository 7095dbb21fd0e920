// Decides whether a clash is approached and resolved in a way that its rule allows.

part proofs/excuses

import ./meaning { is_accented_at, is_excused, meeting_time, starts_settled }
import ./meter { Span }
import ./pitch { Pitch }
import ./rules { Clashes, Move, Style }
import ./score { NoteId, Score }

// The surroundings of one of a clash's two notes, which may turn out to make a figure. The landing
// is what the other line is sounding when the resolution starts.
pub data Excuse {
  note: NoteId,
  approach: Approach,
  resolution: NoteId,
  landing: NoteId?,
  is_accented: Bool,
}

// A held note has what the other line was sounding when it started, and one that moved has the note
// that it came from.
pub type Approach = held(NoteId?) | moved(NoteId)

// Returns an excuse for each of two overlapping notes whose rhythm allows a figure.
pub fn excuses_for(score: Score, a: NoteId, b: NoteId) -> List<Excuse> {
  claim if score.is_in_order() and score.has(a) and score.has(b) {
    are_excuses(result, score, a, b)
  }

  [(a, b), (b, a)].filter_map(((note, other)) => excuse_for(score, note, other))
}

fn excuse_for(score: Score, note: NoteId, other: NoteId) -> Excuse? {
  claim if score.is_in_order() and score.has(note) and score.has(other) {
    if result is some(excuse) {
      excuse.describes(score, note, other)
    } else {
      not has_room(score, note, other)
    }
  }

  span = score.note(note).span
  clash_start = max(span.start, score.note(other).span.start)
  (approach, is_accented) = if span.start < clash_start {
    held = Approach.held(score.sounding(other.line, span.start))
    (held, score.meter.starts_strong(Span { start: clash_start, end: span.end }))
  } else {
    (Approach.moved(try score.before(note)), score.meter.is_accented(span))
  }

  Excuse {
    note,
    approach,
    resolution: try score.after(note),
    landing: score.sounding(other.line, span.end),
    is_accented,
  }
}

// Returns every note whose pitch may_hold reads.
pub fn Excuse.notes(self) -> List<NoteId> {
  source: NoteId? = match @approach {
    :held(other) => other
    :moved(before) => before
  }

  [some(@note), source, some(@resolution), @landing].filter_map(id => id)
}

// Says whether some figure fits the pitches that are known. So the search drops a clash that was
// badly approached at once, and doesn't keep it until its resolution is due.
pub fn Excuse.may_hold(
  self,
  clashes: Clashes,
  style: Style,
  pitch_of: fn(NoteId) -> Pitch?,
) -> Bool {
  if not may_settle(clashes, @resolution, @landing, pitch_of) { return false }
  clashes.figures.any(figure => {
    if figure.is_accented != @is_accented { return false }
    enters = match (figure.entry, @approach) {
      (:held, :held(other)) => may_settle(clashes, @note, other, pitch_of)
      (:moved(move), :moved(before)) => may_move(style, move, pitch_of(before), pitch_of(@note))
      else => false
    }

    enters and may_move(style, figure.exit, pitch_of(@note), pitch_of(@resolution))
  })
}

// Says whether the notes that end the figure have been chosen.
pub fn Excuse.is_complete(self, pitch_of: fn(NoteId) -> Pitch?) -> Bool {
  if @landing is some(landing) and pitch_of(landing) is none { return false }
  pitch_of(@resolution) is not none
}

// Any note is settled against a rest.
fn may_settle(
  clashes: Clashes,
  note: NoteId,
  other: NoteId?,
  pitch_of: fn(NoteId) -> Pitch?,
) -> Bool {
  sounding = other else return true
  (some(a), some(b)) = (pitch_of(note), pitch_of(sounding)) else return true
  clashes.is_settled(a, b)
}

fn may_move(style: Style, move: Move, before: Pitch?, after: Pitch?) -> Bool {
  (some(a), some(b)) = (before, after) else return true
  style.move(a, b) == move
}

// There is an excuse for each of the two notes that has room for a figure, and no other.
pub spec fn are_excuses(excuses: [Excuse], score: Score, a: NoteId, b: NoteId) -> Bool {
  require score.has(a) and score.has(b)

  (every excuse in excuses {
    excuse.describes(score, a, b) or excuse.describes(score, b, a)
  })
    and (not has_room(score, a, b) or any excuse in excuses { excuse.describes(score, a, b) })
    and (not has_room(score, b, a) or any excuse in excuses { excuse.describes(score, b, a) })
}

// The note leads into another, and either is held into the clash or has one that leads into it.
pub spec fn has_room(score: Score, id: NoteId, other: NoteId) -> Bool {
  require score.has(id) and score.has(other)

  (notes, span) = (score.lines[id.line].notes, score.note(id).span)
  (notes.get(id.index + 1) is some(next) and next.span.start == span.end)
    and (span.start < meeting_time(score, id, other)
      or (notes.get(id.index - 1) is some(source) and source.span.end == span.start))
}

pub spec fn Excuse.describes(self, score: Score, note: NoteId, other: NoteId) -> Bool {
  require score.has(note) and score.has(other)

  (span, at) = (score.note(note).span, meeting_time(score, note, other))
  @note == note
    and score.leads_into(note, @resolution)
    and is_heard(@landing, score, other.line, span.end)
    and @is_accented == is_accented_at(score, score.note(note), at)
    and match @approach {
      :held(heard) => span.start < at and is_heard(heard, score, other.line, span.start)
      :moved(source) => span.start == at and score.leads_into(source, note)
    }
}

// This is the one note that a line is sounding at a time, or none if it's resting.
spec fn is_heard(heard: NoteId?, score: Score, line: Size, at: Int) -> Bool {
  claim if result and heard is some(id) { id.line == line and score.sounds(id, at) }

  every id: NoteId { (heard == id) == (id.line == line and score.sounds(id, at)) }
}
