// Decides whether a clash is approached and resolved in a way that its rule allows.

import ./meter { Span }
import ./pitch { Pitch }
import ./rules { Clashes, Move, Style }
import ./score { NoteId, Score }

// The surroundings of one of a clash's two notes, which may turn out to make a figure. The landing
// is what the other line is sounding when the resolution starts.
pub data Excuse {
  note: NoteId,
  approach: Approach,
  resolution: NoteId,
  landing: NoteId?,
  is_accented: Bool,
}

// A held note has what the other line was sounding when it started, and one that moved has the note
// that it came from.
pub type Approach = held(NoteId?) | moved(NoteId)

// Returns an excuse for each of two overlapping notes whose rhythm allows a figure.
pub fn excuses_for(score: Score, a: NoteId, b: NoteId) -> List<Excuse> {
  [(a, b), (b, a)].filter_map(((note, other)) => excuse_for(score, note, other))
}

fn excuse_for(score: Score, note: NoteId, other: NoteId) -> Excuse? {
  span = score.note(note).span
  clash_start = max(span.start, score.note(other).span.start)
  approach: Approach = if span.start < clash_start {
    :held(score.sounding(other.line, span.start))
  } else {
    :moved(try score.before(note))
  }

  Excuse {
    note,
    approach,
    resolution: try score.after(note),
    landing: score.sounding(other.line, span.end),
    is_accented: score.meter.is_accented(Span { start: clash_start, end: span.end }),
  }
}

// Returns every note whose pitch may_hold reads.
pub fn Excuse.notes(self) -> List<NoteId> {
  source: NoteId? = match @approach {
    :held(other) => other
    :moved(before) => before
  }

  [some(@note), source, some(@resolution), @landing].filter_map(id => id)
}

// Says whether some figure fits the pitches that are known. So the search drops a clash that was
// badly approached at once, and doesn't keep it until its resolution is due.
pub fn Excuse.may_hold(
  self,
  clashes: Clashes,
  style: Style,
  pitch_of: fn(NoteId) -> Pitch?,
) -> Bool {
  if not may_settle(clashes, @resolution, @landing, pitch_of) { return false }
  clashes.figures.any(figure => {
    if figure.is_accented != @is_accented { return false }
    enters = match (figure.entry, @approach) {
      (:held, :held(other)) => may_settle(clashes, @note, other, pitch_of)
      (:moved(move), :moved(before)) => may_move(style, move, pitch_of(before), pitch_of(@note))
      else => false
    }

    enters and may_move(style, figure.exit, pitch_of(@note), pitch_of(@resolution))
  })
}

// Says whether the notes that end the figure have been chosen.
pub fn Excuse.is_complete(self, pitch_of: fn(NoteId) -> Pitch?) -> Bool {
  if @landing is some(landing) and pitch_of(landing) is none { return false }
  pitch_of(@resolution) is not none
}

// Any note is settled against a rest.
fn may_settle(
  clashes: Clashes,
  note: NoteId,
  other: NoteId?,
  pitch_of: fn(NoteId) -> Pitch?,
) -> Bool {
  sounding = other else return true
  (some(a), some(b)) = (pitch_of(note), pitch_of(sounding)) else return true
  clashes.is_settled(a, b)
}

fn may_move(style: Style, move: Move, before: Pitch?, after: Pitch?) -> Bool {
  (some(a), some(b)) = (before, after) else return true
  style.move(a, b) == move
}
