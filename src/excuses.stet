// Decides whether a clash or a foreign note is approached and resolved in a way that its rule
// allows. An excuse is worked out from the rhythms and the chart, and is then tried on pitches.

part proofs/excuses

import ./chart { Chord }
import ./meaning {
  chord_over, falls_on_accent, is_accented_at, is_excused, is_excused_from, is_held_in_time,
  lasts_from, makes_figure, meeting_time, starts_settled,
}
import ./meter { Span, Tick }
import ./pitch { Pitch }
import ./rules { Clashes, Figure, Move, Style }
import ./score { NoteId, Score }

// What might excuse a fault. A clash may be excused by either of its notes, and from any of several
// strikes. A foreign note has one chance, which is boxed to keep every check small.
pub type Excuses = nothing | clash(List<ClashExcuse>) | foreign_note(Box<ForeignExcuse>)

// The preparation is what the other line is sounding when a held note starts, and the landing is
// what it's sounding when the resolution does. A note that moves into its clash has no preparation.
pub type ClashExcuse { shape: Shape, strikes: Strikes, preparation: NoteId?, landing: NoteId? }

// The same, with the chords that those notes start under.
pub type ForeignExcuse { shape: Shape, preparation: Chord?, landing: Chord? }

// A note and its neighbors in its own line, which may turn out to make a figure.
data Shape { note: NoteId, approach: Approach, resolution: NoteId, is_accented: Bool }

// A note that moved has the note that it came from.
type Approach = held | moved(NoteId)

// The other line's notes, from the one that a figure is made against to the one that the clash is
// judged on. The figure excuses that clash only if they all have one pitch.
data Strikes { first: NoteId, last: NoteId }

// Returns the excuses that the rhythm allows for each of two overlapping notes.
pub fn clash_excuses(score: Score, figures: [Figure], a: NoteId, b: NoteId) -> List<ClashExcuse> {
  claim if score.is_in_order() and score.overlap(a, b) { are_excuses(result, score, figures, a, b) }

  excuses_against(score, figures, a, b) + excuses_against(score, figures, b, a)
}

// Returns a note's excuses from where it meets the other, and from the earlier strikes of that
// line, latest first. A long note may meet thousands of strikes, so the earlier ones are pruned:
// - `suits` drops an excuse that can never hold, since no figure has its timing.
// - `adds_to` drops one that a later excuse makes needless, so no two have the same timing.
// - `earliest_figure` ends the walk back once no strike that is left could give one that suits.
fn excuses_against(
  score: Score,
  figures: [Figure],
  note: NoteId,
  other: NoteId,
) -> List<ClashExcuse> {
  spec is_due = score.is_in_order() and score.overlap(note, other)
  claim if is_due {
    (every excuse in result { excuse.is_for(score, note, other) })
      and has_excuses(result, score, figures, note, other, 0)
  }

  var excuses = List<ClashExcuse>(), first = other
  earliest = earliest_figure(score, figures, note)
  loop {
    invariant if is_due {
      lasts_from(score, note, first, other)
        and (every excuse in excuses {
          excuse.is_for(score, note, other) and excuse.strikes.first.index > first.index
        })
        and has_excuses(excuses, score, figures, note, other, first.index + 1)
    }

    decreases first.index

    at = max(score.note(note).span.start, score.note(first).span.start)
    if shape_at(score, note, at) is some(shape)
        and (first == other or shape.adds_to(excuses, figures)) {
      excuses.push(clash_excuse(score, shape, Strikes { first, last: other }))
    }

    if at <= earliest { return excuses }
    first = score.before(first) else return excuses
  }
}

// Returns a time before which a note makes none of the figures. It can be held into one only from
// its last bar line on, and can move into one only at its start. So unless it suits a figure there,
// a drone is traced back for just a bar.
fn earliest_figure(score: Score, figures: [Figure], note: NoteId) -> Int {
  span = score.note(note).span
  last_bar = score.meter.bar_line_before(span.end)
  if last_bar <= span.start { return span.start }
  may_move_in = shape_at(score, note, span.start) is some(shape) and shape.suits(figures)
  if may_move_in { span.start } else { last_bar }
}

// Two excuses with the same timing differ only in their strikes. The later has fewer that must keep
// one pitch, so it holds whenever the earlier does.
fn Shape.adds_to(self, later: [ClashExcuse], figures: [Figure]) -> Bool {
  @suits(figures) and not later.any(excuse => excuse.shape.timing() == @timing())
}

// Says whether one of the figures has this shape's timing.
fn Shape.suits(self, figures: [Figure]) -> Bool {
  figures.any(
    figure => Timing { is_held: figure.entry is :held, is_accented: figure.is_accented }
      == @timing()
  )
}

// What a figure asks of the rhythm.
data Timing { is_held: Bool, is_accented: Bool }

fn Shape.timing(self) -> Timing {
  Timing { is_held: @approach is :held, is_accented: @is_accented }
}

fn clash_excuse(score: Score, shape: Shape, strikes: Strikes) -> ClashExcuse {
  claim result.shape == shape and result.strikes == strikes
  claim if score.is_in_order() and score.has(shape.note) { result.hears_the_other_line(score) }

  (span, line) = (score.note(shape.note).span, strikes.last.line)
  ClashExcuse {
    shape,
    strikes,
    preparation: if shape.approach is :held { score.sounding(line, span.start) } else { none },
    landing: score.sounding(line, span.end),
  }
}

// Returns the excuse that the rhythm allows, if any, for a note that is foreign at a time.
pub fn foreign_excuse(score: Score, note: NoteId, at: Tick) -> Excuses {
  claim if score.is_in_order() and score.has(note) and score.note(note).span.start <= at {
    is_foreign_excuse(result, score, note, at)
  }

  shape = shape_at(score, note, at) else return :nothing
  (span, chart) = (score.note(note).span, score.chart)
  chord_begins = chart.sounding(at)?.span.start == at
  :foreign_note(Box.of(ForeignExcuse {
    shape: Shape { ..shape, is_accented: shape.is_accented or chord_begins },
    preparation: if shape.approach is :held { chart.sounding(span.start) } else { none },
    landing: chart.sounding(span.end),
  }))
}

// Returns none if the rhythm allows no figure for a note that is judged at a time.
fn shape_at(score: Score, note: NoteId, at: Tick) -> Shape? {
  claim if score.is_in_order() and score.has(note) and score.note(note).span.start <= at {
    if result is some(shape) {
      shape.describes(score, note, at)
        and shape.is_accented == falls_on_accent(score, score.note(note), at)
    } else {
      not has_room(score, note, at)
    }
  }

  span = score.note(note).span
  (approach, is_accented) = if span.start < at {
    if at < score.meter.bar_line_before(span.end) { return none }
    (Approach.held, score.meter.starts_strong(Span { start: at, end: span.end }))
  } else {
    (Approach.moved(try score.before(note)), score.meter.is_accented(span))
  }

  Shape { note, approach, resolution: try score.after(note), is_accented }
}

// Returns every note whose pitch may_hold reads.
pub fn Excuses.notes(self) -> List<NoteId> {
  match self {
    :nothing => []
    :clash(excuses) => excuses.flat_map(excuse => excuse.notes())
    :foreign_note(excuse) => excuse.shape.notes()
  }
}

fn ClashExcuse.notes(self) -> List<NoteId> {
  var notes = @shape.notes()
  if @preparation is some(id) { notes.push(id) }
  if @landing is some(id) { notes.push(id) }
  for index in @strikes.first.index..=@strikes.last.index {
    notes.push(NoteId { ..@strikes.last, index })
  }

  notes
}

fn Shape.notes(self) -> List<NoteId> {
  match @approach {
    :held => [@note, @resolution]
    :moved(before) => [before, @note, @resolution]
  }
}

// Says whether some figure fits the pitches that are known. So the search drops a clash that was
// badly approached at once, and doesn't keep it until its resolution is due.
pub fn ClashExcuse.may_hold(
  self,
  clashes: Clashes,
  style: Style,
  pitch_of: fn(NoteId) -> Pitch?,
) -> Bool {
  may_settle(clashes, @shape.resolution, @landing, pitch_of)
    and @shape.may_make(clashes.figures, style, pitch_of)
    and may_settle(clashes, @shape.note, @preparation, pitch_of)
    and @strikes.may_repeat(pitch_of)
}

pub fn ForeignExcuse.may_hold(
  self,
  figures: [Figure],
  style: Style,
  pitch_of: fn(NoteId) -> Pitch?,
) -> Bool {
  may_belong(@shape.resolution, @landing, pitch_of)
    and @shape.may_make(figures, style, pitch_of)
    and may_belong(@shape.note, @preparation, pitch_of)
}

// Says whether the notes that end the figure have been chosen.
pub fn ClashExcuse.is_complete(self, pitch_of: fn(NoteId) -> Pitch?) -> Bool {
  if @landing is some(landing) and pitch_of(landing) is none { return false }
  pitch_of(@shape.resolution) is not none
}

pub fn ForeignExcuse.is_complete(self, pitch_of: fn(NoteId) -> Pitch?) -> Bool {
  pitch_of(@shape.resolution) is not none
}

fn Shape.may_make(self, figures: [Figure], style: Style, pitch_of: fn(NoteId) -> Pitch?) -> Bool {
  figures.any(figure => {
    if figure.is_accented != @is_accented { return false }
    enters = match (figure.entry, @approach) {
      (:held, :held) => true
      (:moved(move), :moved(before)) => may_move(style, move, pitch_of(before), pitch_of(@note))
      else => false
    }

    enters and may_move(style, figure.exit, pitch_of(@note), pitch_of(@resolution))
  })
}

fn may_move(style: Style, move: Move, before: Pitch?, after: Pitch?) -> Bool {
  (some(a), some(b)) = (before, after) else return true
  style.move(a, b) == move
}

// Any note is settled against a rest.
fn may_settle(
  clashes: Clashes,
  note: NoteId,
  heard: NoteId?,
  pitch_of: fn(NoteId) -> Pitch?,
) -> Bool {
  other = heard else return true
  clashes.is_settled(pitch_of(note) else return true, pitch_of(other) else return true)
}

// Any note belongs where there's no chord.
fn may_belong(note: NoteId, heard: Chord?, pitch_of: fn(NoteId) -> Pitch?) -> Bool {
  chord = heard else return true
  chord.has(pitch_of(note) else return true)
}

fn Strikes.may_repeat(self, pitch_of: fn(NoteId) -> Pitch?) -> Bool {
  pitch = pitch_of(@last) else return true
  every index in @first.index..@last.index {
    (pitch_of(NoteId { ..@last, index }) else pitch) == pitch
  }
}
