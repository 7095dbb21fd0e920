// Decides whether a clash or a foreign note is approached and resolved in a way that its rule
// allows.

part proofs/excuses

import ./chart { Chord }
import ./meaning {
  chord_over, has_ground, is_accented_at, has_one_pitch, is_excused, is_held_in_time, lasts_from,
  makes_figure, meeting_time, starts_settled,
}
import ./meter { Span, Tick }
import ./pitch { Interval, Pitch, interval }
import ./rules { Clashes, Figure, Ground, Move, Style }
import ./score { NoteId, Score }

// The surroundings of a foreign note, or of one of a clash's two notes, which may turn out to make
// a figure. The landing is what its ground is sounding when the resolution starts.
pub data Excuse {
  note: NoteId,
  approach: Approach,
  resolution: NoteId,
  landing: Heard,
  is_accented: Bool,
  strikes: Strikes? = none,
}

// The other line's notes, from the one that a figure is made against to the one that the clash is
// judged on. The figure excuses that clash only if they all have one pitch.
pub data Strikes { first: NoteId, last: NoteId }

// A held note has what its ground was sounding when it started, and one that moved has the note
// that it came from.
pub type Approach = held(Heard) | moved(NoteId)

// What another line or the chart is sounding.
pub type Heard = nothing | note(NoteId) | chord(Chord)

fn Heard.note_id(self) -> NoteId? {
  if self is :note(id) { id } else { none }
}

fn heard_in(score: Score, ground: Ground, at: Tick) -> Heard {
  claim if score.is_in_order() { is_heard(result, score, ground, at) }

  match ground {
    :line(line) => if score.sounding(line, at) is some(id) { :note(id) } else { :nothing }
    :chart => if score.chart.sounding(at) is some(chord) { :chord(chord) } else { :nothing }
  }
}

// Returns the excuses that the rhythm allows for each of two overlapping notes.
pub fn excuses_for(score: Score, figures: [Figure], a: NoteId, b: NoteId) -> List<Excuse> {
  claim if score.is_in_order() and score.overlap(a, b) { are_excuses(result, score, figures, a, b) }

  excuses_against(score, figures, a, b) + excuses_against(score, figures, b, a)
}

// Returns a note's excuses from where it meets the other, and from the earlier strikes of that
// line.
fn excuses_against(score: Score, figures: [Figure], note: NoteId, other: NoteId) -> List<Excuse> {
  spec is_due = score.is_in_order() and score.overlap(note, other)
  claim if is_due {
    (every excuse in result { excuse.is_for(score, note, other) })
      and has_excuses(result, score, figures, note, other, 0)
  }

  var excuses = List<Excuse>(), first = other
  earliest = earliest_figure(score, figures, note, :line(other.line))
  loop {
    invariant if is_due {
      lasts_from(score, note, first, other)
        and (every excuse in excuses {
          excuse.is_for(score, note, other)
            and excuse.strikes is some(strikes)
            and strikes.first.index > first.index
        })
        and has_excuses(excuses, score, figures, note, other, first.index + 1)
    }

    decreases first.index

    at = max(score.note(note).span.start, score.note(first).span.start)
    if excuse_for(score, note, at, :line(other.line)) is some(excuse)
        and (first == other or excuse.adds_to(excuses, figures)) {
      excuses.push(Excuse { ..excuse, strikes: Strikes { first, last: other } })
    }

    if at <= earliest { return excuses }
    first = score.before(first) else return excuses
  }
}

// Returns a time before which a note makes none of the figures. It spares each clash over a drone
// from being traced back to the drone's start.
fn earliest_figure(score: Score, figures: [Figure], note: NoteId, ground: Ground) -> Int {
  span = score.note(note).span
  last_bar = score.meter.bar_line_before(span.end)
  if last_bar <= span.start { return span.start }
  may_move_in =
    excuse_for(score, note, span.start, ground) is some(excuse) and excuse.suits(figures)
  if may_move_in { span.start } else { last_bar }
}

// An excuse from an earlier strike is of no use if a later one has the same entry and accent.
fn Excuse.adds_to(self, later: [Excuse], figures: [Figure]) -> Bool {
  @suits(figures) and not later.any(other => other.timing() == @timing())
}

// Says whether one of the figures has this excuse's timing.
fn Excuse.suits(self, figures: [Figure]) -> Bool {
  figures.any(
    figure => Timing { is_held: figure.entry is :held, is_accented: figure.is_accented }
      == @timing()
  )
}

// What a figure asks of the rhythm.
data Timing { is_held: Bool, is_accented: Bool }

fn Excuse.timing(self) -> Timing {
  Timing { is_held: @approach is :held(_), is_accented: @is_accented }
}

// Returns none if the rhythm allows no figure for a note that is at odds with its ground at a time.
pub fn excuse_for(score: Score, note: NoteId, at: Tick, ground: Ground) -> Excuse? {
  claim if score.is_in_order() and score.has(note) and score.note(note).span.start <= at {
    if result is some(excuse) {
      excuse.describes(score, note, at, ground) and excuse.strikes is none
    } else {
      not has_room(score, note, at)
    }
  }

  span = score.note(note).span
  (approach, is_strong) = if span.start < at {
    if at < score.meter.bar_line_before(span.end) { return none }
    held = Approach.held(heard_in(score, ground, span.start))
    (held, score.meter.starts_strong(Span { start: at, end: span.end }))
  } else {
    (Approach.moved(try score.before(note)), score.meter.is_accented(span))
  }

  Excuse {
    note,
    approach,
    resolution: try score.after(note),
    landing: heard_in(score, ground, span.end),
    is_accented: is_strong or (ground is :chart and score.chart.sounding(at)?.span.start == at),
  }
}

// Returns every note whose pitch may_hold reads.
pub fn Excuse.notes(self) -> List<NoteId> {
  source: NoteId? = match @approach {
    :held(other) => other.note_id()
    :moved(before) => before
  }

  var notes = [some(@note), source, some(@resolution), @landing.note_id()].filter_map(id => id)
  if @strikes is some(Strikes { first, last }) {
    for index in first.index..=last.index { notes.push(NoteId { ..last, index }) }
  }

  notes
}

// Says whether some figure fits the pitches that are known. So the search drops a clash that was
// badly approached at once, and doesn't keep it until its resolution is due.
pub fn Excuse.may_hold(
  self,
  settled: [Interval],
  figures: [Figure],
  style: Style,
  pitch_of: fn(NoteId) -> Pitch?,
) -> Bool {
  if not may_settle(settled, @resolution, @landing, pitch_of) { return false }
  fits = figures.any(figure => {
    if figure.is_accented != @is_accented { return false }
    enters = match (figure.entry, @approach) {
      (:held, :held(other)) => may_settle(settled, @note, other, pitch_of)
      (:moved(move), :moved(before)) => may_move(style, move, pitch_of(before), pitch_of(@note))
      else => false
    }

    enters and may_move(style, figure.exit, pitch_of(@note), pitch_of(@resolution))
  })

  fits and if @strikes is some(strikes) { strikes.may_repeat(pitch_of) } else { true }
}

fn Strikes.may_repeat(self, pitch_of: fn(NoteId) -> Pitch?) -> Bool {
  pitch = pitch_of(@last) else return true
  every index in @first.index..@last.index {
    (pitch_of(NoteId { ..@last, index }) else pitch) == pitch
  }
}

// Says whether the notes that end the figure have been chosen.
pub fn Excuse.is_complete(self, pitch_of: fn(NoteId) -> Pitch?) -> Bool {
  if @landing is :note(landing) and pitch_of(landing) is none { return false }
  pitch_of(@resolution) is not none
}

// Any note is settled against a rest, or where there's no chord.
fn may_settle(
  settled: [Interval],
  note: NoteId,
  other: Heard,
  pitch_of: fn(NoteId) -> Pitch?,
) -> Bool {
  pitch = pitch_of(note) else return true
  match other {
    :nothing => true
    :note(id) => settled.has(interval(pitch, pitch_of(id) else return true))
    :chord(chord) => chord.has(pitch)
  }
}

fn may_move(style: Style, move: Move, before: Pitch?, after: Pitch?) -> Bool {
  (some(a), some(b)) = (before, after) else return true
  style.move(a, b) == move
}
