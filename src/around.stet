// Judges a change to one span of a line by the checks around it, and not by the whole score's.
//
// The change is that the line's note over the span is split into several, with its first pitch
// kept, or has just been tied from several.

import ./checks { Check, checks_at }
import ./meter { Span, Tick }
import ./rules { Style }
import ./score { NoteId, Score }

// Says whether a hard rule is broken where a span of a line has a say.
pub fn breaks_hard_rule_around(score: Score, style: Style, line: Size, span: Span) -> Bool {
  checks_around(score, style, line, span).any(check => {
    style.rules[check.rule].severity is :hard and check.is_broken(score, style)
  })
}

// Returns the part of the penalty that a span of a line has a say in, or none if a hard rule is
// broken there.
pub fn penalty_around(score: Score, style: Style, line: Size, span: Span) -> Int? {
  var total = 0
  for check in checks_around(score, style, line, span) {
    if not check.is_broken(score, style) { continue }
    :soft(penalty) = style.rules[check.rule].severity else return none
    total += penalty
  }

  total
}

// Returns every check whose verdict the change might affect.
fn checks_around(score: Score, style: Style, line: Size, span: Span) -> List<Check> {
  heard_after = score.notes_at(span.end)
  first = earliest_resolved(score, span)
  last =
    max(latest_prepared(score, span, heard_after), latest_repeat(score, line, span, heard_after))
  var checks = score.onsets(first, last).flat_map(at => checks_at(score, style, at))
  checks.retain(check => check.notes.any(id => id.line == line))
  checks
}

// A note that ends during the span may resolve an earlier clash against it. Returns the earliest
// start of such a note, or else the span's.
fn earliest_resolved(score: Score, span: Span) -> Tick {
  var first = span.start
  for id in score.notes_at(span.start) {
    other = score.note(id).span
    if other.end < span.end { first = min(first, other.start) }
  }

  first
}

// A note that starts during the span may prepare a later clash. Returns the latest end of such a
// note, or else the span's. This also takes in the line's own next note, at whose end a leap is
// recovered.
fn latest_prepared(score: Score, span: Span, heard_after: [NoteId]) -> Tick {
  var last = span.end
  for id in heard_after {
    other = score.note(id).span
    if other.start > span.start { last = max(last, other.end) }
  }

  last
}

// A note that is held past the span may stay excused for as long as the line strikes one pitch.
// Returns the time of the last such strike, or else the span's end.
fn latest_repeat(score: Score, line: Size, span: Span, heard_after: [NoteId]) -> Tick {
  next = heard_after.first_where(id => id.line == line) else return span.end
  var held_until = span.end
  for id in heard_after {
    other = score.note(id).span
    if other.start < span.end { held_until = max(held_until, other.end) }
  }

  var last = span.end
  notes = score.lines[line].notes[next.index..]
  for note in notes {
    if note.span.start >= held_until or note.pitch != notes[0].pitch { break }
    last = max(last, note.span.start)
  }

  last
}
