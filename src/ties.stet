// Ties a voice's repeated notes, wherever that changes no pin and breaks no hard rule.

import ./decorate { penalty_around }
import ./marking { mark_ordered }
import ./meter { Span, Tick }
import ./rules { Style }
import ./score { Note, Score }
import ./voice { Voice }

// The score has a line for each voice, and breaks no hard rule.
pub fn tie_repeats(edit score: Score, voices: [Voice], style: Style) {
  score = with_whole_runs_tied(score, voices, style)

  // The runs that are left may still be tied in part, and one tie may clear the way for another.
  loop {
    count = score.lines.sum(line => line.notes.size)
    for line, voice in voices {
      var end = score.lines[line].notes.size
      while end > 0 {
        first = start_of_run(score.lines[line].notes, voice, end - 1)
        tie_within(edit score, line, first, end - 1, style)
        end = first
      }
    }

    if score.lines.sum(line => line.notes.size) == count { return }
  }
}

// Ties every run of repeats but those that would have a part in breaking a hard rule. They're tried
// all at once, since a tie may be legal only along with another.
fn with_whole_runs_tied(score: Score, voices: [Voice], style: Style) -> Score {
  // The runs to leave as they are, by line and start.
  var spared = Set<(Size, Tick)>()
  loop {
    var tied = copy score
    for line, voice in voices {
      var end = tied.lines[line].notes.size
      while end > 0 {
        first = start_of_run(tied.lines[line].notes, voice, end - 1)
        if not spared.has((line, tied.lines[line].notes[first].span.start)) {
          join(edit tied.lines[line].notes, first, end - 1)
        }

        end = first
      }
    }

    breaches = mark_ordered(tied, style).violations.filter(mark => mark.severity is :hard)
    if breaches.is_empty() { return tied }
    blamed = breaches.flat_map(mark => mark.notes).map(id => (id.line, tied.note(id).span.start))
    if blamed.all(run => spared.has(run)) { panic("the lines break a hard rule before ties") }
    spared.extend(blamed)
  }
}

// Ties a run whole if the hard rules allow it, and otherwise does the same with each half. Halving
// spares a long run from being judged again for each of its notes.
fn tie_within(edit score: Score, line: Size, first: Size, last: Size, style: Style) {
  if first == last { return }
  run = copy score.lines[line].notes[first..last + 1]
  join(edit score.lines[line].notes, first, last)
  if penalty_around(score, style, line, score.lines[line].notes[first].span) is not none { return }

  score.lines[line].notes.replace_range(first, first + 1, run)
  if last - first == 1 { return }

  // The halves share a note. The later goes first, which keeps the earlier at its indexes.
  middle = first + (last - first) / 2
  tie_within(edit score, line, middle, last, style)
  tie_within(edit score, line, first, middle, style)
}

// Returns the index of the earliest note that could be held to the end of the one at `last`.
fn start_of_run(notes: [Note], voice: Voice, last: Size) -> Size {
  var first = last
  while first > 0 and can_tie(notes[first - 1], notes[first], voice) { first -= 1 }
  first
}

// A pin is never tied, since that would change its start or its length.
fn can_tie(note: Note, next: Note, voice: Voice) -> Bool {
  note.pitch == next.pitch
    and note.span.end == next.span.start
    and not voice.has_pin_at(note.span.start)
    and not voice.has_pin_at(next.span.start)
}

// Makes one note of those from first to last, inclusive.
fn join(edit notes: List<Note>, first: Size, last: Size) {
  notes[first].span = Span { start: notes[first].span.start, end: notes[last].span.end }
  notes.remove_range(first + 1, last + 1)
}
