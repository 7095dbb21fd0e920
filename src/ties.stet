// Ties a voice's repeated notes, wherever that changes no pin and breaks no hard rule.

import ./around { breaks_hard_rule_around }
import ./marking { mark_ordered }
import ./meter { Span, Tick }
import ./rules { Style }
import ./score { Note, Score, are_in_order }
import ./voice { Voice }

// The score has a line for each voice, and breaks no hard rule.
pub fn tie_repeats(edit score: Score, voices: [Voice], style: Style) {
  proved require score.lines.size == voices.size and score.is_in_order()
  claim is_tied_from(score, old score, voices)

  score = with_whole_runs_tied(score, voices, style)

  // The runs that are left may still be tied in part, and one tie may clear the way for another.
  loop {
    invariant is_tied_from(score, old score, voices)

    count = score.lines.sum(line => line.notes.size)
    for line, voice in voices {
      var end = score.lines[line].notes.size
      while end > 0 {
        first = start_of_run(score.lines[line].notes, voice, end - 1)
        tie_within(edit score, line, voice, first, end - 1, style)
        end = first
      }
    }

    if score.lines.sum(line => line.notes.size) == count { return }
  }
}

// Ties every run of repeats but those that would have a part in breaking a hard rule. They're tried
// all at once, since a tie may be legal only along with another.
fn with_whole_runs_tied(score: Score, voices: [Voice], style: Style) -> Score {
  proved require score.lines.size == voices.size and score.is_in_order()
  claim is_tied_from(result, score, voices)

  // The runs to leave as they are, by line and start.
  var spared = Set<(Size, Tick)>()
  loop {
    var tied = copy score
    for line, voice in voices {
      invariant is_tied_from(tied, score, voices)

      var end = tied.lines[line].notes.size
      while end > 0 {
        first = start_of_run(tied.lines[line].notes, voice, end - 1)
        if not spared.has((line, tied.lines[line].notes[first].span.start)) {
          join(edit tied.lines[line].notes, voice, first, end - 1)
        }

        end = first
      }
    }

    breaches = mark_ordered(tied, style).violations.filter(mark => mark.severity is :hard)
    if breaches.is_empty() { return tied }
    var blamed = breaches.flat_map(mark => mark.notes)

    // If none of those notes was tied, a tie before one of them took away the strike that excused
    // its clash.
    while blamed.all(id => spared.has((id.line, tied.note(id).span.start))) {
      blamed = blamed.filter_map(id => tied.struck_before(id))
      if blamed.is_empty() { panic("the lines break a hard rule before ties") }
    }

    spared.extend(blamed.map(id => (id.line, tied.note(id).span.start)))
  }
}

// Ties a run whole if the hard rules allow it, and otherwise does the same with each half. Halving
// spares a long run from being judged again for each of its notes.
fn tie_within(edit score: Score, line: Size, voice: Voice, first: Size, last: Size, style: Style) {
  require first <= last
  decreases last - first
  spec before = (old score).lines[line].notes
  proved require line < score.lines.size and are_in_order(score.lines[line].notes)
  proved require is_run_of(score.lines[line].notes, voice, first, last)
  claim score.differs_only_in(line, old score)
  claim are_tied_from(score.lines[line].notes, before, voice)
  claim is_alike_up_to(first, score.lines[line].notes, before)

  if first == last { return }
  run = copy score.lines[line].notes[first..last + 1]
  join(edit score.lines[line].notes, voice, first, last)
  if not breaks_hard_rule_around(score, style, line, score.lines[line].notes[first].span) { return }

  score.lines[line].notes.replace_range(first, first + 1, run)
  if last - first == 1 { return }

  // The halves share a note. The later goes first, which keeps the earlier at its indexes.
  middle = first + (last - first) / 2
  tie_within(edit score, line, voice, middle, last, style)
  tie_within(edit score, line, voice, first, middle, style)
}

// Returns the index of the earliest note that could be held to the end of the one at `last`.
fn start_of_run(notes: [Note], voice: Voice, last: Size) -> Size {
  require last < notes.size
  claim is_run_of(notes, voice, result, last)

  var first = last
  while first > 0 and can_tie(notes[first - 1], notes[first], voice) { first -= 1 }
  first
}

// A pin is never tied, since that would change its start or its length.
fn can_tie(note: Note, next: Note, voice: Voice) -> Bool {
  note.pitch == next.pitch
    and note.span.end == next.span.start
    and not voice.has_pin_at(note.span.start)
    and not voice.has_pin_at(next.span.start)
}

// Makes one note of those from first to last, inclusive.
fn join(edit notes: List<Note>, voice: Voice, first: Size, last: Size) {
  proved require are_in_order(notes) and is_run_of(notes, voice, first, last)
  claim are_tied_from(notes, old notes, voice) and is_alike_up_to(first, notes, old notes)

  proof a_run_has_no_gap(notes, voice, first, last)
  notes[first].span = Span { start: notes[first].span.start, end: notes[last].span.end }
  notes.remove_range(first + 1, last + 1)
}

// The notes from first to last have one pitch and no rest between them. If there are two or more,
// none is a pin.
spec fn is_run_of(notes: [Note], voice: Voice, first: Size, last: Size) -> Bool {
  first <= last < notes.size
    and (every i in first..last { notes[i].span.end == notes[i + 1].span.start })
    and every i in first..last + 1 {
      notes[i].pitch == notes[last].pitch
        and (first == last or not voice.pins_at(notes[i].span.start))
    }
}

proof fn a_run_has_no_gap(notes: [Note], voice: Voice, first: Size, last: Size) {
  require is_run_of(notes, voice, first, last)
  claim every at in notes[first].span.start..notes[last].span.end {
    plays(notes, notes[last].pitch, at)
  }

  if first < last { a_run_has_no_gap(notes, voice, first + 1, last) }
}

// Nothing has changed up to the start of the note at the index.
spec fn is_alike_up_to(index: Size, notes: [Note], before: [Note]) -> Bool {
  index < min(notes.size, before.size)
    and (every i in 0..index { notes[i] == before[i] })
    and notes[index].pitch == before[index].pitch
    and notes[index].span.start == before[index].span.start
}

spec fn are_tied_from(notes: [Note], before: [Note], voice: Voice) -> Bool {
  are_in_order(notes)
    and sound_alike(notes, before)
    and (every note in notes {
      any was in before { note.starts_as(was) }
    })
    and (not voice.is_kept_in(before) or voice.is_kept_in(notes))
    and (not voice.can_reach(before) or voice.can_reach(notes))
}

// Only the notes have changed, and they keep their sound, their pins and their ranges.
pub spec fn is_tied_from(score: Score, before: Score, voices: [Voice]) -> Bool {
  score.differs_only_in_notes(before)
    and score.lines.size == voices.size
    and every line, voice in voices {
      are_tied_from(score.lines[line].notes, before.lines[line].notes, voice)
    }
}

spec fn sound_alike(notes: [Note], others: [Note]) -> Bool {
  every at: Int {
    every pitch: Int { plays(notes, pitch, at) == plays(others, pitch, at) }
  }
}

pub spec fn plays(notes: [Note], pitch: Int, at: Int) -> Bool {
  any note in notes {
    note.pitch == pitch and note.span.start <= at < note.span.end
  }
}
