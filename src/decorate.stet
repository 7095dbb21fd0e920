// Fills leaps with passing notes, which take their time from the end of the note before the leap.

import ./around { penalty_around }
import ./chart { Chart }
import ./meter { Length, Span }
import ./pitch { Pitch, Scale, distance }
import ./rules { Style }
import ./score { Note, NoteId, Score, are_in_order }
import ./voice { Voice }

// Decorates the line at an index, which has to have one note for each of the voice's slots.
pub fn decorate(edit score: Score, line: Size, voice: Voice, style: Style, lengths: [Length]) {
  proved require line < score.lines.size
  proved require voice.is_outlined_by(score.lines[line].notes)
  proved require voice.can_reach(score.lines[line].notes)
  proved require are_in_order(score.lines[line].notes)
  claim score.differs_only_in(line, old score) and are_in_order(score.lines[line].notes)
  claim voice.is_kept_in(score.lines[line].notes) and voice.can_reach(score.lines[line].notes)
  claim adds_none_ruled_out(
    score.lines[line].notes,
    (old score).lines[line].notes,
    score.chart,
    style.scale,
  )

  // Going backward keeps the notes that are still to do at their slots' indexes.
  for index in reverse 0..voice.slots.size {
    invariant every i in 0..index {
      score.lines[line].notes[i] == (old score).lines[line].notes[i]
    }

    // A leap from a pinned note stays, since filling it would shorten the pin.
    if voice.slots[index] is :open(_) {
      fill_leap(edit score, NoteId { line, index }, style, lengths)
    }
  }
}

// Fills the leap from a note, with the first length that breaks no hard rule and adds no penalty.
fn fill_leap(edit score: Score, id: NoteId, style: Style, lengths: [Length]) {
  proved require id.line < score.lines.size and id.index < score.lines[id.line].notes.size
  proved require are_in_order(score.lines[id.line].notes)
  claim score.differs_only_in(id.line, old score) and are_in_order(score.lines[id.line].notes)
  claim is_filled_at(id.index, score.lines[id.line].notes, (old score).lines[id.line].notes)
  claim adds_none_ruled_out(
    score.lines[id.line].notes,
    (old score).lines[id.line].notes,
    score.chart,
    style.scale,
  )

  next = score.after(id) else return
  (note, goal) = (score.note(id), score.note(next).pitch)
  for length in lengths {
    invariant score.lines[id.line].notes == (old score).lines[id.line].notes

    run = run_toward(goal, note, length, score.chart, style) else continue
    plain = penalty_around(score, style, id.line, note.span)
      else panic("the lines break a hard rule before decoration")

    score.lines[id.line].notes.replace_range(id.index, id.index + 1, run)
    if penalty_around(score, style, id.line, note.span) is some(filled) and filled <= plain {
      return
    }

    score.lines[id.line].notes.replace_range(id.index, id.index + run.size, [note])
  }
}

// Returns the shortened note and passing notes that lead to the goal. If the chart rules one out
// where it would start, they go around that pitch, or there are none.
fn run_toward(goal: Pitch, note: Note, length: Length, chart: Chart, style: Style) -> List<Note>? {
  claim if result is some(notes) { adds_none_ruled_out(notes, [note], chart, style.scale) }

  var avoided = List<Pitch>()
  loop {
    run = try run_from(note, try steps_between(note.pitch, goal, avoided, style), length)
    barred = run[1..].first_where(part => chart.rules_out(part.pitch, part.span.start, style.scale))
      else return run
    avoided.push(barred.pitch)
  }
}

// Returns the fewest pitches of the scale that turn a leap into steps. Returns none if it's no
// leap, or if the scale has a gap on the way, once the avoided pitches are left out.
fn steps_between(start: Pitch, goal: Pitch, avoided: [Pitch], style: Style) -> List<Pitch>? {
  claim if result is some(found) {
    every pitch in found { min(start, goal) <= pitch <= max(start, goal) }
  }

  var pitches = List<Pitch>(), at = start
  while distance(at, goal) > style.largest_step {
    decreases (at - goal).abs()

    at = try widest_step(at, goal, avoided, style)
    pitches.push(at)
  }

  if pitches.is_empty() { none } else { pitches }
}

fn widest_step(start: Pitch, goal: Pitch, avoided: [Pitch], style: Style) -> Pitch? {
  require distance(start, goal) > style.largest_step
  claim if result is some(pitch) { (pitch - goal).abs() < (start - goal).abs() }

  for size in reverse 1..style.largest_step + 1 {
    pitch = if goal > start { start + size } else { start - size }
    if style.scale.has(pitch) and not avoided.has(pitch) { return pitch }
  }

  none
}

// Returns the shortened note and its passing notes. Returns none if they don't fit, or if their
// length doesn't divide the note's, which would put them at odds with the rhythm.
fn run_from(note: Note, pitches: [Pitch], length: Length) -> List<Note>? {
  claim if result is some(notes) {
    notes.size >= 1 and every part in notes { part.pitch == note.pitch or pitches.has(part.pitch) }
  }

  claim if result is some(notes) {
    are_in_order(notes) and every part in notes {
      note.span.start <= part.span.start and part.span.end <= note.span.end
    }
  }

  claim if result is some(notes) { notes[0].starts_as(note) }

  if note.span.length() % length != 0 or note.span.length() / length <= pitches.size { return none }

  var start = note.span.end - pitches.size * length
  var run: List<Note> = [Note { ..note, span: Span { ..note.span, end: start } }]
  for done, pitch in pitches {
    invariant start == note.span.end - (pitches.size - done) * length
    invariant every part in run {
      note.span.start <= part.span.start and part.span.end <= start
    }

    run.push(Note { pitch, span: Span { start, end: start + length }, is_passing: true })
    start += length
  }

  run
}

// Any note that the chart rules out was there before, though perhaps with another length.
pub spec fn adds_none_ruled_out(notes: [Note], before: [Note], chart: Chart, scale: Scale) -> Bool {
  every note in notes {
    if chart.rules_out(note.pitch, note.span.start, scale) {
      any was in before { note.starts_as(was) }
    }
  }
}

// Only the note at the index was replaced, and the line goes no higher or lower than it did.
spec fn is_filled_at(index: Size, notes: [Note], before: [Note]) -> Bool {
  notes.size >= before.size
    and (every i, note in before {
      if i < index {
        notes[i] == note
      } else {
        i == index or notes[i + notes.size - before.size] == note
      }
    })
    and every note in notes {
      (any low in before { low.pitch <= note.pitch })
        and any high in before { note.pitch <= high.pitch }
    }
}
