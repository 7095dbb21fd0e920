// Ties a voice's repeated notes, wherever that changes no pin and breaks no hard rule.

import ./around { breaks_hard_rule_around }
import ./marking { mark_ordered }
import ./meter { Span, Tick }
import ./rules { Style }
import ./score { Note, NoteId, Score, are_in_order }
import ./voice { Voice }

// The score has a line for each voice, and breaks no hard rule.
pub fn tie_repeats(edit score: Score, voices: [Voice], style: Style) {
  proved require score.lines.size == voices.size and score.is_in_order()
  claim is_tied_from(score, old score, voices)

  score = with_whole_runs_tied(score, voices, style)

  // The runs that are left may still be tied in part, and one tie may clear the way for another.
  loop {
    invariant is_tied_from(score, old score, voices)

    count = score.lines.sum(line => line.notes.size)
    for line, voice in voices { tie_within_runs(edit score, line, voice, style) }
    if score.lines.sum(line => line.notes.size) == count { return }
  }
}

// Ties every run of repeats but those that would have a part in breaking a hard rule. They're tried
// all at once, since a tie may be legal only along with another.
fn with_whole_runs_tied(score: Score, voices: [Voice], style: Style) -> Score {
  proved require score.lines.size == voices.size and score.is_in_order()
  claim is_tied_from(result, score, voices)

  var spared = Set<Onset>()
  loop {
    var tied = copy score
    for line, voice in voices { join_runs(edit tied.lines[line].notes, line, voice, spared) }

    breaches = mark_ordered(tied, style).violations.filter(mark => mark.severity is :hard)
    if breaches.is_empty() { return tied }
    spared.extend(next_to_spare(breaches.flat_map(mark => mark.notes), tied, spared))
  }
}

// Where a note or a run starts. Unlike its index, that stays the same whatever else is tied.
data Onset { line: Size, at: Tick }

fn onset_of(id: NoteId, score: Score) -> Onset {
  Onset { line: id.line, at: score.note(id).span.start }
}

// Joins each run of a line that isn't spared, whatever rules that breaks.
fn join_runs(edit notes: List<Note>, line: Size, voice: Voice, spared: Set<Onset>) {
  proved require are_in_order(notes)
  claim are_tied_from(notes, old notes, voice)

  runs = runs_in(notes, voice)
  for done, run in runs {
    invariant are_runs_of(notes, voice, runs[done..])

    if not spared.has(Onset { line, at: notes[run.first].span.start }) {
      join(edit notes, voice, run.first, run.last)
    }
  }
}

// Returns what to leave untied, given the notes that break hard rules. That is those notes, unless
// they're all spared already. Then a tie before one of them took away the strike that excused its
// clash, so the blame moves back through the earlier strikes of their pitches.
fn next_to_spare(take blamed: List<NoteId>, tied: Score, spared: Set<Onset>) -> List<Onset> {
  while blamed.all(id => spared.has(onset_of(id, tied))) {
    blamed = blamed.filter_map(id => tied.struck_before(id))
    if blamed.is_empty() { panic("the lines break a hard rule before ties") }
  }

  blamed.map(id => onset_of(id, tied))
}

// Ties as much of each run in a line as the hard rules allow.
fn tie_within_runs(edit score: Score, line: Size, voice: Voice, style: Style) {
  proved require line < score.lines.size and are_in_order(score.lines[line].notes)
  claim score.differs_only_in(line, old score)
  claim are_tied_from(score.lines[line].notes, (old score).lines[line].notes, voice)

  runs = runs_in(score.lines[line].notes, voice)
  for done, run in runs {
    invariant are_runs_of(score.lines[line].notes, voice, runs[done..])

    tie_within(edit score, line, voice, run.first, run.last, style)
  }
}

// Ties a run whole if the hard rules allow it, and otherwise does the same with each half. Halving
// spares a long run from being judged again for each of its notes.
fn tie_within(edit score: Score, line: Size, voice: Voice, first: Size, last: Size, style: Style) {
  require first <= last
  decreases last - first
  spec before = (old score).lines[line].notes
  proved require line < score.lines.size and are_in_order(score.lines[line].notes)
  proved require is_run_of(score.lines[line].notes, voice, first, last)
  claim score.differs_only_in(line, old score)
  claim are_tied_from(score.lines[line].notes, before, voice)
  claim is_alike_up_to(first, score.lines[line].notes, before)

  if first == last { return }
  run = copy score.lines[line].notes[first..last + 1]
  join(edit score.lines[line].notes, voice, first, last)
  if not breaks_hard_rule_around(score, style, line, score.lines[line].notes[first].span) { return }

  score.lines[line].notes.replace_range(first, first + 1, run)
  if last - first == 1 { return }

  // The halves share a note. The later goes first, which keeps the earlier at its indexes.
  middle = first + (last - first) / 2
  tie_within(edit score, line, voice, middle, last, style)
  tie_within(edit score, line, voice, first, middle, style)
}

// Repeats that could be tied into one note, by the indexes of the first and the last.
data Run { first: Size, last: Size }

// Returns a line's whole runs. The latest comes first, so that tying each in turn keeps the rest at
// their indexes.
fn runs_in(notes: [Note], voice: Voice) -> List<Run> {
  claim are_runs_of(notes, voice, result)

  var runs = List<Run>(), end = notes.size
  while end > 0 {
    run = Run { first: start_of_run(notes, voice, end - 1), last: end - 1 }
    if run.first < run.last { runs.push(run) }
    end = run.first
  }

  runs
}

// Returns the index of the earliest note that could be held to the end of the one at `last`.
fn start_of_run(notes: [Note], voice: Voice, last: Size) -> Size {
  require last < notes.size
  claim is_run_of(notes, voice, result, last)

  var first = last
  while first > 0 and can_tie(notes[first - 1], notes[first], voice) { first -= 1 }
  first
}

// A pin is never tied, since that would change its start or its length.
fn can_tie(note: Note, next: Note, voice: Voice) -> Bool {
  note.pitch == next.pitch
    and note.span.end == next.span.start
    and not voice.has_pin_at(note.span.start)
    and not voice.has_pin_at(next.span.start)
}

// Makes one note of those from first to last, inclusive.
fn join(edit notes: List<Note>, voice: Voice, first: Size, last: Size) {
  proved require are_in_order(notes) and is_run_of(notes, voice, first, last)
  claim are_tied_from(notes, old notes, voice) and is_alike_up_to(first, notes, old notes)

  proof a_run_has_no_gap(notes, voice, first, last)
  notes[first].span = Span { start: notes[first].span.start, end: notes[last].span.end }
  notes.remove_range(first + 1, last + 1)
}

// The notes from first to last have one pitch and no rest between them. If there are two or more,
// none is a pin.
spec fn is_run_of(notes: [Note], voice: Voice, first: Size, last: Size) -> Bool {
  first <= last < notes.size
    and (every i in first..last { notes[i].span.end == notes[i + 1].span.start })
    and every i in first..last + 1 {
      notes[i].pitch == notes[last].pitch
        and (first == last or not voice.pins_at(notes[i].span.start))
    }
}

// Each is a run, and comes after the ones that follow it in the list.
spec fn are_runs_of(notes: [Note], voice: Voice, runs: [Run]) -> Bool {
  (every run in runs { is_run_of(notes, voice, run.first, run.last) }) and every j in 0..runs.size {
    every i in 0..j { runs[j].last < runs[i].first }
  }
}

proof fn a_run_has_no_gap(notes: [Note], voice: Voice, first: Size, last: Size) {
  require is_run_of(notes, voice, first, last)
  claim every at in notes[first].span.start..notes[last].span.end {
    plays(notes, notes[last].pitch, at)
  }

  if first < last { a_run_has_no_gap(notes, voice, first + 1, last) }
}

// Nothing has changed up to the start of the note at the index.
spec fn is_alike_up_to(index: Size, notes: [Note], before: [Note]) -> Bool {
  index < min(notes.size, before.size)
    and (every i in 0..index { notes[i] == before[i] })
    and notes[index].pitch == before[index].pitch
    and notes[index].span.start == before[index].span.start
}

spec fn are_tied_from(notes: [Note], before: [Note], voice: Voice) -> Bool {
  are_in_order(notes)
    and sound_alike(notes, before)
    and (every note in notes {
      any was in before { note.starts_as(was) }
    })
    and (not voice.is_kept_in(before) or voice.is_kept_in(notes))
    and (not voice.can_reach(before) or voice.can_reach(notes))
}

// Only the notes have changed, and they keep their sound, their pins and their ranges.
pub spec fn is_tied_from(score: Score, before: Score, voices: [Voice]) -> Bool {
  score.differs_only_in_notes(before)
    and score.lines.size == voices.size
    and every line, voice in voices {
      are_tied_from(score.lines[line].notes, before.lines[line].notes, voice)
    }
}

spec fn sound_alike(notes: [Note], others: [Note]) -> Bool {
  every at: Int {
    every pitch: Int { plays(notes, pitch, at) == plays(others, pitch, at) }
  }
}

pub spec fn plays(notes: [Note], pitch: Int, at: Int) -> Bool {
  any note in notes {
    note.pitch == pitch and note.span.start <= at < note.span.end
  }
}
