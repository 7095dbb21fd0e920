// The package's promises, stated of the calls that a user makes.

import ./descant {
  Chord, Clashes, Fault, Interval, Meter, Note, NoteId, Options, Pairs, PitchClass, Rule, Scale,
  Score, Slot, Span, Style, Tick, Voice, compose, mark, textbook_style,
}
import ./src/chart { chords_hold_alone }
import ./src/meaning { applies, breaks, is_excused, is_place, is_wrong, meeting_time, obeys }
import ./src/meter { bar_line_weight }
import ./src/textbook
import ./src/ties { plays }

pub proof fn the_melody_never_changes(
  tune: [Note],
  voices: [Voice],
  line: Size,
  style: Style,
  options: Options,
) {
  require line < voices.size and voices[line].slots == tune.map(note => Slot.pinned(note))
  claim if compose(voices, style, options) returns outcome {
    if outcome is :arranged(arrangement) { arrangement.score.lines[line].notes == tune }
  }
}

pub proof fn a_pinned_note_never_changes(
  note: Note,
  voices: [Voice],
  line: Size,
  style: Style,
  options: Options,
) {
  require line < voices.size and voices[line].slots.has(:pinned(note))
  claim if compose(voices, style, options) returns outcome {
    if outcome is :arranged(arrangement) { arrangement.score.lines[line].notes.has(note) }
  }
}

pub proof fn every_note_is_in_range(voices: [Voice], line: Size, style: Style, options: Options) {
  require line < voices.size
  claim if compose(voices, style, options) returns outcome {
    if outcome is :arranged(arrangement) {
      every note in arrangement.score.lines[line].notes {
        voices[line].range.low <= note.pitch <= voices[line].range.high
      }
    }
  }
}

// If a chord has a major third or the leading note, and the scale lacks that tone, no note but a
// pin starts under it a semitone below, unless it's a chord tone too.
pub proof fn no_chosen_note_undercuts_its_chord(
  voices: [Voice],
  line: Size,
  style: Style,
  options: Options,
  chord: Chord,
  tone: PitchClass,
) {
  require line < voices.size and options.chart.chords.has(chord)
  require chord.has(tone) and not style.scale.has(tone)
  require (chord.quality.third == 4 and tone == (chord.root + 4) % 12)
    or (tone + 1) % 12 == style.scale.tonic % 12

  claim if compose(voices, style, options) returns outcome {
    if outcome is :arranged(arrangement) {
      every note in arrangement.score.lines[line].notes {
        if chord.span.start <= note.span.start < chord.span.end and (note.pitch + 1) % 12 == tone {
          chord.has(note.pitch) or voices[line].slots.has(:pinned(note))
        }
      }
    }
  } by {
    if compose(voices, style, options) returns outcome and outcome is :arranged(arrangement) {
      notes = arrangement.score.lines[line].notes
      prove every note in notes {
        if chord.span.start <= note.span.start < chord.span.end
            and (note.pitch + 1) % 12 == tone
            and not chord.has(note.pitch) {
          options.chart.rules_out(note.pitch, note.span.start, style.scale)
        }
      } by {
        chords_hold_alone(options.chart, note.span.start)
      }

      prove every note in notes {
        if voices[line].pins_at(note.span.start) { voices[line].slots.has(:pinned(note)) }
      }
    }
  }
}

pub proof fn an_arrangement_keeps_its_chart_and_its_marks(
  voices: [Voice],
  style: Style,
  options: Options,
) {
  claim if compose(voices, style, options) returns outcome {
    if outcome is :arranged(arrangement) {
      arrangement.score.chart == options.chart
        and if mark(arrangement.score, style) returns marks { marks == arrangement.marks }
    }
  }
}

// Ties change neither what is heard nor a dead end.
pub proof fn ties_change_no_sound(voices: [Voice], style: Style, options: Options) {
  claim if compose(voices, style, Options { ..options, tie_repeats: false }) returns without
      and compose(voices, style, Options { ..options, tie_repeats: true }) returns outcome {
    match without {
      :dead_end(_) => outcome == without
      :arranged(plain) => outcome is :arranged(tied) and every line in 0..voices.size {
        every at: Int {
          every pitch: Int {
            plays(tied.score.lines[line].notes, pitch, at)
              == plays(plain.score.lines[line].notes, pitch, at)
          }
        }
      }
    }
  }
}

pub proof fn marking_is_exact(score: Score, style: Style) {
  claim if mark(score, style) returns marks { marks.are_exact(score, style) }
}

// This holds because compose marks its result, and would panic sooner than return a bad one.
pub proof fn no_hard_rule_is_broken(voices: [Voice], style: Style, options: Options) {
  claim if compose(voices, style, options) returns outcome {
    if outcome is :arranged(arrangement) { obeys(arrangement.score, style) }
  }

  // No companion is let off a rule by coming back as a melody.
  claim if compose(voices, style, options) returns outcome {
    if outcome is :arranged(arrangement) {
      every line, voice in voices { arrangement.score.lines[line].is_melody == voice.is_melody }
    }
  }
}

pub proof fn a_dead_end_names_the_beat_of_its_note(
  voices: [Voice],
  style: Style,
  options: Options,
) {
  claim if compose(voices, style, options) returns outcome {
    if outcome is :dead_end(stuck) { stuck.is_at_its_note(voices, options.meter) }
  }
}

// In a bar whose beats go in threes, the first of each three is stronger than the other beats, and
// weaker than the bar line and the half bar. Those other beats are all alike.
pub proof fn beats_go_in_threes(meter: Meter, span: Span) {
  spec (start, end) = (meter.position(span.start), meter.position(span.end))

  require meter.beats_per_bar % 3 == 0 and start.ticks == 0 and end.ticks == 0

  spec half_bar = if meter.beats_per_bar % 2 == 0 { meter.beats_per_bar / 2 + 1 } else { 1 }
  claim meter.starts_strong(span)
    == (start.beat == 1
      or (start.beat == half_bar and end.beat != 1 and end.beat != half_bar)
      or (start.beat % 3 == 1 and end.beat % 3 != 1))
}

// A note that is excused against another isn't marked when that one is struck again, in any style.
// That goes for any number of strikes, since it's then excused against the repeat too.
pub proof fn a_repeat_spoils_no_figure(
  score: Score,
  style: Style,
  pairs: Pairs,
  clashes: Clashes,
  id: NoteId,
  other: NoteId,
  repeat: NoteId,
) {
  require score.is_in_order() and score.overlap(id, other) and score.overlap(id, repeat)
  require score.leads_into(other, repeat) and score.note(other).pitch == score.note(repeat).pitch
  require is_excused(score, style, clashes, id, other)

  spec (fault, at) = (Fault.between(pairs, :clash(clashes)), meeting_time(score, id, repeat))
  claim is_excused(score, style, clashes, id, repeat)
  claim not breaks(score, style, fault, at, [id, repeat])
    and not breaks(score, style, fault, at, [repeat, id])
}

// No rhythm gets two lines past a hard rule about how they open or close. It's worded by what is
// heard, without the help of src/meaning.stet.
pub proof fn lines_open_and_close_as_told(
  score: Score,
  style: Style,
  rule: Rule,
  upper: NoteId,
  lower: NoteId,
  at: Tick,
) {
  require obeys(score, style) and style.rules.has(rule) and rule.severity is :hard
  require rule.scope == :everywhere or has_no_chord(score, upper, lower)
  require upper.line < lower.line and score.sounds(upper, at) and score.sounds(lower, at)

  spec interval = (score.note(upper).pitch - score.note(lower).pitch).abs() % 12
  claim if rule.forbids is :between(pairs, :opening_outside(allowed))
      and is_always_among(pairs, score, upper, lower)
      and every time: Int {
        time >= at or not are_both_heard(score, upper.line, lower.line, time)
      } {
    any one in allowed { one == interval }
  }

  claim if rule.forbids is :between(pairs, :closing_outside(allowed))
      and is_always_among(pairs, score, upper, lower)
      and every time: Int {
        time <= at or not are_both_heard(score, upper.line, lower.line, time)
      } {
    any one in allowed { one == interval }
  }

  // Any two notes that overlap are both heard as they begin to, and just before they part.
  prove every i, a in score.lines[upper.line].notes {
    every j, b in score.lines[lower.line].notes {
      (first, last) = (max(a.span.start, b.span.start), min(a.span.end, b.span.end) - 1)
      (high, low) = (NoteId { ..upper, index: i }, NoteId { ..lower, index: j })
      if overlap(a, b) {
        score.sounds(high, first)
          and score.sounds(low, first)
          and score.sounds(high, last)
          and score.sounds(low, last)
          and are_both_heard(score, upper.line, lower.line, first)
          and are_both_heard(score, upper.line, lower.line, last)
      }
    }
  }

  prove not breaks(score, style, rule.forbids, meeting_time(score, upper, lower), [upper, lower])
}

// An ending is never judged as if a line that is heard under, over or between its notes weren't
// there, however late that line comes in or early it leaves.
pub proof fn an_ending_counts_every_line(
  score: Score,
  style: Style,
  pairs: Pairs,
  allowed: List<Interval>,
  upper: NoteId,
  lower: NoteId,
  third: NoteId,
  at: Tick,
) {
  require score.sounds(upper, at) and score.sounds(lower, at) and score.sounds(third, at)

  spec (fault, time) =
    (Fault.between(pairs, :closing_outside(allowed)), meeting_time(score, upper, lower))
  claim if breaks(score, style, fault, time, [upper, lower]) {
    match pairs {
      :outer => upper.line <= third.line <= lower.line
      :adjacent => not (upper.line < third.line < lower.line)
      :with_bass => third.line <= lower.line
      :all_pairs | :above_bass => true
    }
  }

  // Nor does a line under them get the two off a rule for the lines above the bass.
  claim if pairs == :above_bass and third.line > lower.line {
    breaks(score, style, fault, time, [upper, lower])
      == breaks(score, style, :between(:all_pairs, :closing_outside(allowed)), time, [upper, lower])
  }
}

// The rest are the harms that the textbook style is there to prevent. They hold of any score that
// obeys it, and so of every arrangement, and they're worded without the help of src/meaning.stet.

pub proof fn no_line_leaps_awkwardly(score: Score, scale: Scale, id: NoteId) {
  require obeys(score, textbook_style(scale))
  claim if move_into(score, id) is some((before, after)) and not score.lines[id.line].is_melody {
    size = (after.pitch - before.pitch).abs()
    size <= 12 and size != 6 and size != 10 and size != 11
  }

  if move_into(score, id) is not none {
    (style, at, notes) = (textbook_style(scale), score.note(id).span.start, [previous(id), id])
    is_obeyed(score, style, textbook.no_huge_leap(), at, notes)
    is_obeyed(score, style, textbook.no_harsh_leap(), at, notes)
  }
}

pub proof fn no_lines_cross(score: Score, scale: Scale, upper: NoteId, lower: NoteId) {
  require obeys(score, textbook_style(scale)) and upper.line < lower.line
  claim if note_at(score, upper) is some(a) and note_at(score, lower) is some(b) and overlap(a, b) {
    a.pitch >= b.pitch
  }

  if score.overlap(upper, lower) {
    (style, at) = (textbook_style(scale), meeting_time(score, upper, lower))
    is_obeyed(score, style, textbook.no_crossing(), at, [upper, lower])
  }
}

pub proof fn no_lines_move_in_fifths_or_octaves(
  score: Score,
  scale: Scale,
  upper: NoteId,
  lower: NoteId,
) {
  require obeys(score, textbook_style(scale)) and upper.line < lower.line
  claim if reached_perfect_together(score, upper, lower) is some((from_a, a, from_b, b)) {
    (from_a.pitch - from_b.pitch).abs() % 12 != (a.pitch - b.pitch).abs() % 12
  }

  // Between the highest line and the lowest, the highest doesn't leap into one either.
  claim if reached_perfect_together(score, upper, lower) is some((from_a, a, _, _))
      and upper.line == 0
      and lower.line == score.lines.size - 1 {
    (a.pitch - from_a.pitch).abs() <= 2
  }

  if reached_perfect_together(score, upper, lower) is not none {
    (style, notes) = (textbook_style(scale), [upper, lower, previous(upper), previous(lower)])
    at = score.note(upper).span.start
    prove is_place(score, :between(:all_pairs, :parallel([7])), at, notes)
    prove is_place(score, :between(:all_pairs, :parallel([0])), at, notes)
    is_obeyed(score, style, textbook.no_parallel_fifths(), at, notes)
    is_obeyed(score, style, textbook.no_parallel_octaves(), at, notes)
    is_obeyed(score, style, textbook.no_direct_perfects(), at, notes)
    prove not is_wrong(score, style, :between(:all_pairs, :parallel([7])), at, notes)
    prove not is_wrong(score, style, :between(:all_pairs, :parallel([0])), at, notes)
  }
}

pub proof fn a_second_or_seventh_is_prepared_and_resolved(
  score: Score,
  scale: Scale,
  upper: NoteId,
  lower: NoteId,
) {
  require obeys(score, textbook_style(scale)) and upper.line < lower.line
  require meet_in_a_second_or_seventh(score, upper, lower) and has_no_chord(score, upper, lower)
  claim enters_well(score, upper, lower) or enters_well(score, lower, upper)
  claim steps_on(score, upper) or steps_on(score, lower)

  (style, at) = (textbook_style(scale), meeting_time(score, upper, lower))
  is_obeyed(score, style, textbook.no_clash_with_bass(), at, [upper, lower])
  is_obeyed(score, style, textbook.no_clash_above_bass(), at, [upper, lower])
}

pub proof fn a_companion_note_fits_its_chord(score: Score, scale: Scale, id: NoteId, chord: Chord) {
  require obeys(score, textbook_style(scale)) and score.chart.chords.has(chord)
  claim if note_at(score, id) is some(note)
      and not score.lines[id.line].is_melody
      and note.span.overlaps(chord.span) {
    chord.has(note.pitch) or passes_under(score, id, chord) or is_suspended_into(score, id, chord)
  }

  if note_at(score, id) is some(note) and note.span.overlaps(chord.span) {
    (style, at) = (textbook_style(scale), max(note.span.start, chord.span.start))
    chords_hold_alone(score.chart, at)
    chords_hold_alone(score.chart, note.span.start)
    chords_hold_alone(score.chart, note.span.end)
    is_obeyed(score, style, textbook.no_foreign_note(), at, [id])
  }
}

pub proof fn a_seventh_stays_or_steps_down(score: Score, scale: Scale, id: NoteId, chord: Chord) {
  require obeys(score, textbook_style(scale)) and score.chart.chords.has(chord)
  claim if move_into(score, id) is some((seventh, next))
      and not score.lines[id.line].is_melody
      and chord.tone(:seventh) == seventh.pitch % 12
      and seventh.span.end == chord.span.end {
    0 <= seventh.pitch - next.pitch <= 2
  }

  style = textbook_style(scale)
  chords_hold_alone(score.chart, chord.span.end - 1)
  is_obeyed(score, style, textbook.no_unresolved_seventh(), chord.span.end, [previous(id), id])
}

proof fn is_obeyed(score: Score, style: Style, rule: Rule, at: Tick, notes: List<NoteId>) {
  require obeys(score, style) and style.rules.has(rule) and rule.severity is :hard
  require applies(score, rule, at)
  claim not breaks(score, style, rule.forbids, at, notes)
}

spec fn note_at(score: Score, id: NoteId) -> Note? {
  (try score.lines.get(id.line)).notes.get(id.index)
}

spec fn overlap(a: Note, b: Note) -> Bool {
  a.span.start < b.span.end and b.span.start < a.span.end
}

spec fn meet_in_a_second_or_seventh(score: Score, upper: NoteId, lower: NoteId) -> Bool {
  (some(a), some(b)) = (note_at(score, upper), note_at(score, lower)) else return false
  overlap(a, b) and (a.pitch - b.pitch).abs() % 12 is 1 | 2 | 10 | 11
}

// There's no chord where the two notes begin to sound together.
spec fn has_no_chord(score: Score, upper: NoteId, lower: NoteId) -> Bool {
  (some(a), some(b)) = (note_at(score, upper), note_at(score, lower)) else return false
  at = max(a.span.start, b.span.start)
  every chord in score.chart.chords { at < chord.span.start or chord.span.end <= at }
}

spec fn are_both_heard(score: Score, upper: Int, lower: Int, at: Int) -> Bool {
  (any id: NoteId { id.line == upper and score.sounds(id, at) })
    and any id: NoteId { id.line == lower and score.sounds(id, at) }
}

// The notes' lines are one of these pairs, whichever other lines are resting.
spec fn is_always_among(pairs: Pairs, score: Score, upper: NoteId, lower: NoteId) -> Bool {
  (is_first, is_last) = (upper.line == 0, lower.line == score.lines.size - 1)
  pairs == :all_pairs
    or (pairs == :with_bass and is_last)
    or (pairs == :outer and is_first and is_last)
}

spec fn previous(id: NoteId) -> NoteId { NoteId { ..id, index: max(id.index - 1, 0) } }

// The note that leads straight into this one, and then this one.
spec fn move_into(score: Score, id: NoteId) -> (Note, Note)? {
  notes = (try score.lines.get(id.line)).notes
  (before, after) = (try notes.get(id.index - 1), try notes.get(id.index))
  if before.span.end == after.span.start { (before, after) } else { none }
}

// The note leads straight into one that is a tone or a semitone away.
spec fn steps_on(score: Score, id: NoteId) -> Bool {
  note = note_at(score, id) else return false
  next = score.lines[id.line].notes.get(id.index + 1) else return false
  note.span.end == next.span.start and 1 <= (next.pitch - note.pitch).abs() <= 2
}

// The note starts at this time, a tone or a semitone from the one that leads into it.
spec fn steps_in(score: Score, id: NoteId, at: Int) -> Bool {
  (before, note) = move_into(score, id) else return false
  note.span.start == at and 1 <= (note.pitch - before.pitch).abs() <= 2
}

// The note is stepped into or suspended where it meets the other, or where it meets an earlier note
// that is struck again, with no rest, all the way up to the other.
spec fn enters_well(score: Score, id: NoteId, other: NoteId) -> Bool {
  note = note_at(score, id) else return false
  notes = score.lines.get(other.line)?.notes else return false
  other.index < notes.size and any first in 0..other.index + 1 {
    at = max(note.span.start, notes[first].span.start)
    overlap(note, notes[first])
      and (steps_in(score, id, at) or is_suspended(score, note, at))
      and every i in first..other.index {
        notes[i].pitch == notes[other.index].pitch and notes[i].span.end == notes[i + 1].span.start
      }
  }
}

// The note is held into this time, which is a bar line or a stronger point than the note ends on.
// It ends by the next bar line.
spec fn is_suspended(score: Score, note: Note, at: Int) -> Bool {
  weight = score.meter.weight(at)
  note.span.start < at
    and (weight == bar_line_weight or weight > score.meter.weight(note.span.end))
    and ends_by_the_bar_line(score, note, at)
}

// The note isn't held over any bar line that comes after this time.
spec fn ends_by_the_bar_line(score: Score, note: Note, at: Int) -> Bool {
  every time in at + 1..note.span.end { score.meter.weight(time) < bar_line_weight }
}

// The note is a tone of any chord that it starts under.
spec fn starts_in_chord(score: Score, note: Note) -> Bool {
  every chord in score.chart.chords {
    if chord.span.start <= note.span.start < chord.span.end { chord.has(note.pitch) }
  }
}

// A passing or neighbor note starts after its chord does, at a weak point, and has a step on each
// side. It leads to a tone of the chord that is heard then, if there is one.
spec fn passes_under(score: Score, id: NoteId, chord: Chord) -> Bool {
  note = note_at(score, id) else return false
  next = score.lines[id.line].notes.get(id.index + 1) else return false
  weight = score.meter.weight(note.span.start)
  chord.span.start < note.span.start
    and weight < bar_line_weight
    and weight <= score.meter.weight(note.span.end)
    and steps_in(score, id, note.span.start)
    and steps_on(score, id)
    and starts_in_chord(score, next)
}

// A suspension is held over from before the chord, and steps down by the next bar line. Neither it
// nor the note that it leads to is foreign where it starts.
spec fn is_suspended_into(score: Score, id: NoteId, chord: Chord) -> Bool {
  note = note_at(score, id) else return false
  next = score.lines[id.line].notes.get(id.index + 1) else return false
  note.span.start < chord.span.start
    and ends_by_the_bar_line(score, note, chord.span.start)
    and starts_in_chord(score, note)
    and steps_on(score, id)
    and next.pitch < note.pitch
    and starts_in_chord(score, next)
}

// The moves of two lines that go the same way at once, and reach a fifth, a unison or an octave.
spec fn reached_perfect_together(
  score: Score,
  upper: NoteId,
  lower: NoteId,
) -> (Note, Note, Note, Note)? {
  ((from_a, a), (from_b, b)) = (try move_into(score, upper), try move_into(score, lower))
  is_together =
    a.span.start == b.span.start and (a.pitch - from_a.pitch) * (b.pitch - from_b.pitch) > 0
  if is_together and (a.pitch - b.pitch).abs() % 12 is 0 | 7 {
    (from_a, a, from_b, b)
  } else {
    none
  }
}
