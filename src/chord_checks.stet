// The checks of notes against the chords of the chart.

part of checks

fn Check.chord_verdict(
  self,
  fault: Fault,
  style: Style,
  pitch_of: fn(NoteId) -> Pitch?,
) -> Verdict {
  pitches = @notes.filter_map(id => pitch_of(id))

  // Two leading notes are doubled whatever the other lines take, so that check never waits for
  // them.
  if pitches.size < @notes.size and fault is not :with_chord(:doubled_leading_note) {
    return :pending
  }

  if not fault.is_made_by(pitches, style, @chord) { return :kept }
  :with_chord(:foreign_note(figures)) = fault else return :broken
  :foreign_note(excuse) = @excuses else return :broken
  if not excuse.may_hold(figures, style, pitch_of) { return :broken }
  if excuse.is_complete(pitch_of) { :kept } else { :pending }
}

// Returns the notes that a mark has, if the check is broken.
pub fn Check.blamed(self, score: Score, style: Style) -> List<NoteId> {
  claim if @fits(score, style) {
    result == blamed_notes(score, style, style.rules[@rule].forbids, @notes)
  }

  if style.rules[@rule].forbids is not :with_chord(:doubled_leading_note) { return @notes }
  @notes.filter(id => style.scale.is_leading_note(score.note(id).pitch))
}

// Returns the checks against a chord at a time, whatever the scope of their rules.
fn chord_checks_at(score: Score, style: Style, at: Tick) -> List<Check> {
  claim if score.is_in_order() {
    lists_chord_places(at, style.rules.size, 0, result, score, style)
  }

  var checks = List<Check>()
  if score.chart.chords.is_empty() { return checks }
  heard = score.notes_at(at)
  for index, rule in style.rules {
    invariant if score.is_in_order() { lists_chord_places(at, index, 0, checks, score, style) }

    :with_chord(fault) = rule.forbids else continue
    chord = judging_chord(fault, score, at) else continue
    for done, last in heard {
      invariant if score.is_in_order() {
        lists_chord_places(at, index, line_at(done, heard, score), checks, score, style)
      }

      notes = notes_up_to(last, fault, score, chord, at, heard) else continue
      var check = Check { rule: index, at, notes, chord }
      if fault is :foreign_note(_) { check.excuses = foreign_excuse(score, last, at) }
      checks.push(check)
    }
  }

  checks
}

// A seventh is marked once its chord is over, and any other fault while its chord holds.
fn judging_chord(fault: ChordFault, score: Score, at: Tick) -> Chord? {
  score.chart.sounding(if fault is :unresolved_seventh { try Tick.of(at - 1) } else { at })
}

// Returns the notes that could make a fault at a time, and that end with one of those that are
// heard then. Returns none if the rhythm rules it out.
fn notes_up_to(
  last: NoteId,
  fault: ChordFault,
  score: Score,
  chord: Chord,
  at: Tick,
  heard: [NoteId],
) -> List<NoteId>? {
  claim if score.sounds(last, at) and heard == heard_at(score, at) {
    every notes: List<NoteId> {
      (result == notes) == (meets_chord(score, fault, chord, at, notes) and notes.last() == last)
    }
  }

  (start, is_companion) = (score.note(last).span.start, not score.lines[last.line].is_melody)
  is_bass_of_new_chord = at == chord.span.start and heard.size >= 2 and heard.last() == last
  match fault {
    :foreign_note(_) => if is_companion and at == max(start, chord.span.start) {
      [last]
    } else {
      none
    }
    :unresolved_seventh => {
      if is_companion and at == start and at == chord.span.end {
        [try score.before(last), last]
      } else {
        none
      }
    }
    :wrong_bass => if is_bass_of_new_chord { [last] } else { none }
    :missing(_) | :doubled_leading_note => if is_bass_of_new_chord { heard } else { none }
  }
}
