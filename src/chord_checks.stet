// The checks of notes against the chords of the chart.

part of checks

fn Check.chord_verdict(
  self,
  fault: Fault,
  style: Style,
  pitch_of: fn(NoteId) -> Pitch?,
) -> Verdict {
  pitches = @notes.filter_map(id => pitch_of(id))

  // Two leading notes are doubled whatever the other lines take, so that check never waits for
  // them.
  if pitches.size < @notes.size and fault is not :with_chord(:doubled_leading_note) {
    return :pending
  }

  if not fault.is_made_by(pitches, style, @chord) { return :kept }
  :with_chord(:foreign_note(figures)) = fault else return :broken
  @excuses_verdict([], figures, style, pitch_of)
}

// Returns the notes that a mark has, if the check is broken.
pub fn Check.blamed(self, score: Score, style: Style) -> List<NoteId> {
  claim if @fits(score, style) {
    result == blamed_notes(score, style, style.rules[@rule].forbids, @notes)
  }

  if style.rules[@rule].forbids is not :with_chord(:doubled_leading_note) { return @notes }
  @notes.filter(id => style.scale.is_leading_note(score.note(id).pitch))
}

// Returns the checks against a chord at a time, whatever the scope of their rules.
fn chord_checks_at(score: Score, style: Style, at: Tick) -> List<Check> {
  var checks = List<Check>()
  if score.chart.chords.is_empty() { return checks }
  heard = score.chord_at(at)
  for index, rule in style.rules {
    :with_chord(fault) = rule.forbids else continue
    chord = judging_chord(fault, score, at) else continue
    for notes in places_for(fault, score, chord, at, heard) {
      var check = Check { rule: index, at, notes, chord }
      if fault is :foreign_note(_) and excuse_for(score, notes[0], at, :chart) is some(excuse) {
        check.excuses = [excuse]
      }

      checks.push(check)
    }
  }

  checks
}

// A seventh is marked once its chord is over, and any other fault while its chord holds.
fn judging_chord(fault: ChordFault, score: Score, at: Tick) -> Chord? {
  score.chart.sounding(if fault is :unresolved_seventh { try Tick.of(at - 1) } else { at })
}

// Returns each group of notes that could make a fault at a time, given the notes that are heard
// then.
fn places_for(
  fault: ChordFault,
  score: Score,
  chord: Chord,
  at: Tick,
  heard: [NoteId],
) -> List<List<NoteId>> {
  companions = heard.filter(id => not score.lines[id.line].is_melody)
  begins_in_parts = at == chord.span.start and heard.size >= 2
  match fault {
    :foreign_note(_) => {
      companions
        .filter(id => max(score.note(id).span.start, chord.span.start) == at)
        .map(id => [id])
    }
    :unresolved_seventh => {
      if at != chord.span.end { return [] }
      starting = companions.filter(id => score.note(id).span.start == at)
      starting.filter_map(id => [try score.before(id), id])
    }
    :wrong_bass => if begins_in_parts { [[heard[heard.size - 1]]] } else { [] }
    :missing(_) | :doubled_leading_note => if begins_in_parts { [heard] } else { [] }
  }
}
