// Terms for the claims in excuses.stet, and the proof that an excuse, once every pitch is known,
// holds just when its note makes a figure.

part of excuses

// Each excuse is for one of the two notes, and none that could matter is missing.
pub spec fn are_excuses(
  excuses: [Excuse],
  score: Score,
  figures: [Figure],
  a: NoteId,
  b: NoteId,
) -> Bool {
  require score.has(a) and score.has(b)

  (every excuse in excuses { excuse.is_for(score, a, b) or excuse.is_for(score, b, a) })
    and has_excuses(excuses, score, figures, a, b, 0)
    and has_excuses(excuses, score, figures, b, a, 0)
}

// The same, for one note against the chart.
pub spec fn are_chart_excuses(excuses: [Excuse], score: Score, id: NoteId, at: Int) -> Bool {
  require score.has(id)

  (every excuse in excuses {
    excuse.describes(score, id, at, :chart) and excuse.strikes is none
  }) and (not has_room(score, id, at) or excuses.size > 0)
}

// The excuse is from where the note meets one of the strikes that lead up to the other.
spec fn Excuse.is_for(self, score: Score, note: NoteId, other: NoteId) -> Bool {
  @strikes is some(strikes)
    and strikes.last == other
    and lasts_from(score, note, strikes.first, other)
    and @describes(score, note, meeting_time(score, note, strikes.first), :line(other.line))
}

// Take any strike from this index on at which the rhythm suits a figure. There's an excuse with the
// same timing, from that strike or a later one.
spec fn has_excuses(
  excuses: [Excuse],
  score: Score,
  figures: [Figure],
  note: NoteId,
  other: NoteId,
  index: Int,
) -> Bool {
  every first: NoteId {
    if first.index >= index and lasts_from(score, note, first, other) {
      at = meeting_time(score, note, first)
      timing = timing_at(score, note, at, :line(other.line))
      if has_room(score, note, at) and is_wanted(timing, figures) {
        any excuse in excuses {
          excuse.is_for(score, note, other)
            and excuse.timing() == timing
            and excuse.strikes is some(strikes)
            and strikes.first.index >= first.index
        }
      }
    }
  }
}

spec fn timing_at(score: Score, id: NoteId, at: Int, ground: Ground) -> Timing {
  require score.has(id)

  note = score.note(id)
  Timing { is_held: note.span.start < at, is_accented: is_accented_at(score, note, at, ground) }
}

spec fn is_wanted(timing: Timing, figures: [Figure]) -> Bool {
  any figure in figures {
    (figure.entry is :held) == timing.is_held and figure.is_accented == timing.is_accented
  }
}

// The note leads into another, and either is held into this time and ends soon enough, or has one
// that leads into it then.
pub spec fn has_room(score: Score, id: NoteId, at: Int) -> Bool {
  require score.has(id)

  (notes, span) = (score.lines[id.line].notes, score.note(id).span)
  (notes.get(id.index + 1) is some(next) and next.span.start == span.end)
    and (is_held_in_time(score, score.note(id), at)
      or (span.start == at and notes.get(id.index - 1) is some(source) and source.span.end == at))
}

pub spec fn Excuse.describes(self, score: Score, note: NoteId, at: Int, ground: Ground) -> Bool {
  require score.has(note)

  span = score.note(note).span
  @note == note
    and score.leads_into(note, @resolution)
    and is_heard(@landing, score, ground, span.end)
    and @is_accented == is_accented_at(score, score.note(note), at, ground)
    and match @approach {
      :held(heard) => {
        is_held_in_time(score, score.note(note), at) and is_heard(heard, score, ground, span.start)
      }
      :moved(source) => span.start == at and score.leads_into(source, note)
    }
}

// This is the one note or chord that a ground is sounding at a time, or nothing if there's none.
spec fn is_heard(heard: Heard, score: Score, ground: Ground, at: Int) -> Bool {
  claim if result and heard is :note(id) { ground == :line(id.line) and score.sounds(id, at) }

  match ground {
    :line(line) => heard is not :chord(_) and every id: NoteId {
      (heard == :note(id)) == (id.line == line and score.sounds(id, at))
    }
    :chart => if chord_over(score.chart, at) is some(chord) {
      heard == :chord(chord)
    } else {
      heard == :nothing
    }
  }
}

pub proof fn excuses_are_exact(
  excuses: [Excuse],
  score: Score,
  style: Style,
  clashes: Clashes,
  a: NoteId,
  b: NoteId,
) {
  require score.has(a) and score.has(b) and are_excuses(excuses, score, clashes.figures, a, b)
  claim every excuse in excuses { excuse.is_complete(id => score.pitch_of(id)) }
  claim (any excuse in excuses {
    excuse.may_hold(clashes.settled, clashes.figures, style, id => score.pitch_of(id))
  }) == (is_excused(score, style, clashes, a, b) or is_excused(score, style, clashes, b, a))
}

pub proof fn chart_excuses_are_exact(
  excuses: [Excuse],
  score: Score,
  style: Style,
  figures: [Figure],
  note: NoteId,
  at: Int,
) {
  require score.has(note) and are_chart_excuses(excuses, score, note, at)
  claim every excuse in excuses { excuse.is_complete(id => score.pitch_of(id)) }
  claim (any excuse in excuses {
    excuse.may_hold([], figures, style, id => score.pitch_of(id))
  }) == makes_figure(score, style, [], figures, note, at, :chart)
}

proof fn may_hold_is_exact(
  excuse: Excuse,
  score: Score,
  style: Style,
  settled: [Interval],
  figures: [Figure],
  note: NoteId,
  at: Int,
  ground: Ground,
) {
  about excuse.describes(score, note, at, ground),
    makes_figure(score, style, settled, figures, note, at, ground)

  require score.has(note)
    and has_ground(score, ground)
    and excuse.describes(score, note, at, ground)
    and if excuse.strikes is some(strikes) { score.has(strikes.last) }

  claim excuse.may_hold(settled, figures, style, id => score.pitch_of(id))
    == (makes_figure(score, style, settled, figures, note, at, ground)
      and if excuse.strikes is some(strikes) { has_one_pitch(score, strikes.first, strikes.last) })

  settles_exactly(score, settled, excuse.resolution, excuse.landing, ground)
}

proof fn settles_exactly(
  score: Score,
  settled: [Interval],
  note: NoteId,
  heard: Heard,
  ground: Ground,
) {
  require score.has(note) and has_ground(score, ground)
  require is_heard(heard, score, ground, score.note(note).span.start)
  claim may_settle(settled, note, heard, id => score.pitch_of(id))
    == starts_settled(score, settled, score.note(note), ground)

  at = score.note(note).span.start
  if ground is :line(line) {
    prove every index, sounding in score.lines[line].notes {
      score.sounds(NoteId { line, index }, at) == (sounding.span.start <= at < sounding.span.end)
        and (heard == :note(NoteId { line, index })) == score.sounds(NoteId { line, index }, at)
    }
  }
}
