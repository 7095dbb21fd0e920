// Terms for the claims in excuses.stet, and the proof that an excuse, once every pitch is known,
// holds just when its note makes a figure.

part of excuses

// Each excuse is for one of the two notes, and none that could matter is missing.
pub spec fn are_excuses(
  excuses: [ClashExcuse],
  score: Score,
  figures: [Figure],
  a: NoteId,
  b: NoteId,
) -> Bool {
  require score.has(a) and score.has(b)

  (every excuse in excuses { excuse.is_for(score, a, b) or excuse.is_for(score, b, a) })
    and has_excuses(excuses, score, figures, a, b, 0)
    and has_excuses(excuses, score, figures, b, a, 0)
}

// The same, for one note against the chart.
pub spec fn is_foreign_excuse(excuses: Excuses, score: Score, note: NoteId, at: Int) -> Bool {
  require score.has(note)

  if excuses is :foreign_note(excuse) {
    excuse.is_for(score, note, at)
  } else {
    not has_room(score, note, at)
  }
}

// The excuse is from where the note meets one of the strikes that lead up to the other.
spec fn ClashExcuse.is_for(self, score: Score, note: NoteId, other: NoteId) -> Bool {
  if not (@strikes.last == other and lasts_from(score, note, @strikes.first, other)) {
    return false
  }

  at = meeting_time(score, note, @strikes.first)
  @shape.describes(score, note, at)
    and @shape.is_accented == falls_on_accent(score, score.note(note), at)
    and @hears_the_other_line(score)
}

spec fn ClashExcuse.hears_the_other_line(self, score: Score) -> Bool {
  require score.has(@shape.note)

  (span, line) = (score.note(@shape.note).span, @strikes.last.line)
  is_heard(@landing, score, line, span.end) and match @shape.approach {
    :held => is_heard(@preparation, score, line, span.start)
    :moved(_) => @preparation is none
  }
}

// This is the one note that a line is sounding at a time, or none if it rests.
spec fn is_heard(heard: NoteId?, score: Score, line: Int, at: Int) -> Bool {
  claim if result and heard is some(id) { id.line == line and score.sounds(id, at) }

  every id: NoteId { (heard == id) == (id.line == line and score.sounds(id, at)) }
}

spec fn ForeignExcuse.is_for(self, score: Score, id: NoteId, at: Int) -> Bool {
  require score.has(id)

  note = score.note(id)
  @shape.describes(score, id, at)
    and @shape.is_accented == is_accented_at(score, note, at, :chart)
    and @landing == chord_over(score.chart, note.span.end)
    and match @shape.approach {
      :held => @preparation == chord_over(score.chart, note.span.start)
      :moved(_) => @preparation is none
    }
}

// The shape has the note and its neighbors, as it's judged at this time.
spec fn Shape.describes(self, score: Score, note: NoteId, at: Int) -> Bool {
  require score.has(note)

  @note == note and score.leads_into(note, @resolution) and match @approach {
    :held => is_held_in_time(score, score.note(note), at)
    :moved(source) => score.note(note).span.start == at and score.leads_into(source, note)
  }
}

// Take any strike from this index on at which the rhythm suits a figure. There's an excuse with the
// same timing, from that strike or a later one.
spec fn has_excuses(
  excuses: [ClashExcuse],
  score: Score,
  figures: [Figure],
  note: NoteId,
  other: NoteId,
  index: Int,
) -> Bool {
  every first: NoteId {
    if first.index >= index and lasts_from(score, note, first, other) {
      at = meeting_time(score, note, first)
      timing = timing_at(score, note, at)
      if has_room(score, note, at) and is_wanted(timing, figures) {
        any excuse in excuses {
          excuse.is_for(score, note, other)
            and excuse.shape.timing() == timing
            and excuse.strikes.first.index >= first.index
        }
      }
    }
  }
}

spec fn timing_at(score: Score, id: NoteId, at: Int) -> Timing {
  require score.has(id)

  note = score.note(id)
  Timing { is_held: note.span.start < at, is_accented: falls_on_accent(score, note, at) }
}

spec fn is_wanted(timing: Timing, figures: [Figure]) -> Bool {
  any figure in figures {
    (figure.entry is :held) == timing.is_held and figure.is_accented == timing.is_accented
  }
}

// The note leads into another, and either is held into this time and ends soon enough, or has one
// that leads into it then.
spec fn has_room(score: Score, id: NoteId, at: Int) -> Bool {
  require score.has(id)

  (notes, span) = (score.lines[id.line].notes, score.note(id).span)
  (notes.get(id.index + 1) is some(next) and next.span.start == span.end)
    and (is_held_in_time(score, score.note(id), at)
      or (span.start == at and notes.get(id.index - 1) is some(source) and source.span.end == at))
}

pub proof fn excuses_are_exact(
  excuses: [ClashExcuse],
  score: Score,
  style: Style,
  clashes: Clashes,
  a: NoteId,
  b: NoteId,
) {
  require score.has(a) and score.has(b) and are_excuses(excuses, score, clashes.figures, a, b)
  claim every excuse in excuses { excuse.is_complete(id => score.pitch_of(id)) }
  claim (any excuse in excuses { excuse.may_hold(clashes, style, id => score.pitch_of(id)) })
    == (is_excused(score, style, clashes, a, b) or is_excused(score, style, clashes, b, a))

  own_excuses_are_exact(excuses, score, style, clashes, a, b)
  own_excuses_are_exact(excuses, score, style, clashes, b, a)
}

pub proof fn foreign_excuse_is_exact(
  excuses: Excuses,
  score: Score,
  style: Style,
  figures: [Figure],
  note: NoteId,
  at: Int,
) {
  require score.has(note) and is_foreign_excuse(excuses, score, note, at)
  claim if excuses is :foreign_note(excuse) { excuse.is_complete(id => score.pitch_of(id)) }
  claim (excuses is :foreign_note(excuse)
      and excuse.may_hold(figures, style, id => score.pitch_of(id)))
    == makes_figure(score, style, figures, note, at, :chart)
}

// The same, for the excuses of one of a clash's two notes.
proof fn own_excuses_are_exact(
  excuses: [ClashExcuse],
  score: Score,
  style: Style,
  clashes: Clashes,
  note: NoteId,
  other: NoteId,
) {
  require score.has(note) and score.has(other)
  require has_excuses(excuses, score, clashes.figures, note, other, 0)
  claim is_excused(score, style, clashes, note, other) == any excuse in excuses {
    excuse.is_for(score, note, other) and excuse.may_hold(clashes, style, id => score.pitch_of(id))
  }

  prove every excuse in excuses {
    if excuse.is_for(score, note, other) {
      excuse.may_hold(clashes, style, id => score.pitch_of(id))
        == is_excused_from(score, style, clashes, note, excuse.strikes.first, other)
    }
  } by {
    may_hold_is_exact(excuse, score, style, clashes, note, other)
  }
}

proof fn may_hold_is_exact(
  excuse: ClashExcuse,
  score: Score,
  style: Style,
  clashes: Clashes,
  note: NoteId,
  other: NoteId,
) {
  require excuse.is_for(score, note, other)
  claim excuse.may_hold(clashes, style, id => score.pitch_of(id))
    == is_excused_from(score, style, clashes, note, excuse.strikes.first, other)

  settles_exactly(score, clashes, excuse.shape.resolution, excuse.landing, other.line)
}

proof fn settles_exactly(score: Score, clashes: Clashes, note: NoteId, heard: NoteId?, line: Size) {
  require score.has(note) and line < score.lines.size
  require is_heard(heard, score, line, score.note(note).span.start)
  claim may_settle(clashes, note, heard, id => score.pitch_of(id))
    == starts_settled(score, score.note(note), :line(line, clashes.settled))

  at = score.note(note).span.start
  prove every index, sounding in score.lines[line].notes {
    score.sounds(NoteId { line, index }, at) == (sounding.span.start <= at < sounding.span.end)
      and (heard == NoteId { line, index }) == score.sounds(NoteId { line, index }, at)
  }
}
