// The proof that an excuse, once every pitch is known, holds just when its note makes a figure.

part of excuses

pub proof fn may_hold_is_exact(
  excuse: Excuse,
  score: Score,
  style: Style,
  clashes: Clashes,
  note: NoteId,
  other: NoteId,
) {
  about excuse.describes(score, note, other), is_excused(score, style, clashes, note, other)

  require score.has(note) and score.has(other) and excuse.describes(score, note, other)

  claim excuse.may_hold(clashes, style, id => score.pitch_of(id))
    == is_excused(score, style, clashes, note, other)

  settles_exactly(score, clashes, excuse.resolution, excuse.landing, other.line)
}

proof fn settles_exactly(score: Score, clashes: Clashes, note: NoteId, heard: NoteId?, line: Size) {
  require score.has(note) and line < score.lines.size
  require is_heard(heard, score, line, score.note(note).span.start)
  claim may_settle(clashes, note, heard, id => score.pitch_of(id))
    == starts_settled(clashes, score.note(note), score.lines[line])

  at = score.note(note).span.start
  prove every index, sounding in score.lines[line].notes {
    score.sounds(NoteId { line, index }, at) == (sounding.span.start <= at < sounding.span.end)
      and (heard == NoteId { line, index }) == score.sounds(NoteId { line, index }, at)
  }
}
