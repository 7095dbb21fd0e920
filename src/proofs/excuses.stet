// The proof that an excuse, once every pitch is known, holds just when its note makes a figure.

part of excuses

pub proof fn may_hold_is_exact(
  excuse: Excuse,
  score: Score,
  style: Style,
  settled: [Interval],
  figures: [Figure],
  note: NoteId,
  at: Int,
  ground: Ground,
) {
  about excuse.describes(score, note, at, ground),
    is_excused(score, style, settled, figures, note, at, ground)

  require score.has(note)
    and has_ground(score, ground)
    and excuse.describes(score, note, at, ground)

  claim excuse.may_hold(settled, figures, style, id => score.pitch_of(id))
    == is_excused(score, style, settled, figures, note, at, ground)

  settles_exactly(score, settled, excuse.resolution, excuse.landing, ground)
}

proof fn settles_exactly(
  score: Score,
  settled: [Interval],
  note: NoteId,
  heard: Heard,
  ground: Ground,
) {
  require score.has(note) and has_ground(score, ground)
  require is_heard(heard, score, ground, score.note(note).span.start)
  claim may_settle(settled, note, heard, id => score.pitch_of(id))
    == starts_settled(score, settled, score.note(note), ground)

  at = score.note(note).span.start
  if ground is :line(line) {
    prove every index, sounding in score.lines[line].notes {
      score.sounds(NoteId { line, index }, at) == (sounding.span.start <= at < sounding.span.end)
        and (heard == :note(NoteId { line, index })) == score.sounds(NoteId { line, index }, at)
    }
  }
}
