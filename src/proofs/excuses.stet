// The proof that an excuse, once every pitch is known, holds just when its note makes a figure.

part of excuses

pub proof fn excuses_are_exact(
  excuses: [Excuse],
  score: Score,
  style: Style,
  clashes: Clashes,
  a: NoteId,
  b: NoteId,
) {
  require score.has(a) and score.has(b) and are_excuses(excuses, score, clashes.figures, a, b)
  claim every excuse in excuses { excuse.is_complete(id => score.pitch_of(id)) }
  claim (any excuse in excuses {
    excuse.may_hold(clashes.settled, clashes.figures, style, id => score.pitch_of(id))
  }) == (is_excused(score, style, clashes, a, b) or is_excused(score, style, clashes, b, a))
}

pub proof fn chart_excuses_are_exact(
  excuses: [Excuse],
  score: Score,
  style: Style,
  figures: [Figure],
  note: NoteId,
  at: Int,
) {
  require score.has(note) and are_chart_excuses(excuses, score, note, at)
  claim every excuse in excuses { excuse.is_complete(id => score.pitch_of(id)) }
  claim (any excuse in excuses {
    excuse.may_hold([], figures, style, id => score.pitch_of(id))
  }) == makes_figure(score, style, [], figures, note, at, :chart)
}

proof fn may_hold_is_exact(
  excuse: Excuse,
  score: Score,
  style: Style,
  settled: [Interval],
  figures: [Figure],
  note: NoteId,
  at: Int,
  ground: Ground,
) {
  about excuse.describes(score, note, at, ground),
    makes_figure(score, style, settled, figures, note, at, ground)

  require score.has(note)
    and has_ground(score, ground)
    and excuse.describes(score, note, at, ground)
    and if excuse.strikes is some(strikes) { score.has(strikes.last) }

  claim excuse.may_hold(settled, figures, style, id => score.pitch_of(id))
    == (makes_figure(score, style, settled, figures, note, at, ground)
      and if excuse.strikes is some(strikes) { has_one_pitch(score, strikes.first, strikes.last) })

  settles_exactly(score, settled, excuse.resolution, excuse.landing, ground)
}

proof fn settles_exactly(
  score: Score,
  settled: [Interval],
  note: NoteId,
  heard: Heard,
  ground: Ground,
) {
  require score.has(note) and has_ground(score, ground)
  require is_heard(heard, score, ground, score.note(note).span.start)
  claim may_settle(settled, note, heard, id => score.pitch_of(id))
    == starts_settled(score, settled, score.note(note), ground)

  at = score.note(note).span.start
  if ground is :line(line) {
    prove every index, sounding in score.lines[line].notes {
      score.sounds(NoteId { line, index }, at) == (sounding.span.start <= at < sounding.span.end)
        and (heard == :note(NoteId { line, index })) == score.sounds(NoteId { line, index }, at)
    }
  }
}
