// Terms for the proof that the loops in checks.stet reach each place once.

part of checks

spec fn lists_places_at(times: [Tick], checks: [Check], score: Score, style: Style) -> Bool {
  all_fit(checks, score, style) and every index, rule in style.rules {
    every at: Tick {
      every notes: List<NoteId> {
        tally(checks, index, at, notes) == Int(
          applies(score, rule, at) and is_place(score, rule.forbids, at, notes) and times.has(at)
        )
      }
    }
  }
}

// The checks at one time are listed by their upper line, then by their lower line, and then by
// their rule. A check within one line has that line as both.
spec data Turn { at: Int, upper: Int, lower: Int = 0, rule: Int = 0 }

spec fn Turn.comes_after(self, upper: Int, lower: Int, rule: Int) -> Bool {
  upper < @upper or (upper == @upper and (lower < @lower or (lower == @lower and rule < @rule)))
}

spec fn is_done_before(turn: Turn, checks: [Check], score: Score, style: Style) -> Bool {
  all_fit(checks, score, style) and every index, rule in style.rules {
    every at: Tick {
      every notes: List<NoteId> {
        tally(checks, index, at, notes) == Int(
          is_place(score, rule.forbids, at, notes)
            and rule.forbids is not :with_chord(_)
            and at == turn.at
            and turn.comes_after(notes[0].line, notes[notes.size - 1].line, index)
        )
      }
    }
  }
}

// The line of a chord's note, or past the chord's end, the number of lines.
spec fn line_at(index: Int, chord: [NoteId], score: Score) -> Int {
  chord.get(index)?.line else score.lines.size
}

spec fn start_of(id: NoteId, score: Score) -> Int {
  if score.has(id) { score.note(id).span.start } else { 0 }
}

spec fn Meeting.is_true_of(self, score: Score) -> Bool {
  score.is_in_order()
    and is_pair(score, :all_pairs, @upper, @lower)
    and @at == meeting_time(score, @upper, @lower)
    and @has_top == are_silent(score, 0, @upper.line, @at)
    and @has_bass == are_silent(score, @lower.line + 1, score.lines.size, @at)
    and @is_adjacent == are_silent(score, @upper.line + 1, @lower.line, @at)
}
