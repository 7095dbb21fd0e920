// Terms for the proof that the loops in checks.stet reach each place once.

part of checks

spec fn lists_places_at(times: [Tick], checks: [Check], score: Score, style: Style) -> Bool {
  all_fit(checks, score, style) and every index, rule in style.rules {
    every at: Tick {
      every notes: List<NoteId> {
        tally(checks, index, at, notes) == Int(
          applies(score, rule, at) and is_place(score, rule.forbids, at, notes) and times.has(at)
        )
      }
    }
  }
}

// The checks at one time are listed by their upper line, then by their lower line, and then by
// their rule. A check within one line has that line as both.
spec data Turn { at: Int, upper: Int, lower: Int = 0, rule: Int = 0 }

spec fn Turn.comes_after(self, upper: Int, lower: Int, rule: Int) -> Bool {
  upper < @upper or (upper == @upper and (lower < @lower or (lower == @lower and rule < @rule)))
}

spec fn is_done_before(turn: Turn, checks: [Check], score: Score, style: Style) -> Bool {
  all_fit(checks, score, style) and every index, rule in style.rules {
    every at: Tick {
      every notes: List<NoteId> {
        tally(checks, index, at, notes) == Int(
          rule.forbids is not :with_chord(_)
            and is_place(score, rule.forbids, at, notes)
            and at == turn.at
            and turn.comes_after(notes[0].line, notes[notes.size - 1].line, index)
        )
      }
    }
  }
}

// The line of one of the notes that are heard, or past the last of them, the number of lines.
spec fn line_at(index: Int, heard: [NoteId], score: Score) -> Int {
  heard.get(index)?.line else score.lines.size
}

spec fn start_of(id: NoteId, score: Score) -> Int {
  if score.has(id) { score.note(id).span.start } else { 0 }
}

spec fn Meeting.is_true_of(self, score: Score) -> Bool {
  score.is_in_order()
    and is_pair(score, :all_pairs, @upper, @lower, false)
    and @at == meeting_time(score, @upper, @lower)
    and @has_top == are_silent(score, 0, @upper.line, @at, @at + 1)
    and @has_bass == are_silent(score, @lower.line + 1, score.lines.size, @at, @at + 1)
    and @is_adjacent == are_silent(score, @upper.line + 1, @lower.line, @at, @at + 1)
}

// The checks against a chord at one time are listed by their rule, and then by the line of their
// last note. These are the ones before that of a rule and a line.
spec fn lists_chord_places(
  time: Int,
  next_rule: Int,
  next_line: Int,
  checks: [Check],
  score: Score,
  style: Style,
) -> Bool {
  all_fit(checks, score, style) and every index, rule in style.rules {
    every at: Tick {
      every notes: List<NoteId> {
        tally(checks, index, at, notes) == Int(
          rule.forbids is :with_chord(_)
            and at == time
            and is_place(score, rule.forbids, at, notes)
            and (index < next_rule
              or (index == next_rule and notes[notes.size - 1].line < next_line))
        )
      }
    }
  }
}

// The checks are those of one time, as if no rule were limited to where there's no chord.
spec fn lists_unscoped_places(time: Int, checks: [Check], score: Score, style: Style) -> Bool {
  all_fit(checks, score, style) and every index, rule in style.rules {
    every at: Tick {
      every notes: List<NoteId> {
        tally(checks, index, at, notes)
          == Int(at == time and is_place(score, rule.forbids, at, notes))
      }
    }
  }
}

proof fn scoping_keeps_the_rest(time: Tick, checks: [Check], score: Score, style: Style) {
  claim if lists_unscoped_places(time, checks, score, style)
      and chord_over(score.chart, time) is not none {
    kept = checks.filter(check => style.rules[check.rule].scope == :everywhere)
    lists_places_at([time], kept, score, style)
  }
}
