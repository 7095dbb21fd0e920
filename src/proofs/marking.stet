// The proof that one mark for each broken check makes one for each breach.

part of marking

// The violations are those of the notes before one note that are out of range.
spec fn are_range_marks_before(
  line: Int,
  index: Int,
  violations: [Violation],
  score: Score,
) -> Bool {
  every name: Text {
    every severity: Severity {
      every at: Tick {
        every notes: List<NoteId> {
          count_marks(violations, name, severity, at, notes) == Int(
            name == range_rule
              and severity == :hard
              and is_out_of_range(score, at, notes)
              and (notes[0].line < line or (notes[0].line == line and notes[0].index < index))
          )
        }
      }
    }
  }
}

// The violations are those of range, and one for each of these checks that is broken.
spec fn are_marks_of(checks: [Check], violations: [Violation], score: Score, style: Style) -> Bool {
  every name: Text {
    every severity: Severity {
      every at: Tick {
        every notes: List<NoteId> {
          count_marks(violations, name, severity, at, notes)
            == Int(name == range_rule and severity == :hard and is_out_of_range(score, at, notes))
              + count_broken(checks, style.rules.size, score, style, name, severity, at, notes)
        }
      }
    }
  }
}

spec fn is_breach(
  rule: Rule,
  score: Score,
  style: Style,
  name: Text,
  severity: Severity,
  at: Int,
  notes: [NoteId],
) -> Bool {
  rule.name == name
    and rule.severity == severity
    and applies(score, rule, at)
    and breaks(score, style, rule.forbids, at, notes)
}

// Counts the checks that find such a breach of one of the first few rules.
spec fn count_broken(
  checks: [Check],
  rules: Int,
  score: Score,
  style: Style,
  name: Text,
  severity: Severity,
  at: Int,
  notes: [NoteId],
) -> Int {
  checks.count(
    check => check.rule < rules
      and check.at == at
      and style.rules.get(check.rule) is some(rule)
      and check.notes == judged_notes(score, rule.forbids, at, notes)
      and is_breach(rule, score, style, name, severity, at, notes)
  )
}

proof fn every_breach_is_counted(checks: [Check], score: Score, style: Style) {
  require lists_every_place(checks, score, style)
  claim every name: Text {
    every severity: Severity {
      every at: Tick {
        every notes: List<NoteId> {
          count_broken(checks, style.rules.size, score, style, name, severity, at, notes)
            == style.rules.count(rule => is_breach(rule, score, style, name, severity, at, notes))
        }
      }
    }
  } by {
    counts_agree(checks, style.rules.size, score, style, name, severity, at, notes)
  }
}

proof fn counts_agree(
  checks: [Check],
  rules: Int,
  score: Score,
  style: Style,
  name: Text,
  severity: Severity,
  at: Tick,
  notes: List<NoteId>,
) {
  require lists_every_place(checks, score, style) and 0 <= rules <= style.rules.size
  claim count_broken(checks, rules, score, style, name, severity, at, notes)
    == style.rules[..rules].count(rule => is_breach(rule, score, style, name, severity, at, notes))
  decreases rules

  if rules > 0 {
    counts_agree(checks, rules - 1, score, style, name, severity, at, notes)
    one_more_rule(checks, rules - 1, score, style, name, severity, at, notes)
  }
}

proof fn one_more_rule(
  checks: [Check],
  rule: Int,
  score: Score,
  style: Style,
  name: Text,
  severity: Severity,
  at: Int,
  notes: [NoteId],
) {
  require 0 <= rule < style.rules.size
  claim count_broken(checks, rule + 1, score, style, name, severity, at, notes)
    == count_broken(checks, rule, score, style, name, severity, at, notes)
      + if is_breach(style.rules[rule], score, style, name, severity, at, notes) {
        tally(checks, rule, at, judged_notes(score, style.rules[rule].forbids, at, notes))
      } else {
        0
      }
}

proof fn hard_marks_are_hard_breaches(marks: Marks, score: Score, style: Style) {
  require marks.are_exact(score, style)
  claim marks.obeys_hard_rules() == (obeys(score, style) and is_in_range(score))

  prove every mark in marks.violations {
    count_marks(marks.violations, mark.rule, mark.severity, mark.at, mark.notes) > 0
  }

  prove every rule in style.rules {
    every at: Tick {
      every notes: List<NoteId> {
        if applies(score, rule, at) and breaks(score, style, rule.forbids, at, notes) {
          count_breaches(score, style, rule.name, rule.severity, at, notes) > 0
            and count_marks(marks.violations, rule.name, rule.severity, at, notes) > 0
        }
      }
    }
  }

  prove every at: Tick {
    every notes: List<NoteId> {
      if is_out_of_range(score, at, notes) {
        count_marks(marks.violations, range_rule, :hard, at, notes) > 0
      }
    }
  }
}
