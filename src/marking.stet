// Marks the rules that a finished score breaks.

part proofs/marking

import ./checks { Check, all_checks, lists_every_place, tally }
import ./meaning { applies, breaks, chord_over, is_in_range, is_out_of_range, judged_notes, obeys }
import ./meter { Position, Tick }
import ./rules { Rule, Severity, Style }
import ./score { NoteId, OutOfOrder, Score, check_order }

// The name of the hard rule, part of every style, that a note lies in its line's range.
pub const range_rule = "out of range"

// The notes are those that make the fault, and the time is when the last of them starts, or
// when their chord begins if that is later.
pub data Violation {
  rule: Text,
  severity: Severity,
  at: Tick,
  position: Position,
  notes: List<NoteId>,
}

Violation is Shown {
  fn text(self) -> Text {
    match @severity {
      :hard => "{@position}: {@rule}"
      :soft(penalty) => "{@position}: {@rule} (penalty {penalty})"
    }
  }
}

// A broken hard rule has no penalty, since no price makes it acceptable.
fn Violation.penalty(self) -> u32 {
  match @severity {
    :hard => 0
    :soft(penalty) => penalty
  }
}

// The violations are in order of time.
pub data Marks { violations: List<Violation> }

pub fn Marks.obeys_hard_rules(self) -> Bool {
  @violations.all(violation => violation.severity is not :hard)
}

pub fn Marks.penalty(self) -> Int {
  claim result
    == @violations.sum(mark => if mark.severity is :soft(price) { Int(price) } else { 0 })

  @violations.sum(violation => Int(violation.penalty()))
}

// Returns the marks that a line has a part in. A fault between two lines is marked in both.
pub fn Marks.of_line(self, line: Size) -> Marks {
  Marks { violations: @violations.filter(violation => violation.notes.any(id => id.line == line)) }
}

// Each breach is marked once, with its rule's name and severity, and nothing else is marked. The
// marks are in order of time, and each has the time and the beat of its last note or its chord.
pub spec fn Marks.are_exact(self, score: Score, style: Style) -> Bool {
  (every name: Text {
    every severity: Severity {
      every at: Tick {
        every notes: List<NoteId> {
          count_marks(@violations, name, severity, at, notes)
            == count_breaches(score, style, name, severity, at, notes)
        }
      }
    }
  })
    and (every violation in @violations { violation.is_on_time(score) })
    and every i in 1..@violations.size { @violations[i - 1].at <= @violations[i].at }
}

pub spec fn count_marks(
  violations: [Violation],
  name: Text,
  severity: Severity,
  at: Int,
  notes: [NoteId],
) -> Int {
  violations.count(
    mark => mark.rule == name
      and mark.severity == severity
      and mark.at == at
      and mark.notes == notes
  )
}

// Several rules may have the same name and severity, so the same notes may break more than one.
pub spec fn count_breaches(
  score: Score,
  style: Style,
  name: Text,
  severity: Severity,
  at: Int,
  notes: [NoteId],
) -> Int {
  Int(name == range_rule and severity == :hard and is_out_of_range(score, at, notes))
    + style.rules.count(
      rule => rule.name == name
        and rule.severity == severity
        and applies(score, rule, at)
        and breaks(score, style, rule.forbids, at, notes)
    )
}

pub spec fn Violation.is_on_time(self, score: Score) -> Bool {
  score.meter.names(@at, @position)
    and (every id in @notes { score.has(id) and score.note(id).span.start <= @at })
    and ((any id in @notes { score.has(id) and score.note(id).span.start == @at })
      or (chord_over(score.chart, @at) is some(chord) and chord.span.start == @at))
}

pub fn mark(score: Score, style: Style) -> Marks fails OutOfOrder {
  claim succeeds == score.is_in_order()
  claim if succeeds {
    result.are_exact(score, style) and result == mark_ordered(score, style)
  }

  for line in score.lines { check_order(line.name, line.notes.map(note => note.span)) }
  mark_ordered(score, style)
}

// The same, for a score whose notes are known to be in order.
pub fn mark_ordered(score: Score, style: Style) -> Marks {
  proved require score.is_in_order()
  claim result.are_exact(score, style)
  claim result.obeys_hard_rules() == (obeys(score, style) and is_in_range(score)) by {
    hard_marks_are_hard_breaches(result, score, style)
  }

  var violations = range_violations(score)
  checks = all_checks(score, style)
  for done, check in checks {
    invariant every violation in violations { violation.is_on_time(score) }
    invariant are_marks_of(checks[..done], violations, score, style)

    if not check.is_broken(score, style) { continue }
    rule = style.rules[check.rule]
    violations.push(Violation {
      rule: rule.name,
      severity: rule.severity,
      at: check.at,
      position: score.meter.position(check.at),
      notes: check.blamed(score, style),
    })
  }

  proof every_breach_is_counted(checks, score, style)

  violations.sort_by(violation => violation.at)
  Marks { violations }
}

fn range_violations(score: Score) -> List<Violation> {
  claim every violation in result { violation.is_on_time(score) }
  claim are_range_marks_before(score.lines.size, 0, result, score)

  var violations = List<Violation>()
  for line_index, line in score.lines {
    for index, note in line.notes {
      invariant are_range_marks_before(line_index, index, violations, score)

      if line.range.has(note.pitch) { continue }
      violations.push(Violation {
        rule: range_rule,
        severity: :hard,
        at: note.span.start,
        position: score.meter.position(note.span.start),
        notes: [NoteId { line: line_index, index }],
      })
    }
  }

  violations
}
