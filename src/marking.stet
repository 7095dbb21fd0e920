// Marks the rules that a finished score breaks.

import ./checks { all_checks }
import ./meter { Position, Tick }
import ./rules { Severity, Style }
import ./score { NoteId, OutOfOrder, Score, check_order }

// The name of the hard rule, part of every style, that a note lies in its line's range.
pub const range_rule = "out of range"

// The notes are those that make the fault, and the time is when the last of them starts.
pub data Violation {
  rule: Text,
  severity: Severity,
  at: Tick,
  position: Position,
  notes: List<NoteId>,
}

Violation is Shown {
  fn text(self) -> Text {
    match @severity {
      :hard => "{@position}: {@rule}"
      :soft(penalty) => "{@position}: {@rule} (penalty {penalty})"
    }
  }
}

// A broken hard rule has no penalty, since no price makes it acceptable.
fn Violation.penalty(self) -> u32 {
  match @severity {
    :hard => 0
    :soft(penalty) => penalty
  }
}

// The violations are in order of time.
pub data Marks { violations: List<Violation> }

pub fn Marks.obeys_hard_rules(self) -> Bool {
  @violations.all(violation => violation.severity is not :hard)
}

pub fn Marks.penalty(self) -> Int { @violations.sum(violation => Int(violation.penalty())) }

// Returns the marks that a line has a part in. A fault between two lines is marked in both.
pub fn Marks.of_line(self, line: Size) -> Marks {
  Marks { violations: @violations.filter(violation => violation.notes.any(id => id.line == line)) }
}

pub fn mark(score: Score, style: Style) -> Marks fails OutOfOrder {
  for line in score.lines { check_order(line.name, line.notes.map(note => note.span)) }
  mark_ordered(score, style)
}

// The same, for a score whose notes are known to be in order.
pub fn mark_ordered(score: Score, style: Style) -> Marks {
  var violations = range_violations(score)
  for check in all_checks(score, style) {
    if not check.is_broken(score, style) { continue }
    rule = style.rules[check.rule]
    violations.push(Violation {
      rule: rule.name,
      severity: rule.severity,
      at: check.at,
      position: score.meter.position(check.at),
      notes: check.notes,
    })
  }

  violations.sort_by(violation => violation.at)
  Marks { violations }
}

fn range_violations(score: Score) -> List<Violation> {
  var violations = List<Violation>()
  for line_index, line in score.lines {
    for index, note in line.notes {
      if line.range.has(note.pitch) { continue }
      violations.push(Violation {
        rule: range_rule,
        severity: :hard,
        at: note.span.start,
        position: score.meter.position(note.span.start),
        notes: [NoteId { line: line_index, index }],
      })
    }
  }

  violations
}
