// Finds each place where a rule applies. That depends on the rhythms alone, so the search lists the
// checks once, and tries them on the pitches of every version.

import ./meter { Tick }
import ./pitch { Pitch }
import ./rules { Style }
import ./score { NoteId, Score }

// One rule, by its index in the style, and the notes that might break it at one time.
pub data Check { rule: Size, at: Tick, notes: List<NoteId> }

const max_notes = 4

// Says whether the rule is broken. pitch_of returns none for a note that hasn't been chosen yet,
// and such a note gets the benefit of the doubt.
pub fn Check.is_broken(self, style: Style, pitch_of: fn(NoteId) -> Pitch?) -> Bool {
  var pitches: [Pitch; max_notes] = [0; max_notes]
  for i, id in @notes { pitches[i] = pitch_of(id) else return false }
  style.rules[@rule].forbids.is_made_by(pitches[..@notes.size], style)
}

pub fn all_checks(score: Score, style: Style) -> List<Check> {
  var checks = List<Check>()
  for line in 0..score.lines.size {
    for index in 0..score.lines[line].notes.size {
      add_line_checks(edit checks, score, style, NoteId { line, index })
    }
  }

  checks
}

// Adds a check for each run of notes that ends with this one.
fn add_line_checks(edit checks: List<Check>, score: Score, style: Style, last: NoteId) {
  if score.lines[last.line].is_melody { return }
  for index, rule in style.rules {
    if rule.forbids is :in_line(fault) and score.run_to(last, fault.note_count()) is some(notes) {
      checks.push(Check { rule: index, at: score.note(last).span.start, notes })
    }
  }
}
