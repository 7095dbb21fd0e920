// Finds each place where a rule applies. That depends on the rhythms and the chart alone, so the
// search lists the checks once, and tries them on the pitches of every version.

part chord_checks, proofs/checks

import ./chart { Chord }
import ./excuses {
  ClashExcuse, Excuses, are_excuses, clash_excuses, excuses_are_exact, foreign_excuse,
  foreign_excuse_is_exact, is_foreign_excuse,
}
import ./meaning {
  applies, are_silent, blamed_notes, chord_for, chord_over, is_pair, is_place, is_timed_for,
  is_wrong, heard_at, meets_chord, meeting_time,
}
import ./meter { Span, Tick }
import ./pitch { Pitch }
import ./rules { ChordFault, Clashes, Fault, PairFault, Pairs, Style }
import ./score { NoteId, Score }

// One rule, by its index in the style, and the notes that might break it at one time. Only a clash
// or a foreign note has excuses, and only a fault against a chord has a chord.
pub data Check {
  rule: Size,
  at: Tick,
  notes: List<NoteId>,
  excuses: Excuses = :nothing,
  chord: Chord? = none,
}

// The most that a fault within a line or between two has.
const max_notes = 4

// A check is pending while it depends on a note that hasn't been chosen.
pub type Verdict = kept | pending | broken

// pitch_of returns none for a note that hasn't been chosen yet.
pub fn Check.verdict(self, style: Style, pitch_of: fn(NoteId) -> Pitch?) -> Verdict {
  fault = style.rules[@rule].forbids
  if fault is :with_chord(_) { return @chord_verdict(fault, style, pitch_of) }

  var pitches: [Pitch; max_notes] = [0; max_notes]
  for i, id in @notes { pitches[i] = pitch_of(id) else return :pending }
  if not fault.is_made_by(pitches[..@notes.size], style) { return :kept }
  :between(_, :clash(clashes)) = fault else return :broken
  :clash(excuses) = @excuses else return :broken
  clash_verdict(excuses, clashes, style, pitch_of)
}

// The verdict on two notes that aren't settled.
fn clash_verdict(
  excuses: [ClashExcuse],
  clashes: Clashes,
  style: Style,
  pitch_of: fn(NoteId) -> Pitch?,
) -> Verdict {
  var verdict = Verdict.broken
  for done, excuse in excuses {
    invariant verdict != :kept
    invariant (verdict == :pending)
      == any earlier in excuses[..done] { earlier.may_hold(clashes, style, pitch_of) }

    if not excuse.may_hold(clashes, style, pitch_of) { continue }
    if excuse.is_complete(pitch_of) { return :kept }
    verdict = :pending
  }

  verdict
}

// The check is at a place where its rule applies, and has that place's chord and excuses.
pub spec fn Check.fits(self, score: Score, style: Style) -> Bool {
  rule = style.rules.get(@rule) else return false
  is_place(score, rule.forbids, @at, @notes)
    and @chord == chord_for(score, rule.forbids, @at)
    and match rule.forbids {
      :between(_, :clash(clashes)) => {
        @excuses is :clash(excuses)
          and are_excuses(excuses, score, clashes.figures, @notes[0], @notes[1])
      }
      :with_chord(:foreign_note(_)) => is_foreign_excuse(@excuses, score, @notes[0], @at)
      else => true
    }
}

pub fn Check.is_broken(self, score: Score, style: Style) -> Bool {
  claim if @fits(score, style) {
    result == is_wrong(score, style, style.rules[@rule].forbids, @at, @notes)
  }

  proof if @fits(score, style)
      and style.rules[@rule].forbids is :between(_, :clash(clashes))
      and @excuses is :clash(excuses) {
    excuses_are_exact(excuses, score, style, clashes, @notes[0], @notes[1])
  }

  proof if @fits(score, style)
      and style.rules[@rule].forbids is :with_chord(:foreign_note(figures)) {
    foreign_excuse_is_exact(@excuses, score, style, figures, @notes[0], @at)
  }

  verdict = @verdict(style, id => score.pitch_of(id))
  if verdict == :pending { panic("a check names a note that isn't in the score") }

  spec fault = style.rules[@rule].forbids

  // Taking the kinds of fault one at a time keeps the proof short. A clash comes first.
  prove if @fits(score, style) and fault is :between(_, :clash(_)) {
    (verdict == :broken) == is_wrong(score, style, fault, @at, @notes)
  }

  // Then come the faults against a chord, and the rest need no step.
  prove if @fits(score, style) and fault is :with_chord(_) {
    (verdict == :broken) == is_wrong(score, style, fault, @at, @notes)
  }

  verdict == :broken
}

// Each rule is checked just once at each place where it applies, and nowhere else.
pub spec fn lists_every_place(checks: [Check], score: Score, style: Style) -> Bool {
  all_fit(checks, score, style) and every index, rule in style.rules {
    every at: Tick {
      every notes: List<NoteId> {
        tally(checks, index, at, notes)
          == Int(applies(score, rule, at) and is_place(score, rule.forbids, at, notes))
      }
    }
  }
}

pub spec fn all_fit(checks: [Check], score: Score, style: Style) -> Bool {
  every check in checks { check.fits(score, style) }
}

// How many of the checks are of the rule at this index, on these notes at this time.
pub spec fn tally(checks: [Check], rule: Int, at: Int, notes: [NoteId]) -> Int {
  checks.count(check => check.rule == rule and check.at == at and check.notes == notes)
}

pub fn all_checks(score: Score, style: Style) -> List<Check> {
  claim if score.is_in_order() { lists_every_place(result, score, style) }

  var checks = List<Check>()
  times = score.onsets(0, score.end())
  for done, at in times {
    invariant if score.is_in_order() { lists_places_at(times[..done], checks, score, style) }

    checks.append(checks_at(score, style, at))
  }

  checks
}

// Returns the checks whose marks would have this time.
pub fn checks_at(score: Score, style: Style, at: Tick) -> List<Check> {
  claim if score.is_in_order() { lists_places_at([at], result, score, style) }

  var checks = chord_checks_at(score, style, at) + note_checks_at(score, style, at)
  prove if score.is_in_order() { lists_unscoped_places(at, checks, score, style) }
  if score.chart.sounding(at) is not none {
    proof scoping_keeps_the_rest(at, checks, score, style)
    checks.retain(check => style.rules[check.rule].scope == :everywhere)
  }

  checks
}

// Returns the checks within a line and between two, whatever the scope of their rules.
fn note_checks_at(score: Score, style: Style, at: Tick) -> List<Check> {
  claim if score.is_in_order() {
    is_done_before(Turn { at, upper: score.lines.size }, result, score, style)
  }

  var checks = List<Check>()
  heard = score.notes_at(at)
  for high, upper in heard {
    invariant if score.is_in_order() {
      is_done_before(Turn { at, upper: line_at(high, heard, score) }, checks, score, style)
    }

    upper_starts = score.note(upper).span.start == at
    if upper_starts { add_line_checks(edit checks, score, style, upper) }
    for low in high + 1..heard.size {
      invariant if score.is_in_order() {
        is_done_before(
          Turn { at, upper: upper.line, lower: line_at(low, heard, score) },
          checks,
          score,
          style,
        )
      }

      lower = heard[low]
      if not upper_starts and score.note(lower).span.start != at { continue }
      meeting = Meeting {
        at,
        upper,
        lower,
        has_top: high == 0,
        has_bass: low == heard.size - 1,
        is_adjacent: low == high + 1,
      }

      add_pair_checks(edit checks, score, style, meeting)
    }
  }

  checks
}

// Adds a check for each run of notes that ends with this one.
fn add_line_checks(edit checks: List<Check>, score: Score, style: Style, last: NoteId) {
  spec turn = Turn { at: start_of(last, score), upper: last.line, lower: last.line }
  spec is_due =
    score.has(last) and score.is_in_order() and is_done_before(turn, old checks, score, style)
  claim if is_due {
    is_done_before(Turn { ..turn, lower: last.line + 1 }, checks, score, style)
  }

  if score.lines[last.line].is_melody { return }
  for index, rule in style.rules {
    invariant if is_due {
      is_done_before(Turn { ..turn, rule: index }, checks, score, style)
    }

    if rule.forbids is :in_line(fault) and score.run_to(last, fault.note_count()) is some(notes) {
      checks.push(Check { rule: index, at: score.note(last).span.start, notes })
    }
  }
}

// Two notes at the time when they begin to sound together, and their place among the lines that are
// sounding then.
data Meeting {
  at: Tick,
  upper: NoteId,
  lower: NoteId,
  has_top: Bool,
  has_bass: Bool,
  is_adjacent: Bool,
}

fn add_pair_checks(edit checks: List<Check>, score: Score, style: Style, meeting: Meeting) {
  spec turn = Turn { at: meeting.at, upper: meeting.upper.line, lower: meeting.lower.line }
  spec is_due = meeting.is_true_of(score) and is_done_before(turn, old checks, score, style)
  claim if is_due {
    is_done_before(Turn { ..turn, lower: turn.lower + 1 }, checks, score, style)
  }

  for index, rule in style.rules {
    invariant if is_due {
      is_done_before(Turn { ..turn, rule: index }, checks, score, style)
    }

    :between(pairs, fault) = rule.forbids else continue
    placed = if fault is :closing_outside(_) { meeting.as_close(score) } else { meeting }
    if placed.is_among(pairs) and meeting.notes_for(fault, score) is some(notes) {
      var check = Check { rule: index, at: meeting.at, notes }
      if fault is :clash(clashes) {
        check.excuses = :clash(clash_excuses(score, clashes.figures, meeting.upper, meeting.lower))
      }

      checks.push(check)
    }
  }
}

// Returns the notes' place among all the lines that sound before they part, as a close counts it.
fn Meeting.as_close(self, score: Score) -> Meeting {
  span = Span { start: @at, end: min(score.note(@upper).span.end, score.note(@lower).span.end) }
  Meeting {
    ..self,
    has_top: score.is_silent(0, @upper.line, span),
    has_bass: score.is_silent(@lower.line + 1, score.lines.size, span),
    is_adjacent: score.is_silent(@upper.line + 1, @lower.line, span),
  }
}

fn Meeting.is_among(self, pairs: Pairs) -> Bool {
  match pairs {
    :all_pairs => true
    :outer => @has_top and @has_bass
    :adjacent => @is_adjacent
    :with_bass => @has_bass
    :above_bass => not @has_bass
  }
}

// Returns the notes that could make a fault here, or none if the rhythm rules it out.
fn Meeting.notes_for(self, fault: PairFault, score: Score) -> List<NoteId>? {
  claim if score.is_in_order() and score.overlap(@upper, @lower) {
    every notes: List<NoteId> {
      (result == notes)
        == (notes.size >= 2
          and notes[0] == @upper
          and notes[1] == @lower
          and is_timed_for(score, fault, notes))
    }
  }

  pair: List<NoteId> = [@upper, @lower]
  both_start = score.note(@upper).span.start == score.note(@lower).span.start
  match fault {
    :clash(_) | :crossing | :closer_than(_) | :wider_than(_) => pair
    :struck(_) => if both_start { pair } else { none }
    :opening_outside(_) => if score.is_first_meeting(@upper, @lower) { pair } else { none }
    :closing_outside(_) => if score.is_last_meeting(@upper, @lower) { pair } else { none }
    :similar_motion | :parallel(_) | :direct(_) => {
      if both_start { pair + [try score.before(@upper), try score.before(@lower)] } else { none }
    }
  }
}
