// A ready-made style, after the rules of species counterpoint.

import ./pitch { Interval, Scale }
import ./rules { Clashes, Figure, Pairs, Rule, Style }

// Unisons and octaves, thirds, fifths and sixths.
pub const consonances: List<Interval> = [0, 3, 4, 7, 8, 9]

pub const passing_notes: List<Figure> = [
  Figure { entry: :moved(:step_up), exit: :step_up, is_accented: false },
  Figure { entry: :moved(:step_down), exit: :step_down, is_accented: false },
]

pub const neighbor_notes: List<Figure> = [
  Figure { entry: :moved(:step_up), exit: :step_down, is_accented: false },
  Figure { entry: :moved(:step_down), exit: :step_up, is_accented: false },
]

pub const suspensions: List<Figure> = [Figure { entry: :held, exit: :step_down, is_accented: true }]

pub const appoggiaturas: List<Figure> = [
  Figure { entry: :moved(:leap_up), exit: :step_down, is_accented: true },
  Figure { entry: :moved(:leap_down), exit: :step_up, is_accented: true },
]

pub fn textbook_style(take scale: Scale) -> Style {
  Style { rules: interval_rules() + motion_rules() + line_rules(scale) + chord_rules(), scale }
}

// The figures that excuse a clash or a foreign note.
const figures: List<Figure> = passing_notes + neighbor_notes + suspensions

// proved.stet cites the hard rules by these names. Each list below claims the ones that it has, so
// that no proof depends on where a rule stands.

pub fn no_clash_with_bass() -> Rule { clash_rule(:with_bass, consonances) }

// A fourth or a tritone sounds settled when there's a bass under it.
pub fn no_clash_above_bass() -> Rule { clash_rule(:above_bass, consonances + [5, 6]) }

pub fn no_crossing() -> Rule { Rule.hard("crossed voices", :between(:all_pairs, :crossing)) }

pub fn no_parallel_fifths() -> Rule {
  Rule.hard("parallel fifths", :between(:all_pairs, :parallel([7])))
}

pub fn no_parallel_octaves() -> Rule {
  Rule.hard("parallel octaves", :between(:all_pairs, :parallel([0])))
}

pub fn no_direct_perfects() -> Rule {
  Rule.hard("direct fifth or octave", :between(:outer, :direct([0, 7])))
}

pub fn no_huge_leap() -> Rule { Rule.hard("leap over an octave", :in_line(:move_over(12))) }

pub fn no_harsh_leap() -> Rule {
  Rule.hard("leap of a tritone or seventh", :in_line(:move_by([6, 10, 11])))
}

pub fn no_foreign_note() -> Rule {
  Rule.hard("foreign note", :with_chord(:foreign_note(figures)))
}

pub fn no_unresolved_seventh() -> Rule {
  Rule.hard("unresolved seventh", :with_chord(:unresolved_seventh))
}

fn clash_rule(pairs: Pairs, take settled: List<Interval>) -> Rule {
  Rule.hard("unresolved clash", :between(pairs, :clash(Clashes { settled, figures })))
    .where_no_chord()
}

fn interval_rules() -> List<Rule> {
  claim result.has(no_clash_with_bass())
    and result.has(no_clash_above_bass())
    and result.has(no_crossing())

  [
    no_clash_with_bass(),
    no_clash_above_bass(),
    no_crossing(),
    Rule.soft("struck clash", 8, :between(:with_bass, :struck([1, 2, 5, 6, 10, 11])))
      .where_no_chord(),
    Rule.soft("struck clash", 8, :between(:above_bass, :struck([1, 2, 10, 11]))).where_no_chord(),
    Rule.soft("unison", 4, :between(:adjacent, :closer_than(1))),
    Rule.soft("wide spacing", 3, :between(:adjacent, :wider_than(16))),
    Rule.soft("bare octave", 3, :between(:all_pairs, :struck([0]))),
    Rule.soft("bare fifth", 1, :between(:outer, :struck([7]))),
    Rule.soft("weak opening", 15, :between(:outer, :opening_outside([0, 7]))).where_no_chord(),
    Rule.soft("weak ending", 30, :between(:outer, :closing_outside([0]))).where_no_chord(),
    Rule.soft("inverted last chord", 30, :between(:with_bass, :closing_outside([0, 3, 4, 7])))
      .where_no_chord(),
  ]
}

fn motion_rules() -> List<Rule> {
  claim result.has(no_parallel_fifths())
    and result.has(no_parallel_octaves())
    and result.has(no_direct_perfects())

  [
    no_parallel_fifths(),
    no_parallel_octaves(),
    no_direct_perfects(),
    Rule.soft("similar motion", 1, :between(:outer, :similar_motion)),
  ]
}

fn line_rules(scale: Scale) -> List<Rule> {
  claim result.has(no_huge_leap()) and result.has(no_harsh_leap())

  [
    no_huge_leap(),
    no_harsh_leap(),
    Rule.soft("out of key", 5, :in_line(:outside(scale))).where_no_chord(),
    Rule.soft("repeated note", 4, :in_line(:move_by([0]))).where_no_chord(),
    Rule.soft("leap", 1, :in_line(:move_over(2))),
    Rule.soft("wide leap", 2, :in_line(:move_over(5))),
    Rule.soft("unrecovered leap", 4, :in_line(:unrecovered_leap(5))),
  ]
}

// Under a chord, these take over from the rules that are limited to where there's none.
fn chord_rules() -> List<Rule> {
  claim result.has(no_foreign_note()) and result.has(no_unresolved_seventh())

  [
    no_foreign_note(),
    no_unresolved_seventh(),
    Rule.soft("wrong bass", 20, :with_chord(:wrong_bass)),
    Rule.soft("missing third", 10, :with_chord(:missing(:third))),
    Rule.soft("missing root", 6, :with_chord(:missing(:root))),
    Rule.soft("missing seventh", 6, :with_chord(:missing(:seventh))),
    Rule.soft("doubled leading note", 10, :with_chord(:doubled_leading_note)),
  ]
}
