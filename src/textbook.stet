// A ready-made style, after the rules of species counterpoint.

import ./pitch { Interval, Scale }
import ./rules { Clashes, Figure, Rule, Style }

// Unisons and octaves, thirds, fifths and sixths.
pub const consonances: List<Interval> = [0, 3, 4, 7, 8, 9]

pub const passing_notes: List<Figure> = [
  Figure { entry: :moved(:step_up), exit: :step_up, is_accented: false },
  Figure { entry: :moved(:step_down), exit: :step_down, is_accented: false },
]

pub const neighbor_notes: List<Figure> = [
  Figure { entry: :moved(:step_up), exit: :step_down, is_accented: false },
  Figure { entry: :moved(:step_down), exit: :step_up, is_accented: false },
]

pub const suspensions: List<Figure> = [Figure { entry: :held, exit: :step_down, is_accented: true }]

pub const appoggiaturas: List<Figure> = [
  Figure { entry: :moved(:leap_up), exit: :step_down, is_accented: true },
  Figure { entry: :moved(:leap_down), exit: :step_up, is_accented: true },
]

pub fn textbook_style(take scale: Scale) -> Style {
  Style { rules: interval_rules() + motion_rules() + line_rules(scale) + chord_rules(), scale }
}

// The figures that excuse a clash or a foreign note.
const figures: List<Figure> = passing_notes + neighbor_notes + suspensions

fn interval_rules() -> List<Rule> {
  with_bass = Clashes { settled: consonances, figures }

  // A fourth or a tritone sounds settled when there's a bass under it.
  above_bass = Clashes { settled: consonances + [5, 6], figures }
  [
    Rule.hard("unresolved clash", :between(:with_bass, :clash(with_bass))).where_no_chord(),
    Rule.hard("unresolved clash", :between(:above_bass, :clash(above_bass))).where_no_chord(),
    Rule.hard("crossed voices", :between(:all_pairs, :crossing)),
    Rule.soft("struck clash", 8, :between(:with_bass, :struck([1, 2, 5, 6, 10, 11])))
      .where_no_chord(),
    Rule.soft("struck clash", 8, :between(:above_bass, :struck([1, 2, 10, 11]))).where_no_chord(),
    Rule.soft("unison", 4, :between(:adjacent, :closer_than(1))),
    Rule.soft("wide spacing", 3, :between(:adjacent, :wider_than(16))),
    Rule.soft("bare octave", 3, :between(:all_pairs, :struck([0]))),
    Rule.soft("bare fifth", 1, :between(:outer, :struck([7]))),
    Rule.soft("weak opening", 15, :between(:outer, :opening_outside([0, 7]))).where_no_chord(),
    Rule.soft("weak ending", 30, :between(:outer, :closing_outside([0]))).where_no_chord(),
    Rule.soft("inverted last chord", 30, :between(:with_bass, :closing_outside([0, 3, 4, 7])))
      .where_no_chord(),
  ]
}

fn motion_rules() -> List<Rule> {
  [
    Rule.hard("parallel fifths", :between(:all_pairs, :parallel([7]))),
    Rule.hard("parallel octaves", :between(:all_pairs, :parallel([0]))),
    Rule.hard("direct fifth or octave", :between(:outer, :direct([0, 7]))),
    Rule.soft("similar motion", 1, :between(:outer, :similar_motion)),
  ]
}

fn line_rules(scale: Scale) -> List<Rule> {
  [
    Rule.hard("leap over an octave", :in_line(:move_over(12))),
    Rule.hard("leap of a tritone or seventh", :in_line(:move_by([6, 10, 11]))),
    Rule.soft("out of key", 5, :in_line(:outside(scale))).where_no_chord(),
    Rule.soft("repeated note", 4, :in_line(:move_by([0]))).where_no_chord(),
    Rule.soft("leap", 1, :in_line(:move_over(2))),
    Rule.soft("wide leap", 2, :in_line(:move_over(5))),
    Rule.soft("unrecovered leap", 4, :in_line(:unrecovered_leap(5))),
  ]
}

// Under a chord, these take over from the rules that are limited to where there's none.
fn chord_rules() -> List<Rule> {
  [
    Rule.hard("foreign note", :with_chord(:foreign_note(figures))),
    Rule.hard("unresolved seventh", :with_chord(:unresolved_seventh)),
    Rule.soft("wrong bass", 20, :with_chord(:wrong_bass)),
    Rule.soft("missing third", 10, :with_chord(:missing(:third))),
    Rule.soft("missing root", 6, :with_chord(:missing(:root))),
    Rule.soft("missing seventh", 6, :with_chord(:missing(:seventh))),
    Rule.soft("doubled leading note", 10, :with_chord(:doubled_leading_note)),
  ]
}
