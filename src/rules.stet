// Rules as data, and what each one says of a few pitches. Which notes a rule is applied to is
// decided in checks.stet.

import ./chart { Chord, Tone }
import ./meaning { are_faulty, is_among, takes }
import ./pitch { Interval, Pitch, Scale, Semitones, distance, interval }

// New notes are drawn from the scale. A move of up to largest_step is a step, and a wider one is a
// leap, so a pentatonic scale needs 3.
pub data Style { scale: Scale, rules: List<Rule>, largest_step: Semitones = 2 }

// The name is what a violation or a dead end calls the rule.
pub data Rule { name: Text, forbids: Fault, severity: Severity, scope: Scope = :everywhere }

// A hard rule is never broken, and a soft one costs its penalty each time that it is.
pub type Severity = hard | soft(u32)

// Where a rule applies, going by the time that its mark would have.
pub type Scope = everywhere | where_no_chord

pub fn Rule.hard(name: Str, take forbids: Fault) -> Rule { Rule { name, forbids, severity: :hard } }

pub fn Rule.soft(name: Str, penalty: u32, take forbids: Fault) -> Rule {
  Rule { name, forbids, severity: :soft(penalty) }
}

// Returns the same rule, limited to where there's no chord.
pub fn Rule.where_no_chord(take self) -> Rule { Rule { ..self, scope: :where_no_chord } }

pub type Fault = in_line(LineFault) | between(Pairs, PairFault) | with_chord(ChordFault)

// A fault in notes that follow one another with no rest between them.
pub type LineFault =
  | outside(Scale)               // A note that isn't in this scale.
  | move_over(Semitones)         // A move that is wider than this.
  | move_by(List<Semitones>)     // A move by one of these distances. A repeated note moves by 0.
  | unrecovered_leap(Semitones)  // A move wider than this, and then anything but a step back.

// How many notes it takes to make the fault.
pub fn LineFault.note_count(self) -> Size {
  match self {
    :outside(_) => 1
    :move_over(_) | :move_by(_) => 2
    :unrecovered_leap(_) => 3
  }
}

// The pitches are in order of time.
fn LineFault.is_made_by(self, pitches: [Pitch], style: Style) -> Bool {
  match self {
    :outside(scale) => not scale.has(pitches[0])
    :move_over(limit) => distance(pitches[0], pitches[1]) > limit
    :move_by(distances) => distances.has(distance(pitches[0], pitches[1]))
    :unrecovered_leap(limit) => {
      back: Move = if pitches[1] > pitches[0] { :step_down } else { :step_up }
      distance(pitches[0], pitches[1]) > limit and style.move(pitches[1], pitches[2]) != back
    }
  }
}

// Which pairs of lines a rule is about. Only the lines that are sounding count, so while the lowest
// one rests, the one above it is the bass. A rule on closing counts every line that sounds at any
// time while the two lines' last notes sound together.
pub type Pairs = all_pairs | outer | adjacent | with_bass | above_bass

// A fault between two lines. It's looked for whenever one starts a note while the other sounds.
pub type PairFault =
  | clash(Clashes)  // An interval that isn't settled, and that no figure excuses.
  | crossing        // The upper line is below the lower one.
  | closer_than(Semitones)
  | wider_than(Semitones)
  | struck(List<Interval>)  // Both start a note, at one of these intervals.
  | opening_outside(List<Interval>)  // The first interval that they make is none of these.
  | closing_outside(List<Interval>)  // The last interval that they make is none of these.
  | similar_motion  // Both move at once, in the same direction.
  | parallel(List<Interval>)  // Similar motion from one of these intervals to the same one.
  | direct(List<Interval>)  // Similar motion into one of these from another, with a leap on top.

// The pitches are the upper line's and the lower line's. For a fault of motion, they are followed
// by the two that the lines came from, in the same order.
fn PairFault.is_made_by(self, pitches: [Pitch], style: Style) -> Bool {
  (upper, lower) = (pitches[0], pitches[1])
  reached = interval(upper, lower)
  match self {
    :clash(clashes) => not clashes.is_settled(upper, lower)
    :crossing => upper < lower
    :closer_than(limit) => distance(upper, lower) < limit
    :wider_than(limit) => distance(upper, lower) > limit
    :struck(intervals) => intervals.has(reached)
    :opening_outside(intervals) | :closing_outside(intervals) => not intervals.has(reached)
    :similar_motion => is_similar_motion(pitches)
    :parallel(intervals) => {
      is_similar_motion(pitches)
        and intervals.has(reached)
        and interval(pitches[2], pitches[3]) == reached
    }
    :direct(intervals) => {
      is_similar_motion(pitches)
        and intervals.has(reached)
        and interval(pitches[2], pitches[3]) != reached
        and distance(pitches[2], upper) > style.largest_step
    }
  }
}

fn is_similar_motion(pitches: [Pitch]) -> Bool {
  (pitches[0] - pitches[2]) * (pitches[1] - pitches[3]) > 0
}

// A fault against a chord of the chart.
pub type ChordFault =
  // A note that isn't a tone of a chord that it sounds under, and makes none of these figures. It's
  // judged once for each chord, at the later of their starts. The melody is skipped.
  | foreign_note(List<Figure>)

  // A chord's seventh that ends when the chord does, and goes straight on by anything but a repeat
  // or a step down. The melody is skipped.
  | unresolved_seventh

  // The rest are judged just where a chord begins, if two or more lines are sounding. Held notes
  // and the melody count.
  | wrong_bass            // The last line that's sounding isn't on the chord's bass.
  | missing(Tone)         // The chord has this tone, and no line sounds it.
  | doubled_leading_note  // Two or more lines are on the leading note.

fn ChordFault.is_made_by(self, pitches: [Pitch], chord: Chord, style: Style) -> Bool {
  match self {
    :foreign_note(_) => not chord.has(pitches[0])
    :unresolved_seventh => {
      chord.tone(:seventh) == pitches[0] % 12
        and style.move(pitches[0], pitches[1]) is not :repeat | :step_down
    }
    :wrong_bass => pitches[0] % 12 != chord.bass
    :missing(tone) =>
      chord.tone(tone) is some(wanted) and pitches.all(pitch => pitch % 12 != wanted)
    :doubled_leading_note => pitches.count(pitch => style.scale.is_leading_note(pitch)) >= 2
  }
}

// The chord is the one that a fault against a chord is judged by.
pub fn Fault.is_made_by(self, pitches: [Pitch], style: Style, chord: Chord? = none) -> Bool {
  claim if takes(self, pitches.size) { result == are_faulty(style, self, chord, pitches) }

  match self {
    :in_line(fault) => fault.is_made_by(pitches, style)
    :between(_, fault) => fault.is_made_by(pitches, style)
    :with_chord(fault) => chord is some(judged) and fault.is_made_by(pitches, judged, style)
  }
}

// Which intervals sound settled, and how the others have to be handled. A clash is excused if
// either of its notes makes one of the figures, and then lands on a note that is settled against
// the other line. The figure goes on excusing it while that note lasts and the other line strikes
// the same pitch again, with no rest between.
pub data Clashes { settled: List<Interval>, figures: List<Figure> }

pub fn Clashes.is_settled(self, a: Pitch, b: Pitch) -> Bool {
  claim result == is_among(@settled, a - b)

  @settled.has(interval(a, b))
}

// One way into a clash and out of it. A clash is accented if it falls on a bar line, or at a
// stronger point of the bar than its resolution. For a note that moves into the clash, it's also
// accented if that note is syncopated, by lasting through a stronger beat. A foreign note is judged
// in the same way, and is also accented wherever its chord begins.
pub data Figure { entry: Entry, exit: Move, is_accented: Bool }

// A held note started before the clash did, was settled against the other line then, and ends no
// later than the first bar line after the clash. Against the chart, a note is settled if it starts
// under no chord, or is a tone of the one it starts under.
pub type Entry = held | moved(Move)

// How a line gets from one note to the next.
pub type Move = repeat | step_up | step_down | leap_up | leap_down

pub fn Style.move(self, before: Pitch, after: Pitch) -> Move {
  if after == before { return :repeat }
  if distance(before, after) <= @largest_step {
    if after > before { :step_up } else { :step_down }
  } else {
    if after > before { :leap_up } else { :leap_down }
  }
}
