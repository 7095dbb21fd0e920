// Pitches, the distances between them, and the ranges and scales that they are drawn from.

// A MIDI note number. Middle C, or C4, is 60.
pub type Pitch = Int where 0 <= it <= 127

// A pitch in no particular octave. C is 0, and B is 11.
pub type PitchClass = Int where 0 <= it <= 11

// The distance between two pitches.
pub type Semitones = Int where 0 <= it <= 127

// A distance with its whole octaves taken out, so 7 is a fifth or a twelfth, and 0 is a unison or
// an octave.
pub type Interval = Int where 0 <= it <= 11

pub fn distance(a: Pitch, b: Pitch) -> Semitones { (a - b).abs() }

pub fn interval(a: Pitch, b: Pitch) -> Interval { distance(a, b) % 12 }

// The pitches that a voice can reach, including both ends.
pub data Range { low: Pitch, high: Pitch } where low <= high

pub const full_range = Range { low: 0, high: 127 }

pub fn Range.has(self, pitch: Pitch) -> Bool { @low <= pitch <= @high }

// The degrees are counted up from the tonic, which may be given in any octave.
pub data Scale { tonic: Pitch, degrees: List<Interval> }

pub fn Scale.major(tonic: Pitch) -> Scale { Scale { tonic, degrees: [0, 2, 4, 5, 7, 9, 11] } }

// The natural minor scale.
pub fn Scale.minor(tonic: Pitch) -> Scale { Scale { tonic, degrees: [0, 2, 3, 5, 7, 8, 10] } }

pub fn Scale.has(self, pitch: Pitch) -> Bool { @degrees.has((pitch - @tonic).floor_mod(12)) }

// The leading note is a semitone below the tonic, in any octave, whether or not the scale has it.
pub fn Scale.is_leading_note(self, pitch: Pitch) -> Bool { (pitch - @tonic).floor_mod(12) == 11 }

// Returns the scale's pitches that lie in a range, lowest first.
pub fn Scale.pitches_in(self, range: Range) -> List<Pitch> {
  claim every pitch in result { range.low <= pitch <= range.high }

  var pitches = List<Pitch>()
  for pitch in range.low..=range.high {
    if @has(pitch) { pitches.push(pitch) }
  }

  pitches
}
