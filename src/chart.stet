// Chords, and a chart that says which one holds at each time.

import ./meaning { chord_over, is_tone }
import ./meter { Span, Tick }
import ./pitch { Interval, Pitch, PitchClass, Range, Scale }

// Each kind of chord, with what follows the root in its symbol, and its tones above the root.
pub table Quality    | suffix: Str | third: Interval | fifth: Interval | seventh: Interval? {
  major              | ""          | 4               | 7               | none
  minor              | "m"         | 3               | 7               | none
  diminished         | "dim"       | 3               | 6               | none
  augmented          | "aug"       | 4               | 8               | none
  dominant_seventh   | "7"         | 4               | 7               | 10
  minor_seventh      | "m7"        | 3               | 7               | 10
  major_seventh      | "maj7"      | 4               | 7               | 11
  half_diminished    | "m7b5"      | 3               | 6               | 10
  diminished_seventh | "dim7"      | 3               | 6               | 9
}

pub type Tone = root | third | fifth | seventh

pub data Chord { root: PitchClass, quality: Quality, bass: PitchClass, span: Span }

// Returns none for the seventh of a triad.
pub fn Chord.tone(self, tone: Tone) -> PitchClass? {
  above_root = match tone {
    :root => 0
    :third => @quality.third
    :fifth => @quality.fifth
    :seventh => try @quality.seventh
  }

  (@root + above_root) % 12
}

// Says whether a pitch is one of the chord's tones, in any octave.
pub fn Chord.has(self, pitch: Pitch) -> Bool {
  claim result == is_tone(self, pitch)

  Tone.all.any(tone => @tone(tone) == pitch % 12)
}

// A gap between two chords has no chord. Make one with `Chart(chords)`, which says what is wrong
// with chords that don't fit.
pub data Chart { chords: List<Chord> = [] }
  where every chord in chords { chord.has(chord.bass) }
    and every i in 1..chords.size { chords[i - 1].span.end <= chords[i].span.start }

// Each case holds the index of the chord.
pub type BadChart = foreign_bass(Size) | out_of_order(Size)

BadChart is Shown {
  fn text(self) -> Text {
    match self {
      :foreign_bass(index) => "the bass of chord {index + 1} isn't one of its tones"
      :out_of_order(index) => "chord {index + 1} starts before chord {index} has ended"
    }
  }
}

pub fn Chart.new(take chords: List<Chord>) -> Chart fails BadChart {
  claim succeeds
    == ((every chord in old chords { is_tone(chord, chord.bass) })
      and every i in 1..(old chords).size {
        (old chords)[i - 1].span.end <= (old chords)[i].span.start
      })

  claim if succeeds { result.chords == old chords }

  for index, chord in chords {
    if not chord.has(chord.bass) { fail :foreign_bass(index) }
    if index > 0 and chord.span.start < chords[index - 1].span.end { fail :out_of_order(index) }
  }

  Chart { chords }
}

// Returns the chord that holds at a time, if there is one.
pub fn Chart.sounding(self, at: Tick) -> Chord? {
  claim result == chord_over(self, at)

  chord = try @chords.get(@chords.partition_point(chord => chord.span.end <= at))
  if chord.span.start <= at { chord } else { none }
}

// Returns the times from first to last, inclusive, at which a chord begins.
pub fn Chart.onsets(self, first: Tick, last: Tick) -> List<Tick> {
  claim every chord in @chords {
    if first <= chord.span.start <= last { result.has(chord.span.start) }
  }

  later = @chords[@chords.partition_point(chord => chord.span.start < first)..]
  later[..later.partition_point(chord => chord.span.start <= last)].map(chord => chord.span.start)
}

// Says whether a pitch may never be chosen for a note that starts at a time, as G may not under E
// major in A minor. It's a semitone below a major third or a leading note that the chord has and
// the scale lacks, and isn't a chord tone itself.
pub fn Chart.rules_out(self, pitch: Pitch, at: Tick, scale: Scale) -> Bool {
  chord = @sounding(at) else return false
  above = (pitch + 1) % 12
  is_raised = (chord.quality.third == 4 and chord.tone(:third) == above)
    or (scale.is_leading_note(above) and chord.has(above))
  is_raised and not scale.has(above) and not chord.has(pitch)
}

// Returns the pitches that an open note may take if it starts at a time, lowest first. They are
// those of its range that are in the scale or in the chord, and aren't ruled out.
pub fn Chart.palette(self, at: Tick, scale: Scale, range: Range) -> List<Pitch> {
  claim every pitch in result { range.has(pitch) and not @rules_out(pitch, at, scale) }

  chord = @sounding(at) else return scale.pitches_in(range)
  tones = Tone.all.filter_map(tone => chord.tone(tone))
  added: List<Interval> = tones.map(tone => (tone - scale.tonic).floor_mod(12))
  pitches = Scale { ..scale, degrees: scale.degrees + added }.pitches_in(range)
  pitches.filter(pitch => not @rules_out(pitch, at, scale))
}

// No other chord holds while one does.
pub proof fn chords_hold_alone(chart: Chart, at: Tick) {
  claim every chord in chart.chords {
    if chord.span.start <= at < chord.span.end { chord_over(chart, at) == chord }
  }
}
