import ./meter { beat }
import ./notation { parse_chart, pitch_name }

// Names the pitches of one octave that the chord has, from C up.
fn tones(symbol: Str) -> Text {
  chord = parse_chart(symbol).chords[0]
  octave = List.filled_by(12, step => Pitch(60 + step))
  octave.filter(pitch => chord.has(pitch)).map(pitch => pitch_name(pitch, :flats)).join(" ")
}

test tones {
  "C"     => "C4 E4 G4"
  "Cm"    => "C4 Eb4 G4"
  "Cdim"  => "C4 Eb4 Gb4"
  "Caug"  => "C4 E4 Ab4"
  "C7"    => "C4 E4 G4 Bb4"
  "Cm7"   => "C4 Eb4 G4 Bb4"
  "Cmaj7" => "C4 E4 G4 B4"
  "Cm7b5" => "C4 Eb4 Gb4 Bb4"
  "Cdim7" => "C4 Eb4 Gb4 A4"
  "G7/B"  => "D4 F4 G4 B4"
}

test "Bbm7b5/E:1/2 is B flat, D flat, E and A flat over E, for half a beat" {
  chord = parse_chart("Bbm7b5/E:1/2").chords[0]
  expect Tone.all.filter_map(tone => chord.tone(tone)) == [10, 1, 4, 8]
  expect chord.bass == 4 and chord.span == Span { start: 0, end: beat / 2 }
}

test "chords that overlap or are out of order are refused" {
  chords = each(
    parse_chart("C G").chords.reversed(),
    parse_chart("C:2").chords + parse_chart("r G").chords,
    parse_chart("C").chords + parse_chart("C").chords,
  )

  expect Chart(chords) fails :out_of_order(1)
}

test "a bass that isn't a tone of its chord is refused" {
  bass = each(0..12)
  chord = Chord { root: 7, quality: :dominant_seventh, bass, span: Span { start: 0, end: beat } }
  if bass is 7 | 11 | 2 | 5 {
    expect Chart([chord]).chords == [chord]
  } else {
    expect Chart([chord]) fails :foreign_bass(0)
  }
}

test "a chord holds from its start until just before its end" {
  chart = parse_chart("r C D r E")
  times = [0, beat - 1, beat, 2 * beat - 1, 2 * beat, 3 * beat, 4 * beat, 5 * beat]
  expect times.map(at => chart.sounding(at)?.root else -1) == [-1, -1, 0, 0, 2, -1, 4, -1]
}
