// Music as text, such as "C4:2 D4 r:1 F#4:1/2 Bb3".
//
// A word is a pitch, `r` for a rest, or `?` for an open slot. A length in beats may follow a colon,
// and holds for later words too. Until one is given, the length is one beat. A `|` counts as a
// space, so it can stand for a bar line. In a chart, a word is a chord's symbol or `r`.

import ./chart { BadChart, Chart, Chord, Quality }
import ./meter { Length, Span, Tick, beat, in_beats }
import ./pitch { Pitch, PitchClass, Range }
import ./score { Note, OutOfOrder, check_order }
import ./voice { Slot }

// Each case holds the text that couldn't be read.
pub type BadNotation = bad_pitch(Text) | bad_length(Text) | bad_range(Text) | bad_chord(Text)

BadNotation is Shown {
  fn text(self) -> Text {
    match self {
      :bad_pitch(text) => "\"{text}\" isn't a pitch from C-1 to G9"
      :bad_length(text) =>
        "\"{text}\" needs a length such as 2 or 3/2, in whole {beat}ths of a beat"
      :bad_range(text) => "\"{text}\" isn't a low pitch and a high one, such as \"E2 C4\""
      :bad_chord(text) => "\"{text}\" isn't a chord such as G, F#m, Bbmaj7 or D7/F#"
    }
  }
}

// How the black keys are named.
pub type Spelling = sharps | flats

const sharp_names = ["C", "C#", "D", "D#", "E", "F", "F#", "G", "G#", "A", "A#", "B"]
const flat_names = ["C", "Db", "D", "Eb", "E", "F", "Gb", "G", "Ab", "A", "Bb", "B"]

pub fn pitch_name(pitch: Pitch, spelling: Spelling) -> Text {
  name = match spelling {
    :sharps => sharp_names[pitch % 12]
    :flats => flat_names[pitch % 12]
  }

  "{name}{pitch / 12 - 1}"
}

pub fn parse_pitch(name: Str) -> Pitch fails BadNotation {
  pitch_named(name) else fail :bad_pitch(name)
}

fn pitch_named(name: [u8]) -> Pitch? {
  natural = try natural_of(name)
  sharps = name.skip(1, "#") - 1
  flats = name.skip(1, "b") - 1
  octave = try i8.of(try name[1 + sharps + flats..].to_int())
  Pitch.of((Int(octave) + 1) * 12 + natural + sharps - flats)
}

// Reads the letter that a name begins with.
fn natural_of(name: [u8]) -> PitchClass? {
  letter = try name.slice(0, 1)
  try sharp_names.find_where(known => known.bytes == letter)
}

pub fn parse_range(text: Str) -> Range fails BadNotation {
  [low_name, high_name] = text.words().list() else fail :bad_range(text)
  (low, high) = (parse_pitch(low_name), parse_pitch(high_name))
  if low > high { fail :bad_range(text) }
  Range { low, high }
}

pub fn parse_notes(text: Str) -> List<Note> fails BadNotation {
  timed_names(text).map(((name, span)) => Note { pitch: parse_pitch(name), span })
}

pub fn parse_slots(text: Str) -> List<Slot> fails BadNotation {
  timed_names(text).map(((name, span)) => {
    if name == "?" { Slot.open(span) } else { Slot.pinned(Note { pitch: parse_pitch(name), span }) }
  })
}

pub fn parse_chart(text: Str) -> Chart fails BadNotation | BadChart {
  Chart(timed_names(text).map(((symbol, span)) => {
    chord_named(symbol, span) else fail BadNotation.bad_chord(symbol)
  }))
}

fn chord_named(symbol: [u8], span: Span) -> Chord? {
  (name, slash) = symbol.cut('/')
  (root, suffix) = try split_root(name)
  quality = try Quality.all.first_where(known => known.suffix.bytes == suffix)
  (bass, rest) = try split_root(slash else name[..name.size - suffix.size])
  if rest.is_empty() { Chord { root, quality, bass, span } } else { none }
}

// Reads a letter and an optional # or b, and returns what follows them too.
fn split_root(name: [u8]) -> (PitchClass, [u8])? {
  natural = try natural_of(name)
  match name[1..] {
    ['#', ..] => ((natural + 1) % 12, name[2..])
    ['b', ..] => ((natural + 11) % 12, name[2..])
    else => (natural, name[1..])
  }
}

const separators = ascii_set_where(c => c.is_space() or c == '|')

// Works out when each word sounds, and leaves out the rests.
fn timed_names(text: Str) -> List<(Str, Span)> fails BadNotation {
  var names = List<(Str, Span)>(), start: Tick = 0, length: Length = beat
  for word in text.split_in(separators) {
    if word.is_empty() { continue }
    (name, beats) = word.cut(':')
    if beats is some(written) { length = length_of(written) else fail :bad_length(word) }
    end = Tick.of(start + length) else fail :bad_length(word)
    if name != "r" { names.push((name, Span { start, end })) }
    start = end
  }

  names
}

fn length_of(beats: Str) -> Length? {
  (top, bottom) = beats.cut('/')
  ticks = try (try top.to_int()).checked_mul(beat)
  divisor = try (bottom else "1").to_int()
  if divisor > 0 and ticks % divisor == 0 { Length.of(ticks / divisor) } else { none }
}

pub fn format_notes(notes: [Note], spelling: Spelling) -> Text fails OutOfOrder {
  check_order("the line", notes.map(note => note.span))
  var events = List<(Text, Length)>(), now: Tick = 0
  for note in notes {
    if note.span.start > now { events.push(("r", note.span.start - now)) }
    events.push((pitch_name(note.pitch, spelling), note.span.length()))
    now = note.span.end
  }

  var words = List<Text>(), current: Length = beat
  for (name, length) in events {
    words.push(if length == current { name } else { "{name}:{in_beats(length)}" })
    current = length
  }

  words.join(" ")
}
