// Writes companion voices for a melody, and marks the rules that written lines break.
//
//     tune = descant.parse_notes("C5:2 E5 D5 C5")
//     bass = descant.Voice.following("bass", descant.parse_range("C3 C4"), tune)
//     style = descant.textbook_style(descant.Scale.major(60))
//     outcome = descant.compose([descant.Voice.melody(tune), bass], style)

pub module

import ./src/chart as charts
import ./src/compose as composer
import ./src/marking
import ./src/meter
import ./src/notation
import ./src/pitch as pitches
import ./src/rules
import ./src/score as scores
import ./src/search
import ./src/textbook
import ./src/voice

pub type BeamWidth = search.BeamWidth

pub type Pitch = pitches.Pitch
pub type PitchClass = pitches.PitchClass
pub type Semitones = pitches.Semitones
pub type Interval = pitches.Interval
pub type Range = pitches.Range
pub type Scale = pitches.Scale

// The number of ticks in a beat.
pub const beat = meter.beat

pub type Tick = meter.Tick
pub type Length = meter.Length
pub type Span = meter.Span
pub type Meter = meter.Meter
pub type Position = meter.Position

pub type Note = scores.Note
pub type NoteId = scores.NoteId
pub type Line = scores.Line
pub type Score = scores.Score
pub type Slot = voice.Slot
pub type Voice = voice.Voice

pub type Chart = charts.Chart
pub type Chord = charts.Chord
pub type Quality = charts.Quality
pub type Tone = charts.Tone

pub type Style = rules.Style
pub type Rule = rules.Rule
pub type Severity = rules.Severity
pub type Scope = rules.Scope
pub type Fault = rules.Fault
pub type LineFault = rules.LineFault
pub type PairFault = rules.PairFault
pub type ChordFault = rules.ChordFault
pub type Pairs = rules.Pairs
pub type Clashes = rules.Clashes
pub type Figure = rules.Figure
pub type Entry = rules.Entry
pub type Move = rules.Move

pub type Options = composer.Options
pub type Outcome = composer.Outcome
pub type Arrangement = composer.Arrangement
pub type DeadEnd = composer.DeadEnd
pub type Blocker = search.Blocker
pub type Marks = marking.Marks
pub type Violation = marking.Violation

pub type Spelling = notation.Spelling
pub type BadNotation = notation.BadNotation
pub type BadChart = charts.BadChart
pub type OutOfOrder = scores.OutOfOrder
pub type PinOutOfRange = voice.PinOutOfRange

// Writes the open slots of the voices, which are listed from the highest to the lowest, and then
// fills their leaps with passing notes, and ties their repeats if asked. The same input always
// gives the same outcome.
pub fn compose(voices: [Voice], style: Style, options: Options = Options {}) -> Outcome {
  composer.compose(voices, style, options)
}

// Finds every rule that a score breaks, and every note that is outside its line's range.
pub fn mark(score: Score, style: Style) -> Marks fails OutOfOrder { marking.mark(score, style) }

// A ready-made style, after the rules of species counterpoint. Edit its rules to suit.
pub fn textbook_style(take scale: Scale) -> Style { textbook.textbook_style(scale) }

// Settled intervals and figures, for a rule of your own about clashes.
pub const consonances: List<Interval> = textbook.consonances
pub const passing_notes: List<Figure> = textbook.passing_notes
pub const neighbor_notes: List<Figure> = textbook.neighbor_notes
pub const suspensions: List<Figure> = textbook.suspensions
pub const appoggiaturas: List<Figure> = textbook.appoggiaturas

// Reads a name such as "C4" (middle C), "F#3" or "Bb5".
pub fn parse_pitch(name: Str) -> Pitch fails BadNotation { notation.parse_pitch(name) }

// Reads a lowest and a highest pitch, such as "E2 C4".
pub fn parse_range(text: Str) -> Range fails BadNotation { notation.parse_range(text) }

// Reads notes such as "C4:2 D4 | r:1 F#4:1/2 Bb3". A length in beats holds until the next one, `r`
// is a rest, and `|` is ignored.
pub fn parse_notes(text: Str) -> List<Note> fails BadNotation { notation.parse_notes(text) }

// Reads a rhythm in the same notation, where `?` is an open slot and a pitch is a pinned note.
pub fn parse_slots(text: Str) -> List<Slot> fails BadNotation { notation.parse_slots(text) }

// Reads chords such as "G:2 D7/F# | Em:1 r Am", which are timed as notes are. `r` means no chord.
pub fn parse_chart(text: Str) -> Chart fails BadNotation | BadChart { notation.parse_chart(text) }

pub fn pitch_name(pitch: Pitch, spelling: Spelling = :sharps) -> Text {
  notation.pitch_name(pitch, spelling)
}

// Writes notes as parse_notes reads them.
pub fn format_notes(notes: [Note], spelling: Spelling = :sharps) -> Text fails OutOfOrder {
  notation.format_notes(notes, spelling)
}
