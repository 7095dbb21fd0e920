// What the textbook style forbids and charges for, written out from the textbook and not from the
// list of rules.

import ./helpers { score_of }
import ./marking { mark }
import ./notation { parse_chart, pitch_name }
import ./pitch { Pitch }

fn c_major() -> Style { textbook_style(Scale.major(60)) }

// Returns the names of the hard rules that some lines break, once for each breach.
fn forbidden(lines: [Str]) -> Text {
  breaches = mark(score_of(lines), c_major()).violations.filter(breach => breach.severity is :hard)
  breaches.map(breach => breach.rule).join(", ")
}

fn spelled(pitches: [Pitch]) -> Text { pitches.map(pitch => pitch_name(pitch, :sharps)).join(" ") }

test "a line may not leap by a tritone, a seventh or more than an octave" {
  size = each(0..=24)
  expect forbidden([spelled([60, 60 + size * each(1, -1)])]) == match size {
    6 | 10 | 11 => "leap of a tritone or seventh"
    0..=12 => ""
    else => "leap over an octave"
  }
}

test "parallel fifths and octaves are forbidden between any two lines" {
  expect forbidden([each("G4 A4", "G5 A5"), "C4 D4"]) == "parallel fifths"
  expect forbidden([each("C4 D4", "C5 D5"), "C4 D4"]) == "parallel octaves"
  expect forbidden(["E5 F5", "G4 A4", "C4 D4", "E3 D3"]) == "parallel fifths"
  expect forbidden(["E5 F5", "C5 D5", "C4 D4", "E3 D3"]) == "parallel octaves"
  expect forbidden([each("E4 F4", "A4 B4"), "C4 D4"]) == ""
}

test "a direct fifth or octave is forbidden between the outer lines alone" {
  expect forbidden([each("E4 A4", "G4 D5"), "C4 D4"]) == "direct fifth or octave"
  expect forbidden([each("E4 A4", "G4 D5"), "C4 D4", "E3 F3"]) == ""
  expect forbidden(["G5 F5", each("E4 A4", "G4 D5"), "C4 D4"]) == ""
  expect forbidden(["G4 B4", "C4 D4"]) == ""
}

test "no two lines may cross" {
  expect forbidden(["C4", "E4"]) == "crossed voices"
  expect forbidden(["G5", "C4", "E4", "C3"]) == "crossed voices"
  expect forbidden(["C4", "G4", "E4", "C3"]) == "crossed voices, crossed voices"
}

test "a second, a fourth, a tritone or a seventh over the bass is a clash" {
  size = each(0..=24)
  is_clash = size % 12 is 1 | 2 | 5 | 6 | 10 | 11
  expect forbidden([spelled([48 + size]), "C3"]) == if is_clash { "unresolved clash" } else { "" }
}

test "between upper lines, only a second or a seventh is a clash" {
  size = each(0..=24)
  marks = mark(score_of([spelled([60 + size]), "C4", "C3"]), c_major())
  is_marked = marks.violations.any(breach => {
    breach.severity is :hard and breach.notes.all(id => id.line < 2)
  })

  expect is_marked == (size % 12 is 1 | 2 | 10 | 11)
}

test "a clash may pass, be a neighbor or be suspended, and nothing else" {
  passing_or_neighbor = each("E4:2 F4 G4", "G4:2 F4 E4", "E4:2 F4 E4", "G4:2 F4 G4")
  expect forbidden([passing_or_neighbor, "C4:6"]) == ""
  expect forbidden(["r:2 C5:4 B4:2", "E4:4 D4"]) == ""
  expect forbidden(["G4:2 A4 G4", "G4:6", "C3:6"]) == ""

  // An appoggiatura, an accented passing note, an escape by leap and a suspension that rises.
  expect forbidden(["G4:4 D5:2 C5", "C4:8"]) == "unresolved clash"
  expect forbidden(["E4:4 F4:2 G4", "C4:8"]) == "unresolved clash"
  expect forbidden(["E4:2 F4 A4", "C4:6"]) == "unresolved clash"
  expect forbidden(["r:2 C5:4 D5:2", "E4:4 D4"]) == "unresolved clash"
}

test "a clash on a weak beat is no suspension, wherever the long note under it goes next" {
  expect forbidden(["F4 C5 A4 F4 | G4:4", each("D4:4 E4", "D4:4 C4")]) == "unresolved clash"
}

// Returns each rule that some lines break, with its penalty if it has one.
fn marked(lines: [Str], chart: Str = "") -> Text {
  names = mark(score_of(lines, chart), c_major()).violations.map(breach => {
    if breach.severity is :soft(penalty) { "{breach.rule} {penalty}" } else { breach.rule }
  })

  names.sorted().join(", ")
}

test marked {
  ["C4 D4"]                 => ""
  ["C#4"]                   => "out of key 5"
  ["C4 C4"]                 => "repeated note 4"
  ["D4 F4"]                 => "leap 1"
  ["C4 F4 G4"]              => "leap 1"
  ["F4 B4 A4"]              => "leap 1, leap of a tritone or seventh, wide leap 2"
  ["F4 B4 C5"]              => "leap 1, leap of a tritone or seventh, unrecovered leap 4, wide leap 2"
  ["C4", "C4"]              => "bare octave 3, unison 4"
  ["G4", "C4"]              => "bare fifth 1, weak ending 30"
  ["E5", "C4"]              => "weak ending 30, weak opening 15"
  ["C6", "C4"]              => "bare octave 3, wide spacing 3"
  ["C5", "A4", "C4"]        => "bare octave 3, inverted last chord 30"
  ["C5", "G4", "F4", "C4"]  => "bare octave 3, inverted last chord 30, struck clash 8, struck clash 8, unresolved clash, unresolved clash"
  ["C5 D5 C5", "F4 G4:1/2"] => "bare fifth 1, bare fifth 1, parallel fifths, similar motion 1, weak ending 30"
}

test marked {
  ["F#4 F#4"], "D:2"               => ""
  ["Bb4", "G4", "E4", "C4"], "C7"  => ""
  ["G4", "F4", "B3", "D3"], "G7/D" => ""
  ["A4", "E4", "C4"], "Am/C"       => ""
  ["E4", "C4"], "C"                => ""
  ["G4", "E4"], "C/E"              => "missing root 6"
  ["G4", "C4"], "C"                => "bare fifth 1, missing third 10"
  ["E4", "C4"], "C7"               => "missing seventh 6"
  ["C5", "E4"], "C"                => "wrong bass 20"
  ["B4", "B3", "G3"], "G"          => "bare octave 3, doubled leading note 10"
  ["E4 F4 G4"], "C:4"              => ""
  ["E4 F4 E4"], "C:4"              => ""
  ["C4:3 B3"], "C:2 G"             => ""
  ["C4:2 F4:1 E4"], "C:4"          => "foreign note, leap 1"
  ["F4 G4"], "G7 C"                => "unresolved seventh"
}
