// Random music and styles. The lines mostly move by step and stay close together, since pitches
// that are drawn evenly hardly ever make a figure or a parallel.

import random { Rng }
import ./chart { Chart, Chord, Quality, Tone }
import ./meter { Meter, Span, beat }
import ./pitch { Interval, Range, Scale }
import ./rules { Clashes, Entry, Fault, Figure, Move, Pairs, Rule, Scope, Style }
import ./score { Line, Note, Score }
import ./textbook { appoggiaturas, consonances, textbook_style }
import ./voice { Slot, Voice }

pub fn pick<T: Copy>(edit rng: Rng, choices: [T]) -> T { choices[rng.below(choices.size)] }

pub fn meter(edit rng: Rng) -> Meter {
  beats_per_bar: u16 = pick(edit rng, [1, 2, 3, 4, 5, 6, 8, 9, 12])
  Meter { beats_per_bar, pickup: pick(edit rng, [0, 0, beat, beat / 2]) }
}

pub fn tune(edit rng: Rng, size: Size, first_pitch: Int) -> List<Note> {
  var notes = List<Note>(), pitch = first_pitch, now = 0
  is_repetitive = rng.below(4) == 0
  for _ in 0..size {
    start = now + pick(edit rng, [0, 0, 0, 0, 0, 0, 0, beat])
    now = start + pick(edit rng, [beat / 2, beat, beat, beat, 2 * beat, 2 * beat, 4 * beat])
    if rng.below(16) == 0 {
      now = start + pick(edit rng, [beat / 4, beat / 3, 3 * beat / 2, 7 * beat])
    }

    notes.push(Note { pitch, span: Span { start, end: now } })
    if is_repetitive and rng.below(3) > 0 { continue }
    pitch += pick(edit rng, [0, 1, 1, 2, 2, 2, 3, 4, 6, 7]) * pick(edit rng, [1, -1])
    if (pitch - first_pitch).abs() > 12 { pitch = first_pitch }
  }

  notes
}

// Chords that tend to have the given notes among their tones. The test that calls this runs with no
// chart too.
pub fn chart(edit rng: Rng, notes: [Note]) -> Chart {
  if each(true, false) { return Chart {} }
  Chart(tune(edit rng, 1 + rng.below(12), 60).map(timing => {
    span = timing.span
    heard = notes.filter(note => note.span.overlaps(span))
    candidates = List.filled_by(1 + rng.below(12), _ => chord(edit rng, span))
    candidates.max_by(chord => heard.count(note => chord.has(note.pitch))) else panic("no chord")
  }))
}

pub fn chart_for(edit rng: Rng, voices: [Voice]) -> Chart {
  slots = voices.flat_map(voice => voice.slots)
  chart(edit rng, slots.filter_map(slot => if slot is :pinned(note) { note } else { none }))
}

pub fn chord(edit rng: Rng, span: Span) -> Chord {
  root = rng.below(12)
  plain = Chord { root, quality: pick(edit rng, Quality.all), bass: root, span }
  Chord { ..plain, bass: plain.tone(pick(edit rng, Tone.all)) else root }
}

// The test that calls this runs with both kinds of style.
pub fn style(edit rng: Rng) -> Style {
  if each(true, false) { near_textbook(edit rng) } else { invented_style(edit rng) }
}

// The textbook style, with some rules hardened, softened or left out.
fn near_textbook(edit rng: Rng) -> Style {
  var style = textbook_style(pick(edit rng, [
    Scale.major(60),
    Scale.minor(62),
    Scale { tonic: 60, degrees: [0, 2, 4, 7, 9] },
  ]))
  style.largest_step = pick(edit rng, [2, 2, 3])
  leaning = Clashes { settled: consonances + [2, 5, 10], figures: appoggiaturas }
  style.rules.push(Rule.soft("harsh", 2, :between(pick(edit rng, Pairs.all), :clash(leaning))))
  style.rules.retain(_ => rng.below(8) > 0)
  for edit rule in style.rules {
    match rng.below(12) {
      0 => rule.severity = :hard
      1..=4 => rule.severity = :soft(u32(rng.below(10)))
      5 => rule.scope = pick(edit rng, Scope.all)
      else => {}
    }
  }

  style
}

// Rules that no textbook has, with any limits, intervals and figures.
fn invented_style(edit rng: Rng) -> Style {
  rules = List.filled_by(1 + rng.below(6), index => Rule {
    name: "rule {index}",
    forbids: fault(edit rng),
    severity: if rng.below(2) == 0 { :hard } else { :soft(u32(rng.below(10))) },
    scope: if rng.below(4) == 0 { :where_no_chord } else { :everywhere },
  })

  Style { scale: scale(edit rng), rules, largest_step: rng.below(5) }
}

pub fn fault(edit rng: Rng) -> Fault {
  (limit, set, pairs) = (rng.below(10), intervals(edit rng, 3), pick(edit rng, Pairs.all))
  match rng.below(32) {
    0 => :in_line(:outside(scale(edit rng)))
    1 => :in_line(:move_over(limit))
    2 => :in_line(:move_by(set.map(size => size)))
    3 => :in_line(:unrecovered_leap(limit))
    4 => :between(pairs, :crossing)
    5 => :between(pairs, :closer_than(limit))
    6 => :between(pairs, :wider_than(2 * limit))
    7 => :between(pairs, :struck(set))
    8 => :between(pairs, :opening_outside(set))
    9 => :between(pairs, :closing_outside(set))
    10 => :between(pairs, :similar_motion)
    11 => :between(pairs, :parallel(set))
    12 => :between(pairs, :direct(set))
    13..=16 => :with_chord(:foreign_note(clashes(edit rng).figures))
    17 | 18 => :with_chord(:unresolved_seventh)
    19 => :with_chord(:wrong_bass)
    20 | 21 => :with_chord(:missing(pick(edit rng, Tone.all)))
    22..=24 => :with_chord(:doubled_leading_note)
    else => :between(pairs, :clash(clashes(edit rng)))
  }
}

// About half of all the figures that there are.
pub fn clashes(edit rng: Rng) -> Clashes {
  var figures = List<Figure>()
  for entry in [Entry.held] + Move.all.map(move => Entry.moved(move)) {
    for exit in Move.all {
      for is_accented in [true, false] {
        if rng.below(2) == 0 { figures.push(Figure { entry, exit, is_accented }) }
      }
    }
  }

  Clashes { settled: intervals(edit rng, 8), figures }
}

fn scale(edit rng: Rng) -> Scale {
  Scale { tonic: rng.below(128), degrees: intervals(edit rng, 7) }
}

// Returns about this many of the twelve intervals.
fn intervals(edit rng: Rng, count: Size) -> List<Interval> {
  var chosen = List<Interval>()
  for interval in 0..12 {
    if rng.below(12) < count { chosen.push(interval) }
  }

  chosen
}

pub fn score(edit rng: Rng) -> Score {
  lines = List.filled_by(rng.below(5), index => Line {
    name: "line",
    range: Range { low: 52, high: 76 },
    notes: tune(edit rng, rng.below(12), 70 - 4 * index),
    is_melody: rng.below(4) == 0,
  })

  Score {
    lines,
    meter: meter(edit rng),
    chart: chart(edit rng, lines.flat_map(line => line.notes)),
  }
}

// Makes a melody and its companions. Each range reaches `reach` semitones either way from its
// middle, and at most `open_slots` slots are left open.
pub fn voices(edit rng: Rng, size: Size, reach: Size, open_slots: Size) -> List<Voice> {
  count = 2 + rng.below(3)
  melody_at = rng.below(count)
  var left = open_slots
  List.filled_by(count, index => {
    middle = 70 - 6 * index
    notes = tune(edit rng, 1 + rng.below(size), middle)
    if index == melody_at { return Voice.melody(notes) }
    range = Range { low: middle - reach, high: middle + reach }
    Voice("voice {index}", range, notes.map(note => {
      if left == 0 or rng.below(8) == 0 {
        return Slot.pinned(Note { ..note, pitch: note.pitch.clamp(range.low, range.high) })
      }

      left -= 1
      Slot.open(note.span)
    }))
  })
}

// Makes voices that can be written out in every possible way. The test that calls this also runs
// with short notes against a long one, where a clash may depend on an earlier strike.
pub fn few_choices(edit rng: Rng) -> List<Voice> {
  if each(true, false) { return voices(edit rng, 4, 3, 4) }
  var pitch = 70, start = 0
  tune = [1, 3, 1].map(beats => {
    span = Span { start, end: start + beats * beat }
    (pitch, start) = (pitch + rng.below(5) - 2, span.end)
    Note { pitch, span }
  })

  slots = List.filled_by(5, index => {
    span = Span { start: index * beat, end: (index + 1) * beat }
    if rng.below(2) == 0 { Slot.open(span) } else { Slot.pinned(Note { pitch: 64, span }) }
  })

  [Voice.melody(tune), Voice("voice 1", Range { low: 62, high: 65 }, slots)]
}
