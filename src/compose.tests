import random
import ./dead_end_model
import ./helpers { in_c, lines_for, melody, voice_in, written }
import ./model
import ./meter { Span }
import ./notation { format_notes, parse_chart }
import ./pitch { Range }
import ./rules { Rule }
import ./samples
import ./score { Note }
import ./textbook { textbook_style }
import ./voice { Slot }

const steps_only = Rule.hard("leap", :in_line(:move_over(2)))

const perfect_opening = Rule.hard("opening", :between(:outer, :opening_outside([0, 7])))

const no_doubling = Rule.hard("doubled", :with_chord(:doubled_leading_note))

const unlimited = Options { beam_width: 1_000_000 }

fn to_chart(text: Str) -> Options { Options { chart: parse_chart(text) } }

fn dead_end_for(voices: [Voice], style: Style, options: Options = Options {}) -> DeadEnd? {
  if compose(voices, style, options) is :dead_end(stuck) { stuck } else { none }
}

// Lines that come back

test "a voice finds its way between pinned notes" {
  expect lines_for([voice_in("alto", "C3 C5", "? ? ? F4")], in_c([
    steps_only,
    Rule.soft("repeat", 1, :in_line(:move_by([0]))),
  ])) == ["C4 D4 E4 F4"]
  expect lines_for([voice_in("alto", "C3 C5", "G4 ?:2 ? r:1 C#3")], in_c([steps_only]))
    == ["G4 F4:2 E4 r:1 C#3"]
}

test "a note that is held into a clash has to resolve" {
  voices = [voice_in("alto", "G4 G5", "r:2 C5:4 ?:2"), melody("E4:4 D4")]
  expect lines_for(voices, textbook_style(Scale.major(60))) == ["r:2 C5:4 B4:2", "E4:4 D4"]
}

test "a long note of the melody doesn't excuse a clash on a weak beat" {
  // C5 is the cheaper note, but it's a seventh over D4 and is never resolved.
  voices = [voice_in("alto", "B4 C5", "B4 ?"), melody("D4:4 C4")]
  var style = textbook_style(Scale.major(60))
  style.rules.retain(rule => rule.severity is :hard or rule.name == "repeated note")
  expect lines_for(voices, style) == ["B4 B4", "D4:4 C4"]
}

test "a voice that enters after the tune's pickup obeys a hard rule about the opening" {
  voices = [melody("G4 | C5:4"), voice_in("bass", "D3 B3", "r | ?:4")]
  expect lines_for(voices, in_c([perfect_opening])) == ["G4 C5:4", "r F3:4"]
}

test "passing notes don't spoil an opening that comes partway through a note" {
  voices = [melody("r:2 C5 | C5:4"), voice_in("bass", "F3 C4", "?:4 C4")]
  expect lines_for(voices, in_c([perfect_opening]), Options { passing_lengths: [beat] })
    == ["r:2 C5 C5:4", "F3:4 C4"]
}

test "an open note may take a tone of the chord that it starts under" {
  voices = [voice_in("alto", "G#4 G#4", "r ?:2")]
  expect lines_for(voices, in_c([]), to_chart(each("E:2", "C E", "C E C"))) == ["r G#4:2"]
  stuck = try dead_end_for(voices, in_c([]), to_chart(each("E", "E r E", "E C E")))
  expect "{stuck}" == "bar 1, beat 2: alto is stopped by out of range"
}

test "passing notes come from the scale, whatever the chord" {
  // The chord's F sharp would have filled the leap by itself.
  voices = [voice_in("alto", "E4 A4", "E4 ?:2 G#4")]
  expect lines_for(voices, in_c([]), to_chart("Bm:5")) == ["E4 E4 F4:1/2 G4 G#4:2"]

  // As a major third, it rules out the F, and still doesn't stand in for it.
  expect lines_for(voices, in_c([]), to_chart("D:5")) == ["E4 E4:2 G#4"]
}

test "a leading note in three lines is charged for once" {
  // Doubling is cheaper than leaving B in two lines, but not if it's charged for twice.
  style = in_c([
    Rule { ..no_doubling, severity: :soft(5) },
    Rule.soft("not B", 3, :in_line(:outside(Scale { tonic: 59, degrees: [0] }))),
  ])

  voices = [
    voice_in("alto", "B4 C5", "?"),
    voice_in("tenor", "B3 C4", "?"),
    voice_in("bass", "B2 C3", "?"),
  ]
  expect lines_for(voices, style, to_chart("G")) == ["B4", "B3", "B2"]
}

test "the beam isn't filled with versions that count on an impossible resolution" {
  // A clash with the held C3 looks like a suspension, but the bass has no note to step down to.
  (first, bass) = each(("?:4 ", "?:28 ?:4"), ("?:1 ", "?:15/2 ?:1/2"))
  slots = "{first}" + "? ".repeat(7)
  voices = [
    voice_in("alto", "G3 D5", slots),
    voice_in("tenor", "C3 G4", slots),
    voice_in("bass", "C3 C3", bass),
  ]
  expect lines_for(voices, textbook_style(Scale.major(60)), Options { beam_width: 12 }) is not none
}

test "nothing to write is no failure" {
  expect lines_for([], in_c([])) == []
  expect lines_for([melody(""), voice_in("bass", "C3 C4", "r")], textbook_style(Scale.major(60)))
    == ["", ""]
}

// Dead ends

test "a dead end names the beat, the voice and each rule that stopped it" {
  // Under the last note, C3 clashes, and E3 follows one fifth with another.
  voices = [melody("E4:4 G4:2 B4"), voice_in("bass", "C3 E3", "C3:4 C3:2 ?")]
  var style = textbook_style(Scale.major(60))
  style.scale.degrees = [0, 4]
  stuck = try dead_end_for(voices, style)
  expect "{stuck}" == "bar 2, beat 3: bass is stopped by unresolved clash, parallel fifths"
  expect stuck.note == NoteId { line: 1, index: 2 }
  expect stuck.blockers.map(blocker => blocker.tries) == [1, 1]
  expect written(stuck.so_far) == ["E4:4 G4:2", "C3:4 C3:2"]
}

test "a dead end's beat is counted in the caller's meter" {
  waltz = Options { meter: Meter { beats_per_bar: 3, pickup: beat } }
  stuck = try dead_end_for(
    [voice_in("alto", "C3 C5", "C4 | D4 E4 F4 | G4 A4 B4 | G4")],
    in_c([steps_only]),
    waltz,
  )
  expect "{stuck}" == "bar 3, beat 1: alto is stopped by leap"
}

test "the rule that stopped the most tries is named first, and counts each try once" {
  // Of the five pitches from F4 to C5, three are leaps, one is a repeat, and two break both of the
  // rules called "too high".
  too_high = Rule.hard("too high", :between(:all_pairs, :wider_than(9)))
  rules = [steps_only, too_high, too_high, Rule.hard("still", :in_line(:move_by([0])))]
  voices = [voice_in("alto", "F4 C5", "C5 ?"), melody("r C4")]
  stuck = try dead_end_for(voices, in_c(each(rules[..], rules.reversed())))
  expect stuck.blockers == [
    Blocker { rule: "leap", tries: 3 },
    Blocker { rule: "too high", tries: 2 },
    Blocker { rule: "still", tries: 1 },
  ]
}

test "a clash that was still waiting for its resolution isn't blamed" {
  // F4 is the only pitch in the scale, and might have passed on to G4.
  var style = textbook_style(Scale.major(60))
  style.scale.degrees = [5]
  style.rules.push(Rule.hard("semitone", :in_line(:move_by([1]))))
  stuck = try dead_end_for([voice_in("alto", "E4 G4", "E4:2 ? ?"), melody("C4:6")], style)
  expect "{stuck}" == "bar 1, beat 3: alto is stopped by semitone"
}

test "the music before a dead end is the cheapest version's" {
  style = in_c([
    Rule.hard("move", :in_line(:move_over(0))),
    Rule.soft("not E", 1, :in_line(:outside(Scale { tonic: 64, degrees: [0] }))),
  ])

  stuck = try dead_end_for([voice_in("alto", "C4 C5", "? ? ? C#4")], style)
  expect written(stuck.so_far) == ["E4 E4"]
}

test "pins that break a hard rule by themselves are a dead end" {
  voices = [melody("C5 G4 A4 C5"), voice_in("bass", "C3 C5", "? C4 D4 ?")]
  stuck = try dead_end_for(voices, textbook_style(Scale.major(60)))
  expect "{stuck}" == "bar 1, beat 3: bass is stopped by parallel fifths"
}

test "a range with no pitch of the scale is a dead end" {
  stuck = try dead_end_for([voice_in("alto", "C#4 C#4", "C#4 ?")], in_c([]))
  expect "{stuck}" == "bar 1, beat 2: alto is stopped by out of range"
}

test "a range with no pitch of the scale is blamed only if some version gets that far" {
  (slots, blamed) = each(("C#4 C#4 ?", "out of range"), ("C#4 D#4 ?", "move"))
  style = Style {
    scale: Scale { tonic: 60, degrees: [0] },
    rules: [Rule.hard("move", :in_line(:move_over(0)))],
  }

  voices = [voice_in("alto", "C#4 D#4", slots)]
  stuck = try dead_end_for(voices, style)
  expect stuck.blockers.map(blocker => blocker.rule) == [blamed]
  dead_end_model.expect_as_modeled(stuck, voices, Meter {}, Chart {}, style)
}

test "a doubled leading note stops the voice that doubles it, and not one that comes later" {
  voices = [
    melody("B4"),
    voice_in("alto", "D4 G4", "?"),
    voice_in("bass", "B2 B2", each("?", "B2")),
  ]
  stuck = try dead_end_for(voices, in_c([no_doubling]), to_chart("G"))
  expect "{stuck}" == "bar 1, beat 1: bass is stopped by doubled" and stuck.note.line == 2
}

test "a leading note that two pins double isn't blamed on a held open note" {
  voices = [melody("r B4"), voice_in("alto", "D4 G4", "?:2"), voice_in("bass", "B2 B2", "r B2")]
  stuck = try dead_end_for(voices, in_c([no_doubling]), to_chart("r G"))
  expect stuck.note.line == 2 and stuck.at == beat
}

test "a dead end that a wider beam gets past isn't called certain" {
  (voices, style) = ([voice_in("alto", "C3 C5", "? ? ? ? C5")], in_c([steps_only]))
  stuck = try dead_end_for(voices, style, Options { beam_width: 1 })
  expect "{stuck}" == "bar 1, beat 4: alto is stopped by leap (a wider beam might get through)"
  expect lines_for(voices, style) is not none
}

test "a dead end is certain if the beam was just full, and not if it was one short" {
  // No voice can move, so there is one version for each of the eight pitches from C4 to C5.
  style = in_c([Rule.hard("move", :in_line(:move_over(0)))])
  voices = [voice_in("alto", "C4 C5", "? ? C#4")]
  width = each(1..=10)
  stuck = try dead_end_for(voices, style, Options { beam_width: width })
  expect stuck.is_certain == (width >= 8)
  expect stuck.blockers == [Blocker { rule: "move", tries: min(width, 8) * 8 }]
}

// Random music, against the models

test "what comes back keeps the pins, rhythms and ranges, and breaks no hard rule" (seed: u64) {
  var rng = random.new(seed)
  (voices, style) = (samples.voices(edit rng, 12, 8, 100), samples.style(edit rng))
  options = Options {
    meter: samples.meter(edit rng),
    beam_width: 1 + rng.below(8),
    chart: samples.chart_for(edit rng, voices),
  }

  :arranged(Arrangement { score, marks }) = compose(voices, style, options) else return
  expect model.cost(score, style) == marks.penalty()
  expect score.meter == options.meter and score.lines.size == voices.size
  expect score.chart == options.chart and mark_ordered(score, style) == marks
  for index, given in voices {
    line = score.lines[index]
    expect (line.name, line.range, line.is_melody) == (given.name, given.range, given.is_melody)
    runs = given.slots.map(slot => {
      run = line.notes.filter(note => slot.span().start <= note.span.start < slot.span().end)
      expect_filled(slot, run, style.scale, options.chart)
      run
    })

    expect runs.flat_map(run => run) == line.notes
  }
}

fn expect_filled(slot: Slot, run: [Note], scale: Scale, chart: Chart) {
  match slot {
    :pinned(note) => expect run == [note]
    :open(span) => {
      expect run.map(note => note.span.start) + [span.end]
        == [span.start] + run.map(note => note.span.end)
      for index, note in run {
        expect note.is_passing == (index > 0)
        expect model.is_offered(note, scale, chart)
        if note.is_passing { expect scale.has(note.pitch) }
      }
    }
  }
}

test "an open note may take just the pitches that the model offers, under any chord" (seed: u64) {
  var rng = random.new(seed)
  style = Style { scale: samples.style(edit rng).scale, rules: [] }
  chart = Chart([samples.chord(edit rng, Span { start: 0, end: beat })])
  for pitch in [0, 127] + List.filled_by(12, index => 60 + index) {
    note = Note { pitch, span: Span { start: 0, end: 2 * beat } }
    voices = [Voice("alto", Range { low: pitch, high: pitch }, [Slot.open(note.span)])]
    stuck = dead_end_for(voices, style, Options { chart }).map(found => "{found}")
    expect stuck
      == if model.is_offered(note, style.scale, chart) {
        none
      } else {
        "bar 1, beat 1: alto is stopped by out of range"
      }
  }
}

test "a beam with room for every version finds the cheapest, if any is legal" (seed: u64) {
  var rng = random.new(seed)
  (voices, style) = (samples.few_choices(edit rng), samples.style(edit rng))
  (meter, chart) = (samples.meter(edit rng), samples.chart_for(edit rng, voices))
  costs =
    model.every_score(voices, meter, chart, style).filter_map(score => model.cost(score, style))
  match compose(voices, style, Options { ..unlimited, meter, chart, passing_lengths: [] }) {
    :arranged(arrangement) => expect costs.min() == arrangement.marks.penalty()
    :dead_end(stuck) => expect costs.is_empty() and stuck.is_certain
  }

  // The model's scores have no passing notes, which may only lower the penalty.
  if compose(voices, style, Options { ..unlimited, meter, chart }) is :arranged(decorated) {
    expect decorated.marks.penalty() <= try costs.min()
  }
}

test "a dead end is where the longest lived versions die, and names just their rules" (seed: u64) {
  var rng = random.new(seed), style = samples.style(edit rng)
  (voices, meter) = (samples.few_choices(edit rng), samples.meter(edit rng))
  chart = samples.chart_for(edit rng, voices)

  // With no figures, a clash is fatal at once, so dead ends come sooner and more often.
  if each(true, false) {
    for edit rule in style.rules {
      if edit rule.forbids is :between(_, :clash(clashes)) { clashes.figures.clear() }
    }
  }

  stuck = dead_end_for(voices, style, Options { ..unlimited, meter, chart }) else return
  dead_end_model.expect_as_modeled(stuck, voices, meter, chart, style)
}

test "a dead end that is called certain is the same however wide the beam" (seed: u64) {
  var rng = random.new(seed)
  (voices, style) = (samples.few_choices(edit rng), samples.style(edit rng))
  (meter, chart) = (samples.meter(edit rng), samples.chart_for(edit rng, voices))
  widest = compose(voices, style, Options { ..unlimited, meter, chart })
  for beam_width in 1..=16 {
    stuck = dead_end_for(voices, style, Options { beam_width, meter, chart }) else continue
    if not stuck.is_certain { continue }
    expect widest is :dead_end(same)
      and (same.note, same.blockers.sorted_by(blocker => blocker.rule))
        == (stuck.note, stuck.blockers.sorted_by(blocker => blocker.rule))
  }
}

test "with no chart, the rules about chords and the limits on rules change nothing" (seed: u64) {
  var rng = random.new(seed)
  (voices, style) = (samples.voices(edit rng, 6, 6, 100), samples.style(edit rng))
  others = style.rules.filter(rule => rule.forbids is not :with_chord(_))
  plain = Style { ..style, rules: others.map(rule => Rule { ..rule, scope: :everywhere }) }
  options = Options { meter: samples.meter(edit rng), beam_width: 1 + rng.below(8) }
  expect compose(voices, style, options) == compose(voices, plain, options)
}
