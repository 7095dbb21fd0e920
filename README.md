# descant

descant is a Stet package for people who build music tutors. It writes companion voices for a melody,
and marks the mistakes in lines written by hand.

You give it a tune, each voice's range and rhythm, rules about intervals and motion, and if you like,
a chord chart. It grows the voices note by note, keeping the most promising versions, and then fills
leaps with passing notes. You get the lines with their penalties, or else the beat and the rules that
stopped them.

## Getting started
In your own project, run `stet add DIR music/descant`, where DIR is this folder. Save this program
there as first.stet, and run it with `stet run first.stet`. It writes a bass for a tune, and then
marks a student's.

```stet
import music/descant { Line, Scale, Score, Voice, parse_notes, parse_range, parse_slots }

fn main() {
  style = descant.textbook_style(Scale.major(descant.parse_pitch("C4")))
  tune = parse_notes("C4:2 D4 | E4 G4 | F4 D4 | C4:4")
  range = parse_range("F2 D4")

  // Write a bass. Its first note is pinned, and each ? is left to the package.
  bass = Voice("bass", range, parse_slots("C3:2 ? | ? ? | ? ? | ?:4"))
  match descant.compose([Voice.melody(tune), bass], style) {
    :arranged(arrangement) => {
      Console.print(descant.format_notes(arrangement.score.lines[1].notes))
      Console.print("penalty {arrangement.marks.penalty()}")
    }
    :dead_end(dead_end) => Console.print("{dead_end}")
  }

  // Mark a student's.
  student = Line { name: "bass", range, notes: parse_notes("C3:2 G3 | A3 E3 | G3 B3 | C4:4") }
  marks = descant.mark(Score { lines: [Line.melody(tune), student] }, style)
  for violation in marks.violations {
    if violation.severity is :hard { Console.print("{violation}") }
  }
}
```
```text
C3:2 B2 C3:1 D3 E3:2 D3 B2 C3:4
penalty 11
bar 2, beat 1: parallel fifths
bar 3, beat 1: unresolved clash
```

For five more examples, run `stet run demo/main.stet` in this folder.

## Using the package

### Notes and voices
A pitch is a MIDI number, and time is counted in ticks, with 480 to a `beat`. You can build `Note`s
and `Slot`s yourself, or parse them. In `C4:2 D4 | r:1 F#4:1/2 ?`, a length in beats holds until the
next one, `r` is a rest, `?` is an open slot and `|` is ignored. Any gap between two notes is a rest.

List the voices from the highest to the lowest. The melody may stand anywhere among them.
`Voice.following(name, range, tune)` makes a voice in the tune's own rhythm.

### Options
`compose` takes `Options` as its third argument.

| Field | Default | What it does |
|-|-|-|
| `meter` | 4 beats, no pickup | It decides the accents, and how beats are named. A pickup is given in ticks, so one beat is `pickup: descant.beat`. |
| `beam_width` | 100 | It says how many versions are kept. |
| `passing_lengths` | 2, 1 and ½ beats | These lengths are tried for passing notes. `[]` turns them off. |
| `chart` | no chords | The voices are written to these [chords](#chords). |
| `tie_repeats` | `false` | It holds a note instead of striking it again, by a [tie](#ties). |

### Results
An **arrangement** has the `score` and its `marks`. Each violation in the marks has its rule, beat and
notes. `marks.penalty()` is the total, and `marks.of_line(i)` is what one line has a part in.

A **dead end** has the `position`, the `voice`, the `blockers` and the music `so_far`. The blockers
are the rules that stopped the voice, with how many tries each stopped, and the worst comes first. A
dead end prints like `bar 3, beat 1: bass is stopped by unresolved clash, parallel fifths`. If
`is_certain` is false, a wider beam might get through.

### Chords
Give `compose` a chart in its `Options`, or `mark` one in its `Score`. An arrangement keeps its chart,
so marking it again gives the same marks.

```stet
import music/descant { Line, Options, Scale, Score, Voice, parse_chart, parse_notes, parse_range }

fn main() {
  style = descant.textbook_style(Scale.minor(descant.parse_pitch("A4")))
  tune = parse_notes("C5:2 B4 | C5:4")
  chart = parse_chart("Am:2 E | Am:4")
  voices = [
    Voice.melody(tune),
    Voice.following("alto", parse_range("C4 A4"), tune),
    Voice.following("bass", parse_range("E3 C4"), tune),
  ]

  if descant.compose(voices, style, Options { chart }) is :arranged(arrangement) {
    for line in arrangement.score.lines[1..] { Console.print(descant.format_notes(line.notes)) }
  }

  student = Line { name: "bass", range: parse_range("E3 C4"), notes: parse_notes("A3:2 G3 | A3:4") }
  marks = descant.mark(Score { lines: [Line.melody(tune), student], chart }, style)
  for violation in marks.violations {
    if violation.severity is :hard { Console.print("{violation}") }
  }
}
```
```text
E4:2 G#4 E4:4
A3:2 E3 A3:4
bar 1, beat 3: foreign note
```

A chart is written like a tune, as in `G:2 D7/F# | Em:1 r Am`, where `r` means no chord. A symbol has
a root (a letter and an optional `#` or `b`), then nothing for major or one of `m`, `dim`, `aug`, `7`,
`m7`, `maj7`, `m7b5` and `dim7`, then an optional slash and bass. You can also pass `Chart(…)` a list
of chords such as `Chord { root: 2, quality: :dominant_seventh, bass: 6, span }`, where C is 0 and B
is 11.

### Ties
With `tie_repeats`, a companion's notes in a row that have the same pitch, with no rest between them,
come back as one note, even across a bar line or a change of chord.

```stet
import music/descant { Options, Scale, Voice, parse_chart, parse_notes, parse_range }

fn main() {
  style = descant.textbook_style(Scale.major(descant.parse_pitch("C4")))
  tune = parse_notes("E4:1 E4 G4:2")
  voices = [Voice.melody(tune), Voice.following("bass", parse_range("C3 D3"), tune)]

  for tie_repeats in [false, true] {
    options = Options { chart: parse_chart("C:4"), tie_repeats }
    if descant.compose(voices, style, options) is :arranged(arrangement) {
      bass = descant.format_notes(arrangement.score.lines[1].notes)
      Console.print("{bass}, penalty {arrangement.marks.penalty()}")
    }
  }
}
```
```text
C3 C3 C3:2, penalty 4
C3:4, penalty 3
```

### Rules of your own
A `Style` is a scale to draw notes from, and a list of rules. Each rule forbids a fault, and is hard
or has a penalty. You can start from [`textbook_style`](src/textbook.stet) or from nothing.

```stet
import music/descant { Clashes, Line, Rule, Scale, Score, parse_notes, parse_range }

fn main() {
  var style = descant.textbook_style(Scale.minor(descant.parse_pitch("A4")))
  style.rules.retain(rule => rule.name != "unresolved clash")

  // Only thirds and sixths are settled. Anything else has to pass by step, or be a suspension.
  clashes = Clashes { settled: [3, 4, 8, 9], figures: descant.passing_notes + descant.suspensions }
  style.rules.push(Rule.hard("not sweet", :between(:all_pairs, :clash(clashes))))
  style.rules.push(Rule.soft("leap over a third", 10, :in_line(:move_over(4))))

  student = Line { name: "bass", range: parse_range("E3 C4"), notes: parse_notes("A3:2 E3") }
  marks = descant.mark(Score { lines: [Line.melody(parse_notes("C5:2 B4")), student] }, style)
  for violation in marks.violations { Console.print("{violation}") }
}
```
```text
bar 1, beat 1: weak opening (penalty 15)
bar 1, beat 3: wide spacing (penalty 3)
bar 1, beat 3: bare fifth (penalty 1)
bar 1, beat 3: weak ending (penalty 30)
bar 1, beat 3: similar motion (penalty 1)
bar 1, beat 3: not sweet
bar 1, beat 3: leap (penalty 1)
bar 1, beat 3: leap over a third (penalty 10)
```

| Kind | Faults ([src/rules.stet](src/rules.stet) defines each) |
|-|-|
| `:in_line(fault)` | `outside`, `move_over`, `move_by`, `unrecovered_leap` |
| `:between(pairs, fault)` | `clash`, `crossing`, `closer_than`, `wider_than`, `struck`, `opening_outside`, `closing_outside`, `similar_motion`, `parallel`, `direct` |
| `:with_chord(fault)` | `foreign_note`, `unresolved_seventh`, `wrong_bass`, `missing`, `doubled_leading_note` |

The pairs are `all_pairs`, `outer`, `adjacent`, `with_bass` or `above_bass`. `rule.where_no_chord()`
limits any rule to where there's no chord, going by the time of its mark.

## The fine print
[NOTES.md](NOTES.md) has the rules that aren't given here.

### Accents
When a bar's beats are a multiple of three, they go in threes. The first of each three is stronger
than the other beats, and weaker than the bar line and the half bar.

### Pairs of lines
Pairs are chosen among the lines that are sounding at the time of the mark. But a rule on closing
counts every line that sounds at any time while the two lines' last notes sound together. So a bass
that comes in after the beat is still the bass, and so is one that drops out early.

### Figures
A figure, such as a passing note or a suspension, is a way into a clash and out of it that a rule
allows. When a note's figure excuses its clash, it goes on excusing it while that note lasts and the
other line strikes the same pitch again, in the same octave and with no rest between. A clash with no
excuse is marked at each strike.

In any style, a figure that is entered by holding, such as a suspension, excuses a clash or a foreign
note only if the held note ends no later than the first bar line after the moment that's judged.

### Charts
Each symbol begins a new chord, even a repeated one. A chart is refused if it has an unknown symbol, a
bass that isn't a tone of its chord, or chords that overlap or are out of order.

In the textbook style, a companion note has to belong to its chord, or be a passing note, a neighbor
note or a suspension. That takes the place of the rules on clashes, keys, repeated notes, openings and
endings, which apply only where there's no chord.

### Which pitches are chosen
An open note may take the scale's pitches, or the tones of the chord that it starts under. Passing
notes come from the scale alone. An open note whose range leaves it no pitch is stopped by the rule
"out of range".

In A minor, no G natural is struck under E major. In any style, where a chord has a major third or
the leading note, and the scale lacks that tone, the pitch a semitone below it is never chosen for a
note that starts under the chord, unless it's a chord tone too. A leap that can't do without that
pitch stays unfilled. You can still pin one, and `mark` judges it like any other note.

### Which notes are tied
Ties are made last, so the pitches, the passing notes and any dead end are the same without them. The
marks are those of the tied lines, and `mark` never ties anything. The melody and pinned notes are
never tied. A repeat is also struck again if tying it would break a hard rule, as when a suspension
would then begin in a clash, or be held past the next bar line. A soft rule never stops a tie, so
ties may raise the penalty.

## Limits
- Four voices of 32 notes take about 50 ms, and the time grows in step with the length and the beam.
  The exception is a drone with a note on each side, in a style that lets a note move into an accented
  clash, as an appoggiatura does. Over that, 2,000 notes take 2 s, and 8,000 take 25 s.
- A narrow beam may miss the cheapest lines, or miss every legal one. A note that is held over a
  change of chord has few choices, so voices that hold many may need a wider beam.
- A dead end is called certain only if no version was dropped on the way. So for pins that break a
  hard rule by themselves, it may suggest a wider beam that can't help.
- A dead end's `so_far` isn't an arrangement. It's cut off, perhaps before a clash resolves, so it may
  break a hard rule.
- A beat divides in two, so count 6/8, 9/8 and 12/8 in eighths, as 6, 9 and 12 beats to a bar.
- Intervals and chord tones are counted in semitones, whatever their spelling. No rule can tell an
  augmented second from a minor third.
- Two lines are judged only when one of them starts a note, and not again when the bass drops out. So
  `C5:4` and `G4:4` over `C3:1` get no mark for the bare fourth that is left.
- In the textbook style, a passing note has to be unaccented, and to land on a settled note. So two
  unsettled passing notes in a row aren't excused. Nor is one in the middle of a quarter-note triplet,
  which is held through a beat and so counts as accented.
- In the textbook style, a note under a chord is judged against the chord, and not for clashes with
  other lines. So a chord tone a semitone from a foreign note of the melody gets no mark.
- The proofs cover the calls that return. Nothing proves that a call won't panic, or that `compose`
  finds an arrangement when there is one.
- The proofs about marks and hard rules stop at [src/meaning.stet](src/meaning.stet), which says what
  it is to break each kind of rule and what each chord's tones are, and at the definition of an accent
  in [src/meter.stet](src/meter.stet). No musician has checked those.

## What is proved
Most of these promises are stated in [proved.stet](proved.stet), and the rest beside the code.
`stet prove --thorough` proves them.

These hold of what `compose` returns, passing notes and ties included:
- The melody comes back exactly as it was given.
- Every pinned note is in its voice's line, with the same pitch, start and length.
- Every note lies in its voice's range, and the notes of a line are in order and don't overlap.
- No note but a pin starts under a chord a semitone below a major third or leading note that the
  chord has and the scale lacks, unless it's a chord tone too.
- An arrangement's score has the chart that was given, and marking it again gives the same marks.
- At every moment, each voice sounds the same pitch with ties as without them, or rests in both. Ties
  never make or mend a dead end, or change anything in one.
- A dead end's voice, time and beat are those of the note that it names, counted in your meter, and
  its rules are in order of their `tries`.

These hold of `mark`, and of an arrangement's marks:
- Each breach of a rule or a range is marked once, with its rule, severity, notes and beat, and
  nothing else is marked. The marks are in order of time, and `penalty()` adds up their penalties.
- A note whose figure excuses its clash isn't marked when the other line strikes its pitch again.
- Two lines' close is never marked as that of the outer lines, of adjacent ones or of one with the
  bass, if a line that rules that out is heard at any time while their last notes sound together.
- Beats that go in threes rank in strength as [Accents](#accents) says.

These say just when input is refused:
- `mark` refuses a score just when some line's notes overlap or are out of order.
- `Chart(chords)` refuses the chords just when a bass isn't a tone of its chord, or they overlap or
  are out of order. Otherwise it keeps them as they are.

In a score that breaks no hard rule, a hard rule on how two lines open or close holds of the first or
last two notes that they sound together, whatever pickups and rests they have. This covers a rule
about all pairs, one about the bass if the lower line is listed last, and one about the outer lines if
they're listed first and last. It leaves out a rule that a chord sets aside where the two notes meet.

These hold of a score that breaks no hard rule of the textbook style, though leaps and parallels
aren't counted across a rest:
- No line but the melody leaps by a tritone, a seventh or more than an octave.
- No two lines cross, or move in parallel fifths or octaves.
- The first and last lines never move the same way into a fifth or an octave with a leap on top.
- Where two notes meet in a second or a seventh under no chord, one of them is followed by a step.
  Also, one of them is stepped into there, or is already being held at a strong point (a bar line, or
  a stronger point than it ends on) and ends by the next bar line. If the other note is a repeat,
  that may have happened at an earlier strike of it.
- Each note of a line other than the melody belongs to every chord that it sounds under, or else is a
  passing or neighbor note (stepped into and out of, at a weak point after the chord has begun) or a
  suspension (held over from where it wasn't foreign, and left by a step down by the first bar line
  after the chord begins). The note that follows either belongs to any chord that it starts under.
- If such a line has a chord's seventh that ends with the chord, and goes straight on, it repeats the
  note or steps down.

## What is checked on every call
An arrangement breaks no hard rule. `compose` marks the finished score, and panics sooner than return
one that breaks a hard rule. That check is proved to miss nothing, so what is said above of a score
that breaks no hard rule holds of every arrangement that comes back.

## What is only tested
`stet test` tries these on examples, and most of them on random music too, against a slow and separate
reading of the rules.
- The search, the decoration and the ties never set off the check on hard rules.
- A dead end names the right note and just the rules that stopped it, and `so_far` leads up to it.
  The counts of `tries` are tested by examples alone.
- A dead end is called certain just when no version was dropped, and then no wider beam gets past it.
- A beam with room for every version finds the cheapest undecorated lines whenever any are legal.
- With ties off, the lines keep their rhythms, new notes are in the scale or the chord that they start
  under, passing notes are in the scale, and decoration never raises the penalty.
- An open note is refused no pitch of its range that is in the scale or the chord, but for those
  that the chord rules out.
- With ties on, the lines differ by ties alone. Every repeat of open notes is tied if that breaks no
  hard rule, and any that is left would break one if it were tied.
- With no chart, the rules about chords and `where_no_chord` change no outcome.
- The textbook style's other clashes, its figures and its penalties are as described.
- `marks.of_line` gives a line's marks, and the notation is read and written correctly, charts
  included.
