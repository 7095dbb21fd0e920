// Musical time: ticks, beats, bars and accents.

// The number of ticks in a beat.
pub const beat = 480

// A time, counted in ticks from the start of the piece.
pub type Tick = Size

pub type Length = Size where it >= 1

// The time from start up to, but not including, end.
pub data Span { start: Tick, end: Tick } where start < end

pub fn Span.length(self) -> Length { @end - @start }

pub fn Span.overlaps(self, other: Span) -> Bool { @start < other.end and other.start < @end }

// The pickup is the number of ticks before the first full bar.
pub data Meter { beats_per_bar: u16 = 4, pickup: Tick = 0 } where beats_per_bar >= 1

// A time as a musician counts it. Beats start at 1, and the first full bar after any pickup is
// bar 1. So a pickup ends in bar 0, and one that is longer than a bar begins in bar -1 or earlier.
// The ticks are those since the beat began.
pub data Position { bar: Int, beat: Int, ticks: Int }

Position is Shown {
  fn text(self) -> Text {
    whole = "bar {@bar}, beat {@beat}"
    if @ticks == 0 { whole } else { "{whole} + {in_beats(@ticks)}" }
  }
}

// Writes a number of ticks as beats, such as "2" or "3/2".
pub fn in_beats(ticks: Int) -> Text {
  common = ticks.gcd(beat)
  if common == beat { "{ticks / beat}" } else { "{ticks / common}/{beat / common}" }
}

// Counting bars, beats and ticks from the first bar line, as the position says, leads to the time.
pub spec fn Meter.names(self, at: Int, position: Position) -> Bool {
  beats = (position.bar - 1) * @beats_per_bar + position.beat - 1
  1 <= position.beat <= @beats_per_bar
    and 0 <= position.ticks < beat
    and at == @pickup + beats * beat + position.ticks
}

pub fn Meter.position(self, at: Tick) -> Position {
  claim @names(at, result)

  beats = (at - @pickup).floor_div(beat)
  Position {
    bar: beats.floor_div(@beats_per_bar) + 1,
    beat: beats.floor_mod(@beats_per_bar) + 1,
    ticks: (at - @pickup).floor_mod(beat),
  }
}

// Returns the last bar line before a time. It may be from before the piece began.
pub fn Meter.bar_line_before(self, at: Tick) -> Int {
  claim result < at and @weight(result) == bar_line_weight and not @has_bar_line_between(result, at)

  at - 1 - (at - 1 - @pickup).floor_mod(Int(@beats_per_bar) * beat)
}

// Says whether a span starts on a bar line, or at a stronger point of the bar than it ends. That is
// relative because beat 3 of 4 is weak among half notes, and strong among quarter notes.
pub fn Meter.starts_strong(self, span: Span) -> Bool {
  claim result == @is_strong(span.start, span.end)

  stress = @stress(span.start)
  stress == :bar_line or Int(stress) > Int(@stress(span.end))
}

// Says whether a note that is played over this span is heard as accented.
pub fn Meter.is_accented(self, span: Span) -> Bool {
  claim result == @accents(span.start, span.end)

  @starts_strong(span) or @is_syncopated(span)
}

// Says whether a span is held through a beat that is stronger than its start. Half beats don't
// count, or the middle of a triplet would be syncopated.
fn Meter.is_syncopated(self, span: Span) -> Bool {
  claim result == @is_outweighed(span.start, span.end)

  // One bar is far enough to look, since nothing is stronger than the next bar line.
  proof a_bar_line_is_near(self, span.start)

  stress = @stress(span.start)
  end = min(span.end, span.start + Int(@beats_per_bar) * beat)
  var at = span.start + beat - @position(span.start).ticks
  while at < end {
    invariant at > span.start and (at - @pickup).floor_mod(beat) == 0
    invariant not @is_outweighed(span.start, at)
    decreases end - at

    if Int(@stress(at)) > Int(stress) { return true }
    at += beat
  }

  false
}

// From weakest to strongest. If a bar's beats are a multiple of three, they go in threes.
type Stress = off_beat | half_beat | on_beat | first_of_three | half_bar | bar_line

fn Meter.stress(self, at: Tick) -> Stress {
  claim Int(result) == @weight(at)

  position = @position(at)
  if position.ticks == beat / 2 { return :half_beat }
  if position.ticks != 0 { return :off_beat }
  if position.beat == 1 { return :bar_line }
  if (position.beat - 1) * 2 == @beats_per_bar { return :half_bar }
  if @beats_per_bar % 3 == 0 and position.beat % 3 == 1 { :first_of_three } else { :on_beat }
}

// The weights that claims name. They aren't taken from Stress, since that is checked against them.
pub const bar_line_weight = 5
const half_beat_weight = 1

// How strong a time is. From the strongest down, it's on a bar line, on the beat that halves a bar,
// on the first of each three beats if the bar's go in threes, on any other beat, halfway through a
// beat, or anywhere else.
pub spec fn Meter.weight(self, at: Int) -> Int {
  opaque

  claim 0 <= result <= bar_line_weight
  claim (result > half_beat_weight) == ((at - @pickup).floor_mod(beat) == 0)

  ticks = (at - @pickup).floor_mod(beat)
  if ticks != 0 {
    return if ticks * 2 == beat { half_beat_weight } else { 0 }
  }

  beats = (at - @pickup).floor_div(beat).floor_mod(@beats_per_bar)
  if beats == 0 { return bar_line_weight }
  if beats * 2 == @beats_per_bar { return 4 }
  if @beats_per_bar % 3 == 0 and beats % 3 == 0 { 3 } else { 2 }
}

pub spec fn Meter.has_bar_line_between(self, start: Int, end: Int) -> Bool {
  any at in start + 1..end { @weight(at) == bar_line_weight }
}

// Some beat between the two times is stronger than the first.
pub spec fn Meter.is_outweighed(self, start: Int, end: Int) -> Bool {
  any at in start..end { @weight(at) > max(@weight(start), half_beat_weight) }
}

pub spec fn Meter.is_strong(self, start: Int, end: Int) -> Bool {
  @weight(start) == bar_line_weight or @weight(start) > @weight(end)
}

pub spec fn Meter.accents(self, start: Int, end: Int) -> Bool {
  @is_strong(start, end) or @is_outweighed(start, end)
}

proof fn a_bar_line_is_near(meter: Meter, start: Tick) {
  claim any at in start + 1..=start + meter.beats_per_bar * beat {
    meter.weight(at) == bar_line_weight
  }

  bar = (start - meter.pickup).floor_div(beat).floor_div(meter.beats_per_bar) + 1
  bar_line = meter.pickup + bar * meter.beats_per_bar * beat
  prove start < bar_line <= start + meter.beats_per_bar * beat
    and meter.weight(bar_line) == bar_line_weight
}
