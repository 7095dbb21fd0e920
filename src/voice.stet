// A voice is a line that is still to be written: a range, a rhythm and any pinned notes.

import ./meter { Span, Tick }
import ./pitch { Pitch, Range, full_range }
import ./score { Line, Note, OutOfOrder, check_order }

// A place for one note in a voice's rhythm.
pub type Slot = open(Span) | pinned(Note)

pub fn Slot.span(self) -> Span {
  match self {
    :open(span) => span
    :pinned(note) => note.span
  }
}

pub type Voice {
  pub readonly name: Text,
  pub readonly range: Range,
  pub readonly slots: List<Slot>,
  pub readonly is_melody: Bool,
}
  claim every slot in @slots {
    if slot is :pinned(note) { @range.low <= note.pitch <= @range.high }
  }

  claim every j in 0..@slots.size {
    every i in 0..j { @slots[i].span().end <= @slots[j].span().start }
  }

// The slot at this index is pinned to a pitch that the voice can't reach.
pub data PinOutOfRange { voice: Text, index: Size }

PinOutOfRange is Shown {
  fn text(self) -> Text {
    "note {@index + 1} of {@voice} is pinned outside the voice's range"
  }
}

pub fn Voice.new(name: Str, range: Range, take slots: List<Slot>) -> Voice
    fails OutOfOrder | PinOutOfRange {
  claim if succeeds {
    result.slots == old slots and result.range == range and not result.is_melody
  }

  check_order(name, slots.map(slot => slot.span()))
  for index, slot in slots {
    if slot is :pinned(note) and not range.has(note.pitch) {
      fail PinOutOfRange { voice: name, index }
    }
  }

  Voice { name, range, slots, is_melody: false }
}

// Makes the voice that carries the given tune.
pub fn Voice.melody(tune: [Note]) -> Voice fails OutOfOrder {
  claim if succeeds {
    result.slots == tune.map(note => Slot.pinned(note)) and result.is_melody
  }

  check_order("melody", tune.map(note => note.span))
  slots = tune.map(note => Slot.pinned(note))
  Voice { name: "melody", range: full_range, slots, is_melody: true }
}

// Makes a voice with one open slot for each note of a tune.
pub fn Voice.following(name: Str, range: Range, tune: [Note]) -> Voice fails OutOfOrder {
  claim if succeeds { result.slots == tune.map(note => Slot.open(note.span)) }
  claim if succeeds { result.range == range and not result.is_melody }

  check_order(name, tune.map(note => note.span))
  Voice { name, range, slots: tune.map(note => Slot.open(note.span)), is_melody: false }
}

// Returns the voice with just the slots that start before a time.
pub fn Voice.before(self, at: Tick) -> Voice {
  Voice { ..self, slots: @slots.filter(slot => slot.span().start < at) }
}

// Says whether a pinned note starts at a time.
pub fn Voice.has_pin_at(self, at: Tick) -> Bool {
  claim result == @pins_at(at)

  @slots.get(@slots.partition_point(slot => slot.span().start < at)) is some(:pinned(note))
    and note.span.start == at
}

// Writes the voice out. pitch_at gives the pitch for the open slot at an index.
pub fn Voice.line(self, pitch_at: fn(Size) -> Pitch) -> Line {
  notes = List.filled_by(@slots.size, index => match @slots[index] {
    :open(span) => Note { pitch: pitch_at(index), span }
    :pinned(note) => note
  })

  Line { name: @name, range: @range, notes, is_melody: @is_melody }
}

// The line has one note for each slot, with the pinned ones in their places.
pub spec fn Voice.is_outlined_by(self, notes: [Note]) -> Bool {
  notes.size == @slots.size and every index, slot in @slots {
    if slot is :pinned(note) { notes[index] == note }
  }
}

pub spec fn Voice.can_reach(self, notes: [Note]) -> Bool {
  every note in notes { @range.low <= note.pitch <= @range.high }
}

// The rules judge a line by its range, and by whether it's the melody.
pub spec fn Voice.labels(self, line: Line) -> Bool {
  line.name == @name and line.range == @range and line.is_melody == @is_melody
}

// Each pinned note is there, with its pitch, start and end. A voice with no open slot, such as the
// melody, has just its pins, in their order.
pub spec fn Voice.is_kept_in(self, notes: [Note]) -> Bool {
  has_pins = every slot in @slots {
    if slot is :pinned(note) { notes.has(note) }
  }

  has_pins and if @is_all_pinned() { @is_outlined_by(notes) }
}

pub spec fn Voice.pins_at(self, at: Int) -> Bool {
  any slot in @slots { slot is :pinned(note) and note.span.start == at }
}

pub spec fn Voice.is_all_pinned(self) -> Bool {
  every slot in @slots { slot is :pinned(_) }
}
