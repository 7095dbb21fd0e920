// Written music: notes, the lines that they make, and a score of lines that sound together.

import ./chart { Chart }
import ./meaning { are_silent, heard_at, is_run, meet_first, meet_last }
import ./meter { Meter, Span, Tick }
import ./pitch { Pitch, Range, full_range }

// is_passing is true of a note that decoration added. The rules take no notice of it.
pub data Note { pitch: Pitch, span: Span, is_passing: Bool = false }

// The notes are in order of time, and a gap between two of them is a rest. Rules about a single
// line skip the melody.
pub data Line { name: Text, range: Range, notes: List<Note>, is_melody: Bool = false }

// The lines are listed from the highest to the lowest.
pub data Score { lines: List<Line>, meter: Meter = Meter {}, chart: Chart = Chart {} }

// Refers to `score.lines[line].notes[index]`.
pub data NoteId { line: Size, index: Size }

// The note at this index starts before the one before it has ended.
pub data OutOfOrder { line: Text, index: Size }

OutOfOrder is Shown {
  fn text(self) -> Text {
    "note {@index + 1} of {@line} starts before note {@index} has ended"
  }
}

pub spec fn Note.starts_as(self, other: Note) -> Bool {
  @pitch == other.pitch and @span.start == other.span.start
}

// Each note has ended by the time that any later one starts.
pub spec fn are_in_order(notes: [Note]) -> Bool {
  every j in 0..notes.size {
    every i in 0..j { notes[i].span.end <= notes[j].span.start }
  }
}

pub spec fn Score.is_in_order(self) -> Bool {
  every line in @lines { are_in_order(line.notes) }
}

pub fn check_order(line: Str, spans: [Span]) fails OutOfOrder {
  claim succeeds == every i in 1..spans.size { spans[i - 1].end <= spans[i].start }
  claim if succeeds {
    every j in 0..spans.size {
      every i in 0..j { spans[i].end <= spans[j].start }
    }
  }

  for index in 1..spans.size {
    if spans[index].start < spans[index - 1].end { fail OutOfOrder { line, index } }
  }
}

pub fn Line.melody(take notes: List<Note>) -> Line {
  Line { name: "melody", range: full_range, notes, is_melody: true }
}

pub fn Score.note(self, id: NoteId) -> Note { @lines[id.line].notes[id.index] }

pub fn Score.pitch_of(self, id: NoteId) -> Pitch? {
  claim if @has(id) { result == @lines[id.line].notes[id.index].pitch }

  (try (try @lines.get(id.line)).notes.get(id.index)).pitch
}

// Returns the note that leads straight into this one, or none after a rest.
pub fn Score.before(self, id: NoteId) -> NoteId? {
  before = NoteId { ..id, index: try Size.of(id.index - 1) }
  if @note(before).span.end == @note(id).span.start { before } else { none }
}

// Returns the note that this one leads straight into, or none before a rest.
pub fn Score.after(self, id: NoteId) -> NoteId? {
  if @is_last(id) { return none }
  after = NoteId { ..id, index: id.index + 1 }
  if @note(after).span.start == @note(id).span.end { after } else { none }
}

// Returns the note that leads straight into this one, if it has the same pitch.
pub fn Score.struck_before(self, id: NoteId) -> NoteId? {
  before = try @before(id)
  if @note(before).pitch == @note(id).pitch { before } else { none }
}

// Returns `count` notes that end with `last`, or none if a rest or the line's start is in the way.
pub fn Score.run_to(self, last: NoteId, count: Size) -> List<NoteId>? {
  claim if @has(last) and count >= 1 {
    every notes: List<NoteId> {
      (result == notes)
        == (notes.size == count and notes[count - 1] == last and is_run(self, notes))
    }
  }

  var run: List<NoteId> = [last]
  for size in 1..count {
    invariant run.size == size and run[size - 1] == last
    invariant if @has(last) { is_run(self, run) }
    invariant every notes: List<NoteId> {
      if count >= 1 and notes.size == count and notes[count - 1] == last and is_run(self, notes) {
        every i in 0..size { run[i] == notes[count - size + i] }
      }
    }

    run.insert(0, try @before(run[0]))
  }

  run
}

pub fn Score.is_last(self, id: NoteId) -> Bool { id.index == @lines[id.line].notes.size - 1 }

// Returns the note that a line is sounding at a time, or none during a rest.
pub fn Score.sounding(self, line: Size, at: Tick) -> NoteId? {
  claim if @is_in_order() {
    every id: NoteId { (result == id) == (id.line == line and @sounds(id, at)) }
  }

  notes = @lines[line].notes
  index = notes.partition_point(note => note.span.end <= at)
  if (try notes.get(index)).span.start <= at { NoteId { line, index } } else { none }
}

// Says whether two overlapping notes are the first of their lines to sound together.
pub fn Score.is_first_meeting(self, a: NoteId, b: NoteId) -> Bool {
  claim if @is_in_order() and @overlap(a, b) { result == meet_first(self, a, b) }

  (own, other) = (@lines[a.line], @lines[b.line])
  if other.notes.get(b.index - 1) is some(note) and note.span.overlaps(@note(a).span) {
    return false
  }

  // Going backward stops at the latest meeting, so a long solo is passed over just once.
  own.notes[..a.index].find_last_where(note => other.sounds_during(note.span)) is none
}

// Says whether two overlapping notes are the last of their lines to sound together.
pub fn Score.is_last_meeting(self, a: NoteId, b: NoteId) -> Bool {
  claim if @is_in_order() and @overlap(a, b) { result == meet_last(self, a, b) }

  (own, other) = (@lines[a.line], @lines[b.line])
  if other.notes.get(b.index + 1) is some(note) and note.span.overlaps(@note(a).span) {
    return false
  }

  not own.notes[a.index + 1..].any(note => other.sounds_during(note.span))
}

// Says whether the lines from first up to, but not including, end all rest throughout a span.
pub fn Score.is_silent(self, first: Size, end: Size, span: Span) -> Bool {
  require end <= @lines.size
  claim if @is_in_order() { result == are_silent(self, first, end, span.start, span.end) }

  prove every line in first..end {
    every index, note in @lines[line].notes {
      if are_silent(self, first, end, span.start, span.end) { not note.span.overlaps(span) }
    }
  } by {
    prove @has(NoteId { line, index }) and @note(NoteId { line, index }) == note
  }

  every line in first..end { not @lines[line].sounds_during(span) }
}

fn Line.sounds_during(self, span: Span) -> Bool {
  claim if are_in_order(@notes) {
    result == any note in @notes { note.span.overlaps(span) }
  }

  @notes.get(@notes.partition_point(note => note.span.end <= span.start)) is some(first)
    and first.span.start < span.end
}

// Returns the notes that are sounding at a time, from the highest line to the lowest.
pub fn Score.notes_at(self, at: Tick) -> List<NoteId> {
  claim if @is_in_order() { @are_notes_at(result, at) and result == heard_at(self, at) }

  var heard = List<NoteId>()
  for line in 0..@lines.size {
    if @sounding(line, at) is some(id) { heard.push(id) }
  }

  heard
}

// Returns the times from first to last, inclusive, at which a note or a chord starts.
pub fn Score.onsets(self, first: Tick, last: Tick) -> List<Tick> {
  claim every j in 0..result.size {
    every i in 0..j { result[i] < result[j] }
  }

  claim if @is_in_order() {
    every line in @lines {
      every note in line.notes {
        if first <= note.span.start <= last { result.has(note.span.start) }
      }
    }
  }

  claim every chord in @chart.chords {
    if first <= chord.span.start <= last { result.has(chord.span.start) }
  }

  var times = @chart.onsets(first, last)
  for line in @lines {
    for note in line.notes[line.notes.partition_point(note => note.span.start < first)..] {
      if note.span.start > last { break }
      times.push(note.span.start)
    }
  }

  times.sort()
  times.dedup()
  times
}

// The time at which the last note ends.
pub fn Score.end(self) -> Tick {
  claim if @is_in_order() {
    every line in @lines {
      every note in line.notes { note.span.end <= result }
    }
  }

  @lines.filter_map(line => line.notes.last()?.span.end).max() else 0
}

pub spec fn Score.has(self, id: NoteId) -> Bool {
  id.line < @lines.size and id.index < @lines[id.line].notes.size
}

pub spec fn Score.sounds(self, id: NoteId, at: Int) -> Bool {
  @has(id) and @note(id).span.start <= at < @note(id).span.end
}

pub spec fn Score.overlap(self, a: NoteId, b: NoteId) -> Bool {
  @has(a) and @has(b) and @note(a).span.overlaps(@note(b).span)
}

// The second note comes straight after the first, with no rest between them.
pub spec fn Score.leads_into(self, a: NoteId, b: NoteId) -> Bool {
  @has(a)
    and @has(b)
    and a.line == b.line
    and a.index + 1 == b.index
    and @note(a).span.end == @note(b).span.start
}

// These are all the notes that are sounding at a time, from the highest line to the lowest.
pub spec fn Score.are_notes_at(self, heard: [NoteId], at: Int) -> Bool {
  (every id in heard { @sounds(id, at) })
    and (every id: NoteId {
      if @sounds(id, at) { heard.has(id) }
    })
    and every j in 0..heard.size {
      every i in 0..j { heard[i].line < heard[j].line }
    }
}

// Nothing has changed but the lines' notes.
pub spec fn Score.differs_only_in_notes(self, before: Score) -> Bool {
  @meter == before.meter
    and @chart == before.chart
    and @lines.size == before.lines.size
    and every index, now in @lines {
      was = before.lines[index]
      now.name == was.name and now.range == was.range and now.is_melody == was.is_melody
    }
}

// Nothing has changed but the notes of one line.
pub spec fn Score.differs_only_in(self, line: Size, before: Score) -> Bool {
  @differs_only_in_notes(before)
    and every index, now in @lines { index == line or now.notes == before.lines[index].notes }
}
