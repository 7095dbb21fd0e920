// Works out the order in which the search places notes, and which checks fall due at each one.

import ./chart { Chart }
import ./checks { Check, all_checks }
import ./meter { Meter, Tick }
import ./pitch { Pitch }
import ./rules { Style }
import ./score { NoteId, Score }
import ./voice { Voice }

// The placing of one note.
pub data Step {
  note: NoteId,
  at: Tick,
  pin: Pitch?,

  // The checks whose fault can first be seen here, as indexes into the plan's.
  checks: List<Size> = [],

  // The earlier checks that this note might break, by spoiling an excuse or doubling a leading
  // note.
  rechecks: List<Size> = [],

  // The last step that reads this note's pitch.
  needed_until: Size = 0,
}

pub type Plan {
  pub readonly steps: List<Step>,
  pub readonly checks: List<Check>,
  step_indexes: List<List<Size>>,
}

pub fn Plan.new(voices: [Voice], meter: Meter, chart: Chart, style: Style) -> Plan {
  steps = steps_in_order(voices)
  var step_indexes = voices.map(_ => List<Size>())
  for index, step in steps { step_indexes[step.note.line].push(index) }

  // The checks depend on the rhythms and the chart alone, so any pitch can stand in for an open
  // slot's.
  draft = Score { lines: voices.map(voice => voice.line(_ => voice.range.low)), meter, chart }
  var plan = Plan { steps, checks: all_checks(draft, style), step_indexes }

  // Most pitches break a hard rule, and then the soft ones needn't be tried.
  plan.checks.sort_by(check => style.rules[check.rule].severity is not :hard)
  for index in 0..plan.checks.size { plan.schedule(index, style) }
  plan
}

pub fn Plan.step_of(self, id: NoteId) -> Size { @step_indexes[id.line][id.index] }

// Of the notes that start together, the melody's comes first, so that a pin which conflicts with it
// takes the blame. Then come the other pins, and then the open slots, from the bass up.
fn steps_in_order(voices: [Voice]) -> List<Step> {
  var steps = List<Step>()
  for line, voice in voices {
    for index, slot in voice.slots {
      pin: Pitch? = if slot is :pinned(note) { note.pitch } else { none }
      steps.push(Step { note: NoteId { line, index }, at: slot.span().start, pin })
    }
  }

  steps.sort_by(step => {
    (step.at, not voices[step.note.line].is_melody, step.pin is none, -step.note.line)
  })

  steps
}

fn Plan.schedule(edit self, index: Size, style: Style) {
  check = @checks[index]
  due = @due_step(check, style)
  read_steps = @open_steps(check.notes + check.excuses.notes())
  last_due = max(due, read_steps.last() else due)

  @steps[due].checks.push(index)
  for step in read_steps {
    if step > due { @steps[step].rechecks.push(index) }
    @steps[step].needed_until = max(@steps[step].needed_until, last_due)
  }
}

// A pinned note is known from the start, so a check falls due with the last of its open notes. That
// steers the versions toward a pin before they get there.
fn Plan.due_step(self, check: Check, style: Style) -> Size {
  var steps = check.notes.map(id => @step_of(id))
  steps.sort()
  open = steps.filter(step => @steps[step].pin is none)
  due = if style.rules[check.rule].forbids is :with_chord(:doubled_leading_note) {
    // Any two of the notes can make this fault. If no two pins do, each open note is tried in turn.
    leading_pins =
      steps.filter(step => @steps[step].pin is some(pin) and style.scale.is_leading_note(pin))
    leading_pins.get(1) else open.first()
  } else {
    open.last()
  }

  due else steps.last() else panic("a check has notes")
}

// Returns the steps that choose a pitch for one of these notes, in order.
fn Plan.open_steps(self, notes: [NoteId]) -> List<Size> {
  var steps = notes.map(id => @step_of(id)).filter(step => @steps[step].pin is none)
  steps.sort()
  steps.dedup()
  steps
}
