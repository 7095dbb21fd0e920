// A beam search, which grows the voices a note at a time and keeps the cheapest versions.
//
// A version remembers only the pitches that later checks will read. Two that agree on those have
// the same future, so only the cheaper is kept. That stops near copies from filling the beam, and
// makes the search exact whenever the beam has room for all the rest.

import ./chart { Chart }
import ./checks { Check, Verdict }
import ./marking { range_rule }
import ./meter { Meter }
import ./pitch { Pitch }
import ./plan { Plan }
import ./rules { Rule, Style }
import ./score { NoteId }
import ./voice { Voice }

pub type BeamWidth = Size where it >= 1

// The cheapest version has a choice for each note that it placed, line by line. An open slot's is
// an index into its palette, and not a pitch, so that the search needs no proof (see chosen_line).
pub data Found { choices: List<List<Size>>, stop: Stop? }

// The note that no version could place.
pub data Stop { note: NoteId, blockers: List<Blocker>, is_certain: Bool }

// A hard rule, and how many tries it stopped. A try is one version with one pitch, and may break
// several rules.
pub data Blocker { rule: Text, tries: Int }

// No rule comes before one that stopped more tries.
pub spec fn is_worst_first(blockers: [Blocker]) -> Bool {
  every i in 1..blockers.size { blockers[i - 1].tries >= blockers[i].tries }
}

pub fn search(
  voices: [Voice],
  meter: Meter,
  chart: Chart,
  style: Style,
  width: BeamWidth,
) -> Found {
  claim if result.stop is some(stop) { is_worst_first(stop.blockers) }

  plan = Plan(voices, meter, chart, style)
  var beam = Beam { plan, style, width, columns: List.filled(plan.steps.size, Size(0)) }
  for step in plan.steps {
    pitches: List<Pitch> = if step.pin is some(pin) {
      [pin]
    } else {
      chart.palette(step.at, style.scale, voices[step.note.line].range)
    }

    continuations = beam.continuations(pitches)
    if continuations.is_empty() {
      stop = Stop {
        note: step.note,
        blockers: beam.blockers(pitches),
        is_certain: not beam.has_overflowed,
      }

      return Found { choices: beam.best_choices(voices.size), stop }
    }

    beam.advance(continuations, pitches)
  }

  Found { choices: beam.best_choices(voices.size), stop: none }
}

// The debts are the clashes and foreign notes that will break a hard rule unless later notes
// resolve them.
data Cost { penalty: Int = 0, debts: Int = 0 }

// It has one pitch for each of the beam's remembered steps.
data Version { cost: Cost, pitches: List<Pitch> }

// A version, by its index in the beam, and the index of the pitch that it goes on with.
data Link { version: Size, choice: Size }

data Continuation { link: Link, cost: Cost }

type Beam {
  plan: read Plan,
  style: read Style,
  width: BeamWidth,

  // The cheapest comes first.
  versions: List<Version> = [Version { cost: Cost {}, pitches: [] }],

  // The steps whose pitches are still needed. `columns[step]` is such a step's index in this list.
  remembered: List<Size> = [],
  columns: List<Size>,

  // For each step that's done, where each of its versions came from.
  trail: List<List<Link>> = [],

  // Whether a version has ever been dropped for lack of room.
  has_overflowed: Bool = false,
}

// The index of the step that's being taken.
fn Beam.now(self) -> Size { @trail.size }

// Returns the ways to take this step that break no hard rule.
fn Beam.continuations(self, pitches: [Pitch]) -> List<Continuation> {
  var continuations = List<Continuation>()
  for index, version in @versions {
    for choice, pitch in pitches {
      cost = @cost_with(version, pitch) else continue
      continuations.push(Continuation { link: Link { version: index, choice }, cost })
    }
  }

  continuations
}

// Returns none if the pitch breaks a hard rule.
fn Beam.cost_with(self, version: Version, pitch: Pitch) -> Cost? {
  var cost = version.cost
  is_allowed = @all_changes(version, pitch, (rule, was, now) => {
    match rule.severity {
      :hard => {
        if now == :broken { return false }
        cost.debts += Int(now == :pending) - Int(was == :pending)
      }
      :soft(penalty) => if now == :broken { cost.penalty += penalty }
    }

    true
  })

  if is_allowed { cost } else { none }
}

// Returns the hard rules that stop this step, starting with the one that stops the most tries.
fn Beam.blockers(self, pitches: [Pitch]) -> List<Blocker> {
  claim is_worst_first(result)

  // There was nothing to try, since the range has no pitch that an open note may take here.
  if pitches.is_empty() { return [Blocker { rule: range_rule, tries: 0 }] }

  var counts = Map<Text, Int>()
  for version in @versions {
    for pitch in pitches {
      for name in @hard_rules_broken(version, pitch) { counts.increment(name) }
    }
  }

  counts.map((rule, tries) => Blocker { rule, tries }).sorted_by(blocker => -blocker.tries)
}

fn Beam.hard_rules_broken(self, version: Version, pitch: Pitch) -> Set<Text> {
  var names = Set<Text>()
  _ = @all_changes(version, pitch, (rule, _, now) => {
    if rule.severity is :hard and now == :broken { names.add(rule.name) }
    true
  })

  names
}

// Visits each check whose verdict this pitch would change, until `visit` returns false. It's given
// the rule and the verdicts before and after, where a check counts as kept until it falls due.
fn Beam.all_changes(
  self,
  version: Version,
  pitch: Pitch,
  visit: fn(Rule, Verdict, Verdict) -> Bool,
) -> Bool {
  step = @plan.steps[@now()]
  for index in step.checks {
    check = @plan.checks[index]
    now = @verdict(check, version, pitch)
    if now != :kept and not visit(@style.rules[check.rule], :kept, now) { return false }
  }

  for index in step.rechecks {
    check = @plan.checks[index]
    (was, now) = (@verdict(check, version, none), @verdict(check, version, pitch))
    if now != was and not visit(@style.rules[check.rule], was, now) { return false }
  }

  true
}

// `pitch` is this step's, or none for the verdict before it.
fn Beam.verdict(self, check: Check, version: Version, pitch: Pitch?) -> Verdict {
  check.verdict(@style, id => {
    step = @plan.step_of(id)
    if @plan.steps[step].pin is some(pin) { return pin }
    if step < @now() { return version.pitches[@columns[step]] }
    if step == @now() { pitch } else { none }
  })
}

// Ends this step. Most of the beam goes to the cheapest continuations. The last quarter goes to
// those with the fewest debts, or else the cheap ones might all be counting on a resolution that
// turns out to be impossible.
fn Beam.advance(edit self, take continuations: List<Continuation>, pitches: [Pitch]) {
  now = @now()
  @remembered.push(now)
  @remembered.retain(step => @plan.steps[step].needed_until > now)

  var kept = Map<List<Pitch>, Continuation>()
  continuations.sort_by_int(continuation => continuation.cost.penalty)
  var rest = continuations.split_off(@keep(edit kept, continuations, pitches, @width - @width / 4))
  rest.sort_by_int(continuation => continuation.cost.debts)
  if @keep(edit kept, rest, pitches, @width) < rest.size { @has_overflowed = true }

  for column, step in @remembered { @columns[step] = column }
  @versions =
    kept.map((recent, continuation) => Version { cost: continuation.cost, pitches: recent })
  @trail.push(kept.map((_, continuation) => continuation.link))
}

// Keeps the first continuation for each list of remembered pitches, until `room` are kept. Returns
// how many of the continuations it got through.
fn Beam.keep(
  self,
  edit kept: Map<List<Pitch>, Continuation>,
  continuations: [Continuation],
  pitches: [Pitch],
  room: Size,
) -> Size {
  for index, continuation in continuations {
    Link { version, choice } = continuation.link
    recent = @remembered.map(step => {
      if step == @now() { pitches[choice] } else { @versions[version].pitches[@columns[step]] }
    })

    if kept.has(recent) { continue }
    if kept.size == room { return index }
    kept[recent] = continuation
  }

  continuations.size
}

fn Beam.best_choices(self, line_count: Size) -> List<List<Size>> {
  var choices = List.filled(line_count, List<Size>()), version: Size = 0
  for step, links in reverse @trail {
    choices[@plan.steps[step].note.line].push(links[version].choice)
    version = links[version].version
  }

  for edit line in choices { line.reverse() }
  choices
}
