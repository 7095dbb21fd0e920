import random
import ./helpers { in_c, melody, voice }
import ./model
import ./notation { format_notes }
import ./rules { Rule }
import ./samples
import ./textbook { textbook_style }

fn written(score: Score) -> List<Text> {
  score.lines.map(line => format_notes(line.notes, :sharps))
}

fn lines_for(voices: [Voice], style: Style, options: Options = Options {}) -> List<Text>? {
  :arranged(arrangement) = compose(voices, style, options) else return none
  written(arrangement.score)
}

const steps_only = Rule.hard("leap", :in_line(:move_over(2)))

test "a voice finds its way between pinned notes" {
  expect lines_for([voice("C3 C5", "? ? ? F4")], in_c([
    steps_only,
    Rule.soft("repeat", 1, :in_line(:move_by([0]))),
  ])) == ["C4 D4 E4 F4"]
  expect lines_for([voice("C3 C5", "G4 ?:2 ? r:1 C#3")], in_c([steps_only]))
    == ["G4 F4:2 E4 r:1 C#3"]
}

test "a note that is held into a clash has to resolve" {
  voices = [voice("G4 G5", "r:2 C5:4 ?:2"), melody("E4:4 D4")]
  expect lines_for(voices, textbook_style(Scale.major(60))) == ["r:2 C5:4 B4:2", "E4:4 D4"]
}

test "nothing to write is no failure" {
  expect lines_for([], in_c([])) == []
  expect lines_for([melody(""), voice("C3 C4", "r")], textbook_style(Scale.major(60))) == ["", ""]
}

const unlimited = Options { beam_width: 1_000_000 }

test "a beam with room for every version finds the cheapest, if any is legal" (seed: u64) {
  var rng = random.new(seed)
  (voices, style) = (samples.few_choices(edit rng), samples.style(edit rng))
  meter = samples.meter(edit rng)
  costs = model.every_score(voices, meter, style).filter_map(score => model.cost(score, style))
  match compose(voices, style, Options { ..unlimited, meter }) {
    :arranged(arrangement) => expect costs.min() == arrangement.marks.penalty()
    :dead_end(_) => expect costs.is_empty()
  }
}
