import ./notation { parse_chart, parse_notes, parse_range, parse_slots }
import ./pitch { Scale, full_range }
import ./rules { Rule, Style }
import ./score { Line, Score }
import ./voice { Voice }

pub fn in_c(rules: [Rule]) -> Style { Style { scale: Scale.major(60), rules } }

pub fn score_of(lines: [Str], chart: Str = "") -> Score {
  Score {
    lines: lines.map(text => Line { name: "line", range: full_range, notes: parse_notes(text) }),
    chart: parse_chart(chart),
  }
}

pub fn melody(notes: Str) -> Voice { Voice.melody(parse_notes(notes)) }

pub fn alto(range: Str, slots: Str) -> Voice {
  Voice("alto", parse_range(range), parse_slots(slots))
}
