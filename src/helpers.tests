import ./notation { parse_notes }
import ./pitch { Scale, full_range }
import ./rules { Rule, Style }
import ./score { Line, Score }

pub fn in_c(rules: [Rule]) -> Style { Style { scale: Scale.major(60), rules } }

pub fn score_of(lines: [Str]) -> Score {
  Score {
    lines: lines.map(text => Line { name: "line", range: full_range, notes: parse_notes(text) }),
  }
}
