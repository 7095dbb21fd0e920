// Short ways for tests to build styles, scores and voices, and to read what comes back.

import ./compose { Options, compose }
import ./notation { format_notes, parse_chart, parse_notes, parse_range, parse_slots }
import ./pitch { Scale, full_range }
import ./rules { Rule, Style }
import ./score { Line, Score }
import ./voice { Voice }

pub fn in_c(rules: [Rule]) -> Style { Style { scale: Scale.major(60), rules } }

pub fn score_of(lines: [Str], chart: Str = "") -> Score {
  Score {
    lines: lines.map(text => Line { name: "line", range: full_range, notes: parse_notes(text) }),
    chart: parse_chart(chart),
  }
}

pub fn melody(notes: Str) -> Voice { Voice.melody(parse_notes(notes)) }

pub fn voice_in(name: Str, range: Str, slots: Str) -> Voice {
  Voice(name, parse_range(range), parse_slots(slots))
}

pub fn written(score: Score) -> List<Text> {
  score.lines.map(line => format_notes(line.notes, :sharps))
}

// Composes the voices and writes out their lines, or returns none for a dead end.
pub fn lines_for(voices: [Voice], style: Style, options: Options = Options {}) -> List<Text>? {
  :arranged(arrangement) = compose(voices, style, options) else return none
  written(arrangement.score)
}
