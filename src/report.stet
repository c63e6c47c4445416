// The text that the commands print.
import unicode
import ./basics/numbering { Choice }
import ./counting/questions { Summary }
import ./reading/camera { Camera }

// The totals, and then the gaps that involve each setting.
pub fn summary(camera: Camera, counts: Summary) -> Text {
  allowed = counts.total - counts.forbidden
  totals: List<List<Text>> = [
    ["combinations of {counts.strength}", counts.total.with_commas()],
    ["forbidden", counts.forbidden.with_commas()],
    ["tried", (allowed - counts.gaps).with_commas()],
    ["gaps", counts.gaps.with_commas()],
    ["coverage", percentage(allowed - counts.gaps, allowed)],
  ]

  var by_setting: List<List<Text>> = [["setting", "gaps"]]
  for index, setting in camera.settings {
    by_setting.push([setting.name, counts.by_setting[index].with_commas()])
  }

  "{columns(totals)}\n\n{columns(by_setting)}"
}

// Explains some gaps that the forbidden pairs rule out indirectly.
pub fn impossible(camera: Camera, choices: [Choice], gaps: Size) -> Text {
  tests = if choices.is_empty() {
    "every complete test"
  } else {
    "every complete test with {camera.describe(choices)}"
  }

  "{tests} has a forbidden pair, which leaves {gaps.with_noun("gap", "gaps")}"
}

fn columns(rows: [List<Text>]) -> Text { unicode.format_table(rows, [:left, :right]).trim_end() }

// Rounds down, so that 100.0% means that there are no gaps.
fn percentage(tried: Size, allowed: Size) -> Text {
  tenths = if allowed == 0 { 1000 } else { Int(i128(tried) * 1000 / allowed) }
  "{tenths / 10}.{tenths % 10}%"
}

test percentage {
  0, 7             => "0.0%"
  2, 3             => "66.6%"
  999_999, 1000000 => "99.9%"
  1 << 56, 1 << 56 => "100.0%"
  0, 0             => "100.0%"
}
