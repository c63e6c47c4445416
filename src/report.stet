// The text that the commands print.
import parallel
import unicode
import ./camera { Camera }
import ./gaps { Gaps }
import ./numbering { Choice }

// The totals, and then the gaps that involve each setting.
pub fn summary(camera: Camera, gaps: Gaps) -> Text {
  total = gaps.numbering.total()
  allowed = total - gaps.forbidden
  open = gaps.count([])
  totals: List<List<Text>> = [
    ["combinations of {gaps.numbering.strength}", total.with_commas()],
    ["forbidden", gaps.forbidden.with_commas()],
    ["tried", (allowed - open).with_commas()],
    ["gaps", open.with_commas()],
    ["coverage", percentage(allowed - open, allowed)],
  ]

  by_setting = parallel.map(camera.settings, setting => {
    count = gaps.count([setting.span()])
    row: List<Text> = [setting.name, count.with_commas()]
    row
  })

  heading: List<List<Text>> = [["setting", "gaps"]]
  "{columns(totals)}\n\n{columns(heading + by_setting)}"
}

// Explains some gaps that the forbidden pairs rule out indirectly.
pub fn impossible(camera: Camera, choices: [Choice], gaps: Size) -> Text {
  tests = if choices.is_empty() {
    "every complete test"
  } else {
    "every complete test with {camera.describe(choices)}"
  }

  "{tests} has a forbidden pair, which leaves {gaps.with_noun("gap", "gaps")}"
}

fn columns(rows: [List<Text>]) -> Text { unicode.format_table(rows, [:left, :right]).trim_end() }

// Rounds down, so that 100.0% means that there are no gaps.
fn percentage(tried: Size, allowed: Size) -> Text {
  tenths = if allowed == 0 { 1000 } else { Int(i128(tried) * 1000 / allowed) }
  "{tenths / 10}.{tenths % 10}%"
}

test percentage {
  0, 7             => "0.0%"
  2, 3             => "66.6%"
  999_999, 1000000 => "99.9%"
  1 << 56, 1 << 56 => "100.0%"
  0, 0             => "100.0%"
}
