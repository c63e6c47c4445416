// Words the commands' answers, and the notes that go with them. A refusal is worded where it's
// found, in main.stet or in reading/.
import unicode
import ./basics/indexes
import ./basics/numbering { Choice, Numbering }
import ./counting/questions { Summary }
import ./hunting/hunt { Suspect }
import ./hunting/leads { Hint, Lead }
import ./hunting/narrowing { Proposal }
import ./planning/planner { Totals }
import ./reading/camera { Camera }

// The totals, and then the gaps that involve each setting.
pub fn summary(camera: Camera, counts: Summary) -> Text {
  allowed = counts.total - counts.forbidden
  totals: List<List<Text>> = [
    ["combinations of {counts.strength}", counts.total.with_commas()],
    ["forbidden", counts.forbidden.with_commas()],
    ["tried", (allowed - counts.gaps).with_commas()],
    ["gaps", counts.gaps.with_commas()],
    ["coverage", percentage(allowed - counts.gaps, allowed)],
  ]

  var by_setting: List<List<Text>> = [["setting", "gaps"]]
  for index, setting in camera.settings {
    by_setting.push([setting.name, counts.by_setting[index].with_commas()])
  }

  "{columns(totals)}\n\n{columns(by_setting)}"
}

fn columns(rows: [List<Text>]) -> Text { unicode.format_table(rows, [:left, :right]).trim_end() }

// Rounds down, so that 100.0% means that there are no gaps.
fn percentage(tried: Size, allowed: Size) -> Text {
  tenths = if allowed == 0 { 1000 } else { Int(i128(tried) * 1000 / allowed) }
  "{tenths / 10}.{tenths % 10}%"
}

test percentage {
  0, 7             => "0.0%"
  2, 3             => "66.6%"
  999_999, 1000000 => "99.9%"
  1 << 56, 1 << 56 => "100.0%"
  0, 0             => "100.0%"
}

// A combination's number, and then its settings and values.
pub fn numbered(camera: Camera, numbering: Numbering, number: Size) -> Text {
  "{number} {camera.describe(numbering.decode(number))}"
}

// The noun is for one of the things that are listed.
pub fn page_footer(page: Int, pages: Size, total: Size, noun: Str) -> Text {
  "page {page} of {pages}, {total.with_noun(noun, "{noun}s")} in all"
}

// The count is in a comment, so that the line can go in the log as it is.
pub fn planned_test(camera: Camera, choices: [Choice], closes: Size) -> Text {
  "{camera.describe(choices)}  # closes {closes}"
}

// Explains some gaps that the forbidden pairs rule out indirectly.
pub fn impossible(camera: Camera, choices: [Choice], gaps: Size) -> Text {
  tests = if choices.is_empty() {
    "every complete test"
  } else {
    "every complete test with {camera.describe(choices)}"
  }

  "{tests} has a forbidden pair, which leaves {gaps.with_noun("gap", "gaps")}"
}

pub fn plan_footer(totals: Totals) -> Text {
  tests = totals.tests.with_noun("test", "tests")
  "{tests} would close {totals.closed.with_noun("gap", "gaps")}"
}

pub fn impossible_in_all(gaps: Size) -> Text {
  "no complete test can close {gaps.with_noun("gap", "gaps")}"
}

pub fn suspect(camera: Camera, numbering: Numbering, found: Suspect) -> Text {
  "{numbered(camera, numbering, found.number)}  # failed {found.count}"
}

pub fn lead(camera: Camera, numbering: Numbering, found: Lead) -> Text {
  counts = "explains {indexes.count(found.explained)}, {found.look_alikes} alike"
  "{numbered(camera, numbering, found.number)}  # {counts}"
}

// This line can go in the log too.
pub fn proposed_test(camera: Camera, lead_number: Size, proposal: Proposal) -> Text {
  counts = "has {proposal.has} of {proposal.group_size}"
  "{camera.describe(proposal.choices)}  # lead {lead_number}, {counts}"
}

pub fn no_test(camera: Camera, numbering: Numbering, lead_number: Size) -> Text {
  named = numbered(camera, numbering, lead_number)
  "no new, complete and allowed test can narrow down lead {named}"
}

pub fn lower_strength(camera: Camera, hint: Hint) -> Text {
  reason = "no passed test has {camera.describe(hint.shorter)}"
  "lead {hint.lead}: {reason}, so try --strength {hint.shorter.size}"
}

pub fn no_suspect(file: Str, line: Size) -> Text {
  "{file}:{line}: this failed test has no suspect, so it may be flaky or need a higher --strength"
}
