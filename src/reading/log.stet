// Reads the completed tests, and keeps them as bits.
import masks
import ../basics/bits { Shift }
import ../basics/numbering { Choice }
import ./camera { BadLine, Camera, Problem, Setting, without_comment }
import ./labels { Labels }

// Bit i of `tests` says whether a bundle's ith test has this choice.
pub data Column { choice: Choice, tests: u64 }

// Up to 64 tests, as a column for each choice that any of them has.
pub type Bundle = List<Column>

pub spec fn has_choice(bundle: [Column], test: Int, choice: Int) -> Bool {
  any column in bundle { column.choice == choice and has_bit(column.tests, test) }
}

pub spec fn has_all(bundle: [Column], test: Int, choices: [Choice]) -> Bool {
  every choice in choices { has_choice(bundle, test, choice) }
}

// Whether one test has all of these choices.
pub spec fn is_tried(tests: [Bundle], choices: [Choice]) -> Bool {
  any bundle in tests {
    any test in 0..64 { has_all(bundle, test, choices) }
  }
}

// Looks for a test that has all of these choices. It's for a few combinations, of any size.
pub fn any_test_has(tests: [Bundle], choices: [Choice]) -> Bool {
  claim result == is_tried(tests, choices)

  tests.any(bundle => tests_having_all(bundle, choices) != 0)
}

fn tests_having_all(bundle: [Column], choices: [Choice]) -> u64 {
  claim every test in 0..64 { has_bit(result, test) == has_all(bundle, test, choices) }

  var tests = u64.max_value()
  for choice in choices { tests &= tests_having(bundle, choice) }

  tests
}

fn tests_having(bundle: [Column], choice: Choice) -> u64 {
  claim every test in 0..64 { has_bit(result, test) == has_choice(bundle, test, choice) }

  var tests: u64 = 0
  for column in bundle {
    if column.choice == choice { tests |= column.tests }
  }

  tests
}

// The word that begins a failed test's line.
const mark_word = "failed"

// Says that a line's test failed, and which bit of which bundle it is.
pub data Mark { line: Size, bundle: Size, test: Shift }

// Every completed test is in the bundles, whether it passed or failed.
pub data Log { tests: List<Bundle> = [], marks: List<Mark> = [], lines: Size = 0 }

// Adds the lines that come after this log's.
pub fn Log.append(edit self, take later: Log) {
  for mark in later.marks {
    @marks.push(Mark { ..mark, line: @lines + mark.line, bundle: @tests.size + mark.bundle })
  }

  @lines += later.lines
  @tests.append(take later.tests)
}

// The bundles, without the lines that are marked as failed.
pub fn Log.passed(self) -> List<Bundle> {
  var passed = copy @tests
  for mark in @marks {
    for edit column in passed[mark.bundle] { column.tests &= ~(u64(1) << mark.test) }
  }

  passed
}

// A line that's marked as failed, with its choices in order.
pub data FailedLine { line: Size, choices: List<Choice> }

pub fn Log.failed(self) -> List<FailedLine> {
  @marks.map(mark => {
    columns = @tests[mark.bundle].filter(column => (column.tests >> mark.test) & 1 == 1)
    FailedLine { line: mark.line, choices: columns.map(column => column.choice) }
  })
}

// What some lines of a log say. Lines are counted from the first of them.
pub type Piece = valid(Log) | mistake(BadLine)

// The parser loads this many bytes past the end of its lines, and ignores them.
pub const margin = 64

// Parses the lines that come before the text's margin.
pub fn parse(camera: Camera, labels: Labels, text: [u8]) -> Piece {
  parse_if_valid(camera, labels, text)
    else :mistake(first_mistake(camera, text[..text.size - margin]))
}

fn first_mistake(camera: Camera, lines: [u8]) -> BadLine {
  for index, line in lines.split('\n').list() {
    check_line(camera, line) catch problem { return BadLine { number: index + 1, problem } }
  }

  panic("a log with no mistake was refused")
}

fn check_line(camera: Camera, line: [u8]) {
  content = without_comment(line)
  choices = content[mark_size(content)..]
  if choices.words().has(mark_word.bytes) { fail Problem.misplaced_mark }
  _ = camera.parse_test(choices)
}

// How many bytes come before the choices of a failed test, or 0 if the line isn't one.
inline fn mark_size(content: [u8]) -> Size {
  rest = content.trim_start().strip_prefix(mark_word) else return 0
  has_choices = not rest.trim_start().is_empty()
  if has_choices and rest[0].is_space() { content.size - rest.size } else { 0 }
}

simd fn parse_if_valid(camera: Camera, labels: Labels, text: [u8]) -> Piece? {
  var bundles = List<Bundle>(), columns = List.filled(camera.setting_of.size, u64(0))
  var marks = List<Mark>(), spaces = List<Size>(), start = 0, lines = 0, tests = 0, choices = 0
  size = text.size - margin
  while start < size {
    line_end = start + text[start..size].find_or_end('\n')
    content = without_comment(text[start..line_end]) catch _ { return none }
    first = start + mark_size(content)
    if first > start {
      marks.push(Mark { line: lines + 1, bundle: bundles.size, test: tests })
    }

    count = find_spaces(text, first, start + content.size, edit spaces)
    added = try add_test(labels, text, first, spaces[..count], u64(1) << tests, edit columns)
    choices += added
    tests += Int(added > 0)
    lines += 1
    start = line_end + 1
    if tests == 64 or (tests > 0 and start >= size) {
      choices += add_defaults(camera, tests, edit columns)
      bundles.push(try bundle_if_valid(camera, columns, choices))
      columns.fill(0)
      (tests, choices) = (0, 0)
    }
  }

  :valid(Log { tests: bundles, marks, lines })
}

// Lists where the spaces in `start..end` are, and then `end` itself. Returns how many that makes.
simd fn find_spaces(text: [u8], start: Size, end: Size, edit spaces: List<Size>) -> Size {
  spaces.grow_to(end - start + 9, 0)
  var count = 0
  for at in start..end by 64 {
    block = text[at..at + 64]
    var found = masks.bitmask_x64(k => block[k].is_space()) & bits.low_bits(end - at), next = count
    count += found.count_ones()

    // Writing eight at a time, needed or not, saves most of the mispredicted branches.
    while next < count {
      edit eight = spaces[next..next + 8]
      for k in 0..8 {
        eight[k] = at + found.trailing_zeros()
        found = masks.clear_first_set_bit(found)
      }

      next += 8
    }
  }

  spaces[count] = end
  count + 1
}

// Sets the bit in the column of each label between the spaces, and returns how many there were.
simd fn add_test(
  labels: Labels,
  text: [u8],
  line_start: Size,
  spaces: [Size],
  bit: u64,
  edit columns: [u64],
) -> Size? {
  var guesses = [u32(0); 128], start = line_start, count = spaces.size
  for ends in spaces.chunks(128) {
    // Guessing in a loop of its own lets the processor work on many labels at once.
    var next = start
    for i, end in ends {
      guesses[i] = labels.guess(text, next, end)
      next = end + 1
    }

    for i, end in ends {
      if start < end {
        columns[try labels.find(text, start, end, guesses[i])] |= bit
      } else {
        count -= 1
      }

      start = end + 1
    }
  }

  count
}

// Whether a test gives no value for the setting.
spec fn leaves_out(columns: [u64], test: Int, setting: Setting) -> Bool {
  every choice, tests in columns {
    if setting.first <= choice < setting.end { not has_bit(tests, test) }
  }
}

// Gives the first `tests` tests the default of each setting that they leave out, and returns how
// many choices that added.
fn add_defaults(camera: Camera, tests: Size, edit columns: [u64]) -> Size {
  require columns.size == camera.setting_of.size

  claim every choice, setting in camera.setting_of {
    every test in 0..64 {
      is_added = test < tests
        and camera.defaults.get(setting) == choice
        and leaves_out(old columns, test, camera.settings[setting])
      has_bit(columns[choice], test) == (has_bit((old columns)[choice], test) or is_added)
    }
  }

  var count = 0
  for index, default in camera.defaults {
    invariant every choice, setting in camera.setting_of {
      every test in 0..64 {
        is_added = test < tests
          and not _rest.has(setting)
          and camera.defaults.get(setting) == choice
          and leaves_out(old columns, test, camera.settings[setting])
        has_bit(columns[choice], test) == (has_bit((old columns)[choice], test) or is_added)
      }
    }

    left_out = bits.low_bits(tests) & tests_leaving_out(columns, camera.settings[index])
    prove every test in 0..64 {
      leaves_out(columns, test, camera.settings[index])
        == leaves_out(old columns, test, camera.settings[index])
    }

    columns[default] |= left_out
    count += left_out.count_ones()
  }

  count
}

fn tests_leaving_out(columns: [u64], setting: Setting) -> u64 {
  claim every test in 0..64 { has_bit(result, test) == leaves_out(columns, test, setting) }

  var given: u64 = 0
  for choice in setting.first..setting.end {
    invariant every test in 0..64 {
      has_bit(given, test) == any other in setting.first..choice {
        other < columns.size and has_bit(columns[other], test)
      }
    }

    given |= columns[choice]
  }

  ~given
}

// Checks 64 tests at once for a forbidden pair, or a setting that's given twice.
inline fn bundle_if_valid(camera: Camera, columns: [u64], choice_count: Size) -> Bundle? {
  var bundle = Bundle(), count = 0, invalid: u64 = 0
  bundle.reserve(columns.count(tests => tests != 0))
  for setting in camera.settings {
    var given: u64 = 0
    for choice in setting.first..setting.end {
      tests = columns[choice]
      if tests == 0 { continue }
      var clashes = given
      for rival in camera.rivals[choice] { clashes |= columns[rival] }
      invalid |= tests & clashes
      given |= tests
      count += tests.count_ones()
      bundle.push(Column { choice, tests })
    }
  }

  // A label that a test repeats sets only one bit.
  if invalid == 0 and count == choice_count { bundle } else { none }
}
