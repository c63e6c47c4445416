import random
import ../testing/fixtures { bundles_of }

type Defaults = no_defaults | allowed | forbidden_together

// Its labels have every size up to 40 bytes, and many differ in a single byte.
fn sample_camera(edit rng: random.Rng, defaults: Defaults) -> Camera {
  var lines: List<Text> = ["a: x y", "b: x y", "failed: x y", "forbid a=x b=y"]
  for size in 1..=38 {
    changed = rng.below(size)
    lines.push("{"n".repeat(size)}: 1 2")
    lines.push("{"n".repeat(changed)}m{"n".repeat(size - changed - 1)}: 1 é")
  }

  if defaults is not :no_defaults {
    lines.push("default a=x failed=y")
    for size in 1..=38 {
      if rng.below(2) == 0 { lines.push("default {"n".repeat(size)}={1 + rng.below(2)}") }
    }
  }

  if defaults is :forbidden_together { lines.push("default b=y") }
  Camera.parse(lines.map(line => copy line.bytes))
}

fn sample_line(camera: Camera, edit rng: random.Rng) -> List<u8> {
  var choices = camera.settings.map(setting => setting.first + rng.below(2))
  choices.retain(choice => choice != 3 and rng.below(8) == 0)
  rng.shuffle(edit choices)
  var line = List<u8>()
  if not choices.is_empty() and rng.below(4) == 0 {
    line.extend(["failed ", "failed\t", " \tfailed  "][rng.below(3)])
  }

  for choice in choices {
    line.extend(camera.labels[choice])
    line.extend([" ", " ", "\t", " \t ", "\u{c}"][rng.below(5)])
  }

  if rng.below(2) == 0 { _ = line.pop() }
  if rng.below(8) == 0 { line.extend(" # a=z") }
  if rng.below(8) == 0 { line.extend(" \r ") }
  line
}

fn plain_line(camera: Camera, line: [u8]) -> (Bool, List<Choice>) {
  words = without_comment(line).words().list()
  has_failed = words.size > 1 and words[0] == "failed".bytes
  labels = words[Int(has_failed)..]
  if labels.has("failed".bytes) { fail Problem.misplaced_mark }
  (has_failed, camera.parse_test(labels.join(" ")))
}

// Parses one line at a time.
fn plain_parse(camera: Camera, text: [u8]) -> Piece {
  var lines = text.split('\n').list(), tests = List<List<Choice>>()
  if lines[lines.size - 1].is_empty() { _ = lines.pop() }
  var marks = List<Mark>()
  for index, line in lines {
    (has_failed, choices) = plain_line(camera, line) catch problem {
      return :mistake(BadLine { number: index + 1, problem })
    }

    if has_failed {
      marks.push(Mark { line: index + 1, bundle: tests.size / 64, test: tests.size % 64 })
    }

    if not choices.is_empty() { tests.push(choices) }
  }

  :valid(Log { tests: bundles_of(tests), marks, lines: lines.size })
}

type Damage =
  | intact
  | any_byte(u8)
  | carriage_return
  | hash
  | forbidden_pair
  | forbidden_with_default
  | repeated_label
  | second_value
  | mark_anywhere
  | mark_alone

test "a log is read, or refused, as it would be a line at a time" (
  seed: u64,
  damage: Damage,
  defaults: Defaults,
) {
  var rng = random.new(seed)
  camera = sample_camera(edit rng, defaults)
  var lines = List.filled_by(1 + rng.below(150), _ => sample_line(camera, edit rng))
  edit line = lines[rng.below(lines.size)]
  match damage {
    :intact => {}
    :any_byte(byte) => line.insert(rng.below(line.size + 1), byte)
    :carriage_return => line.insert(rng.below(line.size + 1), '\r')
    :hash => line.insert(rng.below(line.size + 1), '#')
    :forbidden_pair => line = "b=y a=x".bytes
    :forbidden_with_default => line = "b=y".bytes
    :repeated_label => line = "n=1 a=y n=1".bytes
    :second_value => line = "n=2 a=y n=1".bytes
    :mark_anywhere => {
      at = rng.below(line.size + 1)
      line = line[..at] + [" failed ", "failed"][rng.below(2)].bytes + line[at..]
    }
    :mark_alone =>
      line = ["failed", " failed \r", "failed# a=x", "failed # a=x"][rng.below(4)].bytes
  }

  text = lines.join("\n")
  expect parse(camera, Labels.new(camera), text + "a=x\n".repeat(16).bytes)
    == plain_parse(camera, text)
}
