// Reads the settings file and the log.
import cli
import io
import ./camera { Camera, without_comment }
import ./coverage { Coverage }
import ./log { Bundle }
import ./numbering { Choice, Numbering }

// A mistake in a file, with a message that says where it is.
pub data BadFile { message: Text }

pub fn read_camera(file: cli.File) -> Camera {
  var lines = List<List<u8>>()
  io.reader(file.path()).each_line(line => lines.push(copy line))
  Camera.parse(lines) catch e {
    fail BadFile { message: "{file.text()}:{e.number}: {e.problem}" }
  }
}

pub fn read_log(file: cli.FileOrDash, camera: Camera, strength: Size) -> Coverage {
  input = io.reader_or_stdin(file.path())
  _ = Numbering.new(camera.setting_of, strength)  // Refuse a strength before reading a long log.
  var tests = List<Bundle>(), batch = List<List<Choice>>(), line_number = 0
  input.each_line(line => {
    line_number += 1
    choices = camera.parse_test(without_comment(line)) catch problem {
      fail BadFile { message: "{file.text()}:{line_number}: {problem}" }
    }

    if choices.size >= strength { batch.push(choices) }
    if batch.size == 64 {
      tests.push(log.bundle_of(batch))
      batch.clear()
    }
  })

  tests.push(log.bundle_of(batch))
  Coverage.new(camera, tests, strength)
}
