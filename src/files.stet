// Reads the settings file and the log.
import cli
import io
import ./camera { Camera, without_comment }
import ./coverage { Coverage }
import ./numbering { Choice }

// The log is recorded this many tests at a time, so that it's never all in memory.
const batch_size = 1024

// A mistake in a file, with a message that says where it is.
pub data BadFile { message: Text }

pub fn read_camera(file: cli.File) -> Camera {
  var lines = List<List<u8>>()
  io.reader(file.path()).each_line(line => lines.push(copy line))
  Camera.parse(lines) catch e {
    fail BadFile { message: "{file.text()}:{e.number}: {e.problem}" }
  }
}

pub fn read_log(file: cli.FileOrDash, camera: Camera, strength: Size) -> Coverage {
  input = io.reader_or_stdin(file.path())
  var coverage = Coverage.new(camera, strength), batch = List<List<Choice>>(), line_number = 0
  input.each_line(line => {
    line_number += 1
    choices = camera.parse_test(without_comment(line)) catch problem {
      fail BadFile { message: "{file.text()}:{line_number}: {problem}" }
    }

    if choices.size >= strength { batch.push(choices) }
    if batch.size == batch_size {
      coverage.record(camera, batch)
      batch.clear()
    }
  })

  coverage.record(camera, batch)
  coverage
}
