// Defaults, in every command.
import random
import server/scenarios { CommandResult, run_command, write_file }
import ../testing/model
import ./machine { camera_with_iso, log_with_iso, prints, refusal, small_camera, with_files }

const camera_with_defaults = "{small_camera}iso: 100 800\ndefault format=jpeg flash=off\n"
const short_log = "mode=photo flash=on\nmode=video format=raw iso=800\n"

test "a test that leaves out a setting ran at its default" with scenarios {
  with_files(camera_with_defaults.bytes, short_log.bytes, () => {
    expect run_command("count camera log -k 2") == prints("""
      combinations of 2     24
      forbidden              1
      tried                  9
      gaps                  14
      coverage           39.1%

      setting  gaps
      mode        6
      format      7
      flash       6
      iso         9
      """)
  })
}

test "a blank line or a comment isn't a test of the defaults" with scenarios {
  settings =
    "default flash=off\n{small_camera}iso: 100 800\ndefault format=jpeg  # from the factory\n"
  with_files(settings.bytes, "# Monday\n\nformat=raw flash=on\n   \n".bytes, () => {
    expect run_command("list camera log -k 1") == CommandResult {
      stdout: "0 mode=photo\n1 mode=video\n2 format=jpeg\n4 flash=off\n6 iso=100\n7 iso=800\n",
      stderr: "page 1 of 1, 6 gaps in all\n",
    }
  })
}

test "a failed test has the defaults too, but failed alone is still a mistake" with scenarios {
  log = """
    mode=photo iso=100
    mode=video format=raw iso=100
    format=raw iso=800
    failed mode=video iso=800
    """
  with_files(camera_with_defaults.bytes, log.bytes, () => {
    expect run_command("suspects camera log -k 2") == CommandResult {
      stdout: """
        1 mode=video format=jpeg  # failed 1
        19 mode=video iso=800  # failed 1
        20 format=jpeg iso=800  # failed 1

        """,
      stderr: "page 1 of 1, 3 suspects in all\n",
    }

    write_file("log", "mode=photo\nfailed\n")
    expect run_command("count camera log")
      == refusal(1, "log:2: 'failed' has to begin a line, and be followed by the test's settings")
  })
}

test "a setting named default may have a default" with scenarios {
  with_files("default: a b\niso: 100 800\ndefault default=b\n".bytes, "iso=800\n".bytes, () => {
    expect run_command("list camera log -k 2") == CommandResult {
      stdout: "0 default=a iso=100\n1 default=b iso=100\n2 default=a iso=800\n",
      stderr: "page 1 of 1, 3 gaps in all\n",
    }
  })
}

test "try counts what logging the same short line would close" with scenarios {
  with_files(camera_with_defaults.bytes, short_log.bytes, () => {
    // Of its six pairs, the log has only mode=video flash=off.
    expect run_command("try camera log -k 2 mode=video iso=100") == prints("5")
    write_file("log", "{short_log}mode=video iso=100\n")
    expect run_command("count camera log -k 2").stdout.contains("gaps                   9\n")
  })
}

test "try's test has a default that the log's tests all wrote out" with scenarios {
  with_files("{camera_with_iso}default flash=off\n".bytes, log_with_iso.bytes, () => {
    expect run_command("try camera log mode=video format=jpeg iso=800") == prints("3")
    write_file("camera", "{camera_with_iso}default flash=on\n")
    expect run_command("try camera log mode=video iso=100")
      == refusal(2, "mode=video flash=on is a forbidden pair")
  })
}

test "a test can't have a forbidden pair by its defaults" with scenarios {
  problem = "mode=video flash=on is a forbidden pair"
  log = "# Monday\n\nmode=photo\nflash=off\n"
  with_files("{small_camera}default mode=video flash=on".bytes, log.bytes, () => {
    expect run_command("count camera log").exit_code == 0
    for line in ["mode=video", "flash=on", "format=raw"] {
      expect run_command("try camera log {line}") == refusal(2, problem)
      for mark in ["", "failed "] {
        expect run_command("count camera -", input: "{log}{mark}{line}")
          == refusal(1, "-:5: {problem}")
      }
    }
  })
}

test "a log with defaults gets the answers that it would in full, with none" (seed: u64)
    with scenarios {
  var rng = random.new(~seed)
  campaign = model.small_campaign(seed)
  defaults = campaign.random_defaults(edit rng)
  var short = "", full = ""
  for _ in 0..rng.below(10).pow(2) {
    given = campaign.random_test(edit rng).filter(_ => rng.below(2) == 0)
    choices = if given.is_empty() { given } else { campaign.in_full(given, defaults) }

    // Only a few logs keep a forbidden pair, since one is enough to have them refused.
    if not campaign.allows(choices) and rng.below(50) > 0 { continue }
    mark = if not given.is_empty() and rng.below(4) == 0 { "failed " } else { "" }
    short.add("{mark}{campaign.describe(given)}\n")
    full.add("{mark}{campaign.describe(choices)}\n")
  }

  files = "camera log -k {campaign.strength}"
  commands = [
    "count {files}",
    "count {files} --with s0=v0",
    "list {files} -n 1000",
    "fill {files}",
    "suspects {files} -n 1000",
    "leads {files}",
    "narrow {files}",
  ]

  proposed = campaign.describe(campaign.in_full([0], defaults))
  with_files(campaign.settings_file().bytes, full.bytes, () => {
    expected = commands.map(command => run_command(command))
    closes = run_command("try {files} {proposed}")

    lines = defaults.map(default => "default {campaign.describe([default])}\n")
    write_file("camera", "{lines.join("")}{campaign.settings_file()}")
    for log in [short, full] {
      write_file("log", log)
      expect commands.map(command => run_command(command)) == expected
      expect run_command("try {files} s0=v0") == closes
    }
  })
}

test "a second default, or an unknown one, is a mistake in the settings file" with scenarios {
  with_files("{camera_with_defaults}default iso=100 flash=off\n".bytes, short_log.bytes, () => {
    expect run_command("count camera log") == refusal(1, "camera:7: flash already has a default")
    write_file("camera", "{camera_with_defaults}default iso=200\n")
    expect run_command("count camera log") == refusal(1, "camera:7: iso has no value '200'")
  })
}

test "number and decode mean just the settings that they name, whatever the defaults"
    with scenarios {
  with_files(camera_with_defaults.bytes, [], () => {
    expect run_command("number camera mode=video iso=800 -k 2") == prints("19")
    expect run_command("decode camera 19 -k 2") == prints("mode=video iso=800")
  })
}
