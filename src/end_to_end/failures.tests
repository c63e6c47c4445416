// Failed tests in the log, and what `suspects` and `leads` say of them.
import random
import server/scenarios { CommandResult, run_command, write_file }
import ../testing/hunt_model
import ../testing/model
import ./machine {
  example_log, no_suspect, prints, refusal, small_camera, with_example, with_files,
}

// Two faults, where one test is logged twice.
fn with_two_faults(scene: fn()) {
  log = """
    mode=photo format=jpeg flash=off iso=100
    failed mode=video format=raw flash=off iso=100
    failed mode=video format=raw flash=off iso=800
    mode=video format=jpeg flash=off iso=800
    failed iso=100 flash=off format=raw mode=video  # Again, to be sure.
    failed mode=photo format=raw flash=on iso=800
    mode=photo format=raw flash=off
    """
  with_files("{small_camera}iso: 100 800\n".bytes, log.bytes, scene)
}

test "count takes a failed test as completed" with scenarios {
  with_two_faults(() => {
    expect run_command("count camera log -k 2") == prints("""
      combinations of 2     24
      forbidden              1
      tried                 21
      gaps                   2
      coverage           91.3%

      setting  gaps
      mode        0
      format      1
      flash       2
      iso         1
      """)
  })
}

test "suspects lists those in the most failed tests first" with scenarios {
  with_two_faults(() => {
    expect run_command("suspects camera log -k 2") == CommandResult {
      stdout: """
        3 mode=video format=raw  # failed 2
        21 format=raw iso=800  # failed 2
        8 mode=photo flash=on  # failed 1
        11 format=raw flash=on  # failed 1
        13 mode=video iso=100  # failed 1
        15 format=raw iso=100  # failed 1
        18 mode=photo iso=800  # failed 1
        23 flash=on iso=800  # failed 1

        """,
      stderr: "page 1 of 1, 8 suspects in all\n",
    }
  })
}

test "suspects is filtered and paged as list is" with scenarios {
  with_two_faults(() => {
    expect run_command("suspects camera log --with iso=800 --page-size 2 --page 2")
      == CommandResult {
        stdout: """
          27 format=raw flash=off iso=800  # failed 1
          28 mode=photo flash=on iso=800  # failed 1

          """,
        stderr: "page 2 of 3, 5 suspects in all\n",
      }

    expect run_command("suspects camera log -k 2 -w mode=video -w iso").stderr
      == "page 1 of 1, 1 suspect in all\n"
    expect run_command("suspects camera log -k 2 -n {Int.max_value()}").stdout.lines().size == 8
    expect run_command("suspects camera log -k 2 -n 4 -p 3") == refusal(2, "the last page is 2")
    expect run_command("suspects camera log -p {1 << 56} -n {1 << 56}")
      == refusal(2, "the last page is 1")
    expect run_command("suspects camera log -w zoom") == refusal(2, "there's no setting 'zoom'")
  })
}

test "suspects refuses a failed test with no settings" with scenarios {
  log = "failed mode=photo format=raw\nfailed  # Nobody wrote down the settings.\n"
  with_files(small_camera.bytes, log.bytes, () => {
    expect run_command("suspects camera log -k 2")
      == refusal(1, "log:2: 'failed' has to begin a line, and be followed by the test's settings")
  })
}

test "leads explains each failed test once" with scenarios {
  with_two_faults(() => {
    expect run_command("leads camera log -k 2") == prints("""
      3 mode=video format=raw  # explains 2, 0 alike
      8 mode=photo flash=on  # explains 1, 4 alike
      """)
  })
}

test "leads names a failed test that has no suspect, by its first failed line" with scenarios {
  log = """
    mode=photo format=jpeg flash=off
    # The next one fails only now and then.
    failed flash=off format=jpeg mode=photo
    failed mode=video format=raw flash=off
    """
  with_files(small_camera.bytes, log.bytes, () => {
    stdout = "3 mode=video format=raw  # explains 1, 2 alike\n"
    expect run_command("leads camera log -k 2")
      == CommandResult { exit_code: 3, stdout, stderr: "log:3: {no_suspect}\n" }

    // The last test is too short to have any combination.
    longer = "{log}\nfailed mode=photo format=jpeg flash=off\nfailed flash=on"
    expect run_command("leads camera - -k 2", input: longer)
      == CommandResult { exit_code: 3, stdout, stderr: "-:3: {no_suspect}\n-:6: {no_suspect}\n" }
  })
}

test "logging the same results again changes no suspect, count or lead" (seed: u64) with scenarios {
  var rng = random.new(~seed)
  results = hunt_model.with_faults(model.small_campaign(seed), 12, seed)
  var lines = results.log_file().lines().map(line => "{line}")
  strength = results.campaign.strength
  commands = ["suspects camera log -k {strength} -n 1000", "leads camera log -k {strength}"]
  with_files(results.campaign.settings_file().bytes, lines.join("\n").bytes, () => {
    before = commands.map(command => run_command(command))
    for line in lines.filter(_ => rng.below(2) == 0) {
      var words = line.words().map(word => "{word}")
      rng.shuffle(edit words[Int(words[0] == "failed")..])
      lines.insert(rng.below(lines.size + 1), words.join(" "))
    }

    write_file("log", lines.join("\n"))
    for index, command in commands {
      after = run_command(command)
      expect after.stdout == before[index].stdout and after.exit_code == before[index].exit_code
      expect after.stderr.lines().size == before[index].stderr.lines().size
    }
  })
}

test "with no failed tests, there's nothing to hunt" with scenarios {
  with_example(() => {
    expect run_command("suspects camera log")
      == CommandResult { stderr: "page 1 of 1, 0 suspects in all\n" }
    expect run_command("leads camera log") == CommandResult {}
    expect run_command("narrow camera log") == CommandResult {}
  })
}

test "marking tests as failed changes no count, page or plan" with scenarios {
  with_example(() => {
    marked = example_log.utf8_lossy().replace("\nmode=photo", "\nfailed mode=photo")
    for command in [
      "count camera -",
      "list camera -",
      "fill camera -",
      "try camera - -k 1 iso=100",
    ] {
      expect run_command(command, input: marked)
        == run_command(command, input: example_log.utf8_lossy())
    }
  })
}

test "the word failed is a mistake alone, or later in a line" with scenarios {
  with_example(() => {
    problem = "'failed' has to begin a line, and be followed by the test's settings"
    for line in ["failed", "failed  # No settings.", "iso=100 failed", "failed failed iso=100"] {
      expect run_command("count camera -", input: "failed iso=800\n{line}\n")
        == refusal(1, "-:2: {problem}")
    }

    expect run_command("count camera -", input: "failed mode=video flash=on")
      == refusal(1, "-:1: mode=video flash=on is a forbidden pair")
    expect run_command("try camera log failed iso=100")
      == refusal(2, "expected SETTING=VALUE, but found 'failed'")
  })
}
