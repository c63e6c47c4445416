// `narrow`, and the hint for a lower strength that it shares with `leads`.
import random
import server/scenarios { CommandResult, run_command, write_file }
import ../testing/hunt_model
import ../testing/model { Campaign }
import ./machine {
  example_camera, example_log, no_suspect, prints, small_camera, with_campaign, with_example,
  with_files,
}

test "narrow proposes a test that has only some of a lead's group" with scenarios {
  log = "failed mode=video format=raw flash=off\nmode=photo format=raw flash=off\n"
  with_files(small_camera.bytes, log.bytes, () => {
    stdout = "mode=video format=jpeg flash=off  # lead 3, has 1 of 2\n"
    expect run_command("narrow camera log -k 2") == CommandResult { stdout }
    expect run_command("narrow camera - -k 2", input: "{log}failed mode=photo format=raw")
      == CommandResult { exit_code: 3, stdout, stderr: "-:3: {no_suspect}\n" }
  })
}

test "narrow names a lead that has no new test, and goes on" with scenarios {
  log = """
    failed mode=video format=raw flash=off
    mode=photo format=raw flash=off
    mode=video format=jpeg flash=off
    failed mode=photo format=jpeg flash=on
    mode=photo flash=on
    mode=photo format=jpeg
    """
  with_files(small_camera.replace("photo video", "photo video burst").bytes, log.bytes, () => {
    expect run_command("narrow camera log -k 2") == CommandResult {
      exit_code: 3,
      stdout: "mode=burst format=jpeg flash=on  # lead 14, has 1 of 1\n",
      stderr: "no new, complete and allowed test can narrow down lead 4 mode=video format=raw\n",
    }
  })
}

// What `narrow` said each time, and the log with all of its tests but the last.
data Advice { halvings: List<CommandResult>, check: CommandResult, log: Text }

// Logs the first test that `narrow` proposes, and asks again, until that's the check of a lead. A
// test fails if it has all of the fault's labels.
fn follow_narrow(strength: Size, take log: Text, fault: Str, most_halvings: Size) -> Advice {
  var halvings = List<CommandResult>()
  for _ in 0..=most_halvings {
    next = run_command("narrow camera - -k {strength}", input: log)
    proposed = next.stdout.lines()[0]
    if proposed.ends_with(" of 1") { return Advice { halvings, check: next, log } }
    has_failed = fault.words().all(label => proposed.words().has(label))
    log.add(if has_failed { "failed {proposed}\n" } else { "{proposed}\n" })
    halvings.push(next)
  }

  panic("the hunt took over {most_halvings} rounds")
}

test "the README's hunt finds its fault" with scenarios {
  with_example(() => {
    failed = "failed mode=video format=raw flash=off shutter=electronic iso=100"
    advice = follow_narrow(2, "{example_log.utf8_lossy()}{failed}\n", "format=raw iso=100", 2)
    expect advice.halvings == [
      prints("mode=photo format=raw flash=off shutter=electronic iso=100  # lead 5, has 2 of 4"),
      prints("mode=burst format=jpeg flash=off shutter=electronic iso=100  # lead 34, has 1 of 2"),
    ]

    expect advice.check
      == prints("mode=burst format=raw flash=on shutter=mechanical iso=100  # lead 34, has 1 of 1")
    expect run_command("leads camera - -k 2", input: "{advice.log}failed {advice.check.stdout}")
      == prints("34 format=raw iso=100  # explains 3, 0 alike")
  })
}

test "a hunt among scene presets takes at most 15 rounds, wherever manual is listed"
    with scenarios {
  var scenes = List.filled_by(16, scene => "{scene}")
  scenes.insert(each(16, 7, 0), "manual")
  var settings = "scene: {scenes.join(" ")}\n", log = "failed scene=0"
  for i in 1..=30 {
    settings.add("s{i}: 0 1 2\n")
    log.add(" s{i}=0")
  }

  for i in 1..=each(30, 25) {
    for scene in 0..16 {
      for value in 0..3 {
        if value != scene * i % 31 % 3 { settings.add("forbid scene={scene} s{i}={value}\n") }
      }
    }
  }

  with_files(settings.bytes, [], () => {
    advice = follow_narrow(3, "{log}\n", "s6=0 s14=0 s22=0", 15)
    lead = run_command("leads camera -", input: advice.log).stdout
    expect lead.contains(" s6=0 s14=0 s22=0  # ") and lead.ends_with(", 0 alike\n")
  })
}

test "a lead that may have an innocent setting suggests a lower strength" with scenarios {
  failures = """
    failed mode=video format=raw flash=off shutter=electronic iso=100
    failed mode=photo format=raw flash=off shutter=electronic iso=100
    mode=burst format=jpeg flash=off shutter=electronic iso=100
    failed mode=burst format=raw flash=off shutter=mechanical iso=100
    """
  with_files(example_camera, example_log + failures.bytes, () => {
    stderr = "lead 54: no passed test has format=raw iso=100, so try --strength 2\n"
    expect run_command("leads camera log") == CommandResult {
      stdout: "54 format=raw flash=off iso=100  # explains 3, 0 alike\n",
      stderr,
    }

    narrowed = run_command("narrow camera log")
    expect narrowed.exit_code == 0 and narrowed.stderr == stderr

    // A passed test counts even if it has fewer settings than the strength.
    write_file("log", example_log + "{failures}\nformat=raw iso=100".bytes)
    expect run_command("leads camera log")
      == prints("54 format=raw flash=off iso=100  # explains 3, 0 alike")
  })
}

const four_switches = "a: off on\nb: off on\nc: off on\nd: off on\n"

const three_on_fail = """
  failed a=off b=on c=on d=on
  failed a=on b=off c=on d=on
  failed a=on b=on c=off d=on
  failed a=on b=on c=on d=off
  """

const both_hints = """
  lead 3: no passed test has a=on, so try --strength 1
  lead 23: no passed test has c=on, so try --strength 1

  """

test "a hint names its lead's lowest combination that no test passed, even by a default"
    with scenarios {
  with_files(four_switches.bytes, three_on_fail.bytes, () => {
    stdout = "3 a=on b=on  # explains 2, 0 alike\n23 c=on d=on  # explains 2, 0 alike\n"
    expect run_command("leads camera log -k 2") == CommandResult { stdout, stderr: both_hints }

    write_file("camera", "{four_switches}default a=on")
    write_file("log", "{three_on_fail}\nd=off")
    expect run_command("leads camera log -k 2")
      == CommandResult { stdout, stderr: both_hints.replace("a=on", "b=on") }
  })
}

test "a lead that has no new test still gets its hint" with scenarios {
  with_files("a: off on\nb: off on\n".bytes, "a=on b=off\nfailed a=on b=on\n".bytes, () => {
    expect run_command("narrow camera log -k 2") == CommandResult {
      exit_code: 3,
      stderr: """
        no new, complete and allowed test can narrow down lead 3 a=on b=on
        lead 3: no passed test has b=on, so try --strength 1

        """,
    }
  })
}

test "two opposite failures each get a test with half of their group" with scenarios {
  log = "failed a=off b=off c=off d=off\nfailed a=on b=on c=on d=on\n"
  with_files(four_switches.bytes, log.bytes, () => {
    expect run_command("narrow camera log -k 2") == prints("""
      a=on b=off c=off d=off  # lead 0, has 3 of 6
      a=off b=on c=on d=on  # lead 3, has 3 of 6
      """)
  })
}

test "a lead's check has no other lead, earlier or later" with scenarios {
  with_files(four_switches.bytes, three_on_fail.bytes, () => {
    expect run_command("narrow camera log -k 2") == CommandResult {
      stdout: """
        a=on b=on c=off d=off  # lead 3, has 1 of 1
        a=off b=off c=on d=on  # lead 23, has 1 of 1

        """,
      stderr: both_hints,
    }
  })
}

test "a lead's check avoids another before it prefers a value, and is proposed if it can't"
    with scenarios {
  log = """
    a=on b=off c=off d=off
    a=off b=on c=off d=off
    a=off b=off c=on d=off
    a=off b=off c=off d=on
    failed a=on b=on c=off d=off
    failed a=off b=off c=on d=on
    """
  with_files(four_switches.bytes, log.bytes, () => {
    expect run_command("narrow camera log -k 2") == prints("""
      a=on b=on c=on d=off  # lead 3, has 1 of 1
      a=on b=off c=on d=on  # lead 23, has 1 of 1
      """)

    // Now the only new test that has either lead has both.
    expect run_command("narrow camera - -k 2", input: "{log}\n{three_on_fail}") == prints("""
      a=on b=on c=on d=on  # lead 3, has 1 of 1
      a=on b=on c=on d=on  # lead 23, has 1 of 1
      """)
  })
}

test "leads and narrow suggest a lower strength just where the model does" (seed: u64)
    with scenarios {
  for results in hunt_model.crowded_samples(seed) {
    with_files(results.campaign.settings_file().bytes, results.log_file().bytes, () => {
      for command in ["leads", "narrow"] {
        notes = run_command("{command} camera log -k {results.campaign.strength}").stderr
        expect notes.lines().filter(line => line.starts_with("lead ")).join("\n")
          == results.hints().join("\n")
      }
    })
  }
}

test "a hunt at too high a strength never ends on a lead without a warning" (seed: u64)
    with scenarios {
  var rng = random.new(seed)
  setting_of = model.settings_of_choices(List.filled(6, 3))
  campaign = Campaign { setting_of, strength: 2 + rng.below(3), pairs: [], tests: [] }
  var failed = List.filled_by(6, setting => Size(3 * setting + rng.below(3)))
  rng.shuffle(edit failed)
  fault = campaign.describe(failed[..1 + rng.below(campaign.strength - 1)])
  with_campaign(campaign, () => {
    advice = follow_narrow(campaign.strength, "failed {campaign.describe(failed)}\n", fault, 9)
    expect advice.check.stderr.ends_with("so try --strength {campaign.strength - 1}\n")
  })
}
