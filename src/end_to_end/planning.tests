// `fill`.
import server/scenarios { CommandResult, run_command, write_file }
import ./machine { example_log, with_example, with_files }

test "fill prints tests that can be added to the log" with scenarios {
  with_example(() => {
    plan = run_command("fill camera log")
    expect plan.exit_code == 0 and plan.stderr.ends_with(" tests would close 70 gaps\n")
    expect run_command("fill camera log --tests 2").stdout.lines() == plan.stdout.lines()[..2]
    write_file("log", "{example_log.utf8_lossy()}{plan.stdout}")
    expect run_command("count camera log").stdout.contains("100.0%")
    expect run_command("fill camera log")
      == CommandResult { stderr: "0 tests would close 0 gaps\n" }
  })
}

test "fill names the gaps that no complete test can close" with scenarios {
  settings = "a: x y\nb: x y\nc: x y\nforbid a=x c=x\nforbid b=x c=y"
  with_files(settings.bytes, [], () => {
    plan = run_command("fill camera log -k 2")
    expect plan.exit_code == 3 and plan.stdout.lines().size == 4
    expect plan.stderr == """
      every complete test with a=x b=x has a forbidden pair, which leaves 1 gap
      4 tests would close 9 gaps
      met: no complete test can close 1 gap

      """
  })
}

test "fill says when no complete test is allowed at all" with scenarios {
  settings = "a: x\nb: x\nc: x y\nforbid a=x c=x\nforbid b=x c=y"
  with_files(settings.bytes, [], () => {
    expect run_command("fill camera log -k 2") == CommandResult {
      exit_code: 3,
      stderr: """
        every complete test has a forbidden pair, which leaves 3 gaps
        0 tests would close 0 gaps
        met: no complete test can close 3 gaps

        """,
    }
  })
}

test "fill finishes when each of many features needs the next" with scenarios {
  var settings = "saver: off on\nforbid saver=on f60=low\nforbid saver=on f60=high\n"
  for n in 1..=60 { settings.add("f{n}: off low high\n") }
  for n in 1..60 {
    for level in ["low", "high"] { settings.add("forbid f{n}={level} f{n + 1}=off\n") }
  }

  with_files(settings.bytes, [], () => {
    // A feature that's on can't meet the saver or a later one that's off. 120 of those are
    // forbidden.
    impossible = 2 * (60 + 60 * 59 / 2) - 120
    plan = run_command("fill camera log -k 2")
    expect plan.exit_code == 3
    expect plan.stderr.ends_with(
      "met: no complete test can close {impossible.with_commas()} gaps\n"
    )
  })
}

test "fill closes what's left of a tone curve, and names its falling pairs" with scenarios {
  var settings = "p0: 0 1 2\np1: 0 1 2\np2: 0 1 2\n", log = ""
  for (high, low) in [(1, 0), (2, 0), (2, 1)] {
    settings.add("forbid p0={high} p1={low}\nforbid p1={high} p2={low}\n")
  }

  for levels in ["000", "001", "002", "011", "012", "022", "112", "122", "222"] {
    log.add("p0={levels[..1]} p1={levels[1..2]} p2={levels[2..]}\n")
  }

  with_files(settings.bytes, log.bytes, () => {
    expect run_command("fill camera log -k 2") == CommandResult {
      exit_code: 3,
      stdout: "p0=1 p1=1 p2=1  # closes 1\n",
      stderr: """
        every complete test with p0=1 p2=0 has a forbidden pair, which leaves 1 gap
        every complete test with p0=2 p2=0 has a forbidden pair, which leaves 1 gap
        every complete test with p0=2 p2=1 has a forbidden pair, which leaves 1 gap
        1 test would close 1 gap
        met: no complete test can close 3 gaps

        """,
    }
  })
}
