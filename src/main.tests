// These tests run the real main on a simulated machine.
import random
import server/scenarios { CommandResult, run_command, start_command, write_file }
import ./testing/hunt_model
import ./testing/model { Campaign }

const example_camera: [u8] = embed "../example/camera.txt"
const example_log: [u8] = embed "../example/log.txt"

fn with_files(settings: [u8], log: [u8], scene: fn()) {
  scenarios.run(main, autostart: false, files: [("camera", settings), ("log", log)], scene)
}

fn with_example(scene: fn()) { with_files(example_camera, example_log, scene) }

fn with_campaign(campaign: Campaign, scene: fn()) {
  log = campaign.tests.map(choices => campaign.describe(choices.reversed())).join("\n")
  with_files(campaign.settings_file().bytes, log.bytes, scene)
}

fn prints(lines: Str) -> CommandResult { CommandResult { stdout: "{lines}\n" } }

fn refusal(exit_code: Int, message: Str) -> CommandResult {
  CommandResult { exit_code, stderr: "met: {message}\n" }
}

test "count prints the totals, and each setting's gaps" with scenarios {
  with_example(() => {
    expect run_command("count camera log") == prints("""
      combinations of 3    134
      forbidden             20
      tried                 44
      gaps                  70
      coverage           38.5%

      setting  gaps
      mode       48
      format     41
      flash      32
      shutter    32
      iso        57
      """)
  })
}

test "count agrees with the model" (seed: u64) with scenarios {
  campaign = model.small_campaign(seed)
  gaps = campaign.gaps()
  count = "count camera log -k {campaign.strength}"
  with_campaign(campaign, () => {
    for setting in 0..campaign.setting_count() {
      expected = gaps.count(gap => gap.any(choice => campaign.setting_of[choice] == setting))
      expect run_command("{count} --with s{setting}") == prints("{expected}")
    }

    expect run_command("{count} --with s0=v0") == prints("{gaps.count(gap => gap.has(0))}")
  })
}

test "list prints a page of gaps" with scenarios {
  with_example(() => {
    // 30 pairs have no iso, 18 have a lower one, and 2 have an earlier mode.
    expect run_command("list camera log -k 2 --with mode=video --page-size 2 --page 2")
      == CommandResult {
        stdout: "50 mode=video iso=6400\n",
        stderr: "page 2 of 2, 3 gaps in all\n",
      }

    expect run_command("list camera log -w mode=video -w flash=on")
      == CommandResult { stderr: "page 1 of 1, 0 gaps in all\n" }
    expect run_command("list camera log -n {Int.max_value()}").stdout.lines().size == 70
    expect run_command("list camera log -p 5") == refusal(2, "the last page is 4")
    expect run_command("list camera log -p {1 << 56} -n {1 << 56}")
      == refusal(2, "the last page is 1")
  })
}

test "the pages show each gap once" (seed: u64, is_filtered: Bool) with scenarios {
  campaign = model.small_campaign(seed)
  setting = campaign.setting_count() / 2
  var expected = List<Text>()
  for number, combination in campaign.combinations() {
    is_wanted = not is_filtered or combination.any(choice => campaign.setting_of[choice] == setting)
    if is_wanted and campaign.is_gap(combination) {
      expected.push("{number} {campaign.describe(combination)}\n")
    }
  }

  page_size = expected.size / 4 + 1
  filter = if is_filtered { " --with s{setting}" } else { "" }
  list = "list camera log -k {campaign.strength} -n {page_size}{filter}"
  with_campaign(campaign, () => {
    for index, lines in expected.chunks(page_size).list() {
      expect run_command("{list} -p {index + 1}").stdout == lines.join("")
    }

    expect run_command(list).stderr.contains(", {expected.size.with_commas()} gap")
  })
}

test "try counts the gaps that logging the test would close" with scenarios {
  with_example(() => {
    // Of its ten combinations, two are in the log: flash and shutter, with mode or with format.
    proposed = "mode=video format=raw flash=off shutter=electronic iso=100"
    expect run_command("try camera log {proposed}") == prints("8")
    write_file("log", "{example_log.utf8_lossy()}{proposed}")
    expect run_command("count camera log").stdout.contains("gaps                  62\n")
    expect run_command("try camera log {proposed}") == prints("0")
    expect run_command("try camera log mode=video flash=on")
      == refusal(2, "mode=video flash=on is a forbidden pair")
  })
}

test "fill prints tests that can be added to the log" with scenarios {
  with_example(() => {
    plan = run_command("fill camera log")
    expect plan.exit_code == 0 and plan.stderr.ends_with(" tests would close 70 gaps\n")
    expect run_command("fill camera log --tests 2").stdout.lines() == plan.stdout.lines()[..2]
    write_file("log", "{example_log.utf8_lossy()}{plan.stdout}")
    expect run_command("count camera log").stdout.contains("100.0%")
    expect run_command("fill camera log")
      == CommandResult { stderr: "0 tests would close 0 gaps\n" }
  })
}

test "fill names the gaps that no complete test can close" with scenarios {
  settings = "a: x y\nb: x y\nc: x y\nforbid a=x c=x\nforbid b=x c=y"
  with_files(settings.bytes, [], () => {
    plan = run_command("fill camera log -k 2")
    expect plan.exit_code == 3 and plan.stdout.lines().size == 4
    expect plan.stderr == """
      every complete test with a=x b=x has a forbidden pair, which leaves 1 gap
      4 tests would close 9 gaps
      met: no complete test can close 1 gap

      """
  })
}

test "fill says when no complete test is allowed at all" with scenarios {
  settings = "a: x\nb: x\nc: x y\nforbid a=x c=x\nforbid b=x c=y"
  with_files(settings.bytes, [], () => {
    expect run_command("fill camera log -k 2") == CommandResult {
      exit_code: 3,
      stderr: """
        every complete test has a forbidden pair, which leaves 3 gaps
        0 tests would close 0 gaps
        met: no complete test can close 3 gaps

        """,
    }
  })
}

test "fill finishes when each of many features needs the next" with scenarios {
  var settings = "saver: off on\nforbid saver=on f60=low\nforbid saver=on f60=high\n"
  for n in 1..=60 { settings.add("f{n}: off low high\n") }
  for n in 1..60 {
    for level in ["low", "high"] { settings.add("forbid f{n}={level} f{n + 1}=off\n") }
  }

  with_files(settings.bytes, [], () => {
    // A feature that's on can't meet the saver or a later one that's off. 120 of those are
    // forbidden.
    impossible = 2 * (60 + 60 * 59 / 2) - 120
    plan = run_command("fill camera log -k 2")
    expect plan.exit_code == 3
    expect plan.stderr.ends_with(
      "met: no complete test can close {impossible.with_commas()} gaps\n"
    )
  })
}

test "fill closes what's left of a tone curve, and names its falling pairs" with scenarios {
  var settings = "p0: 0 1 2\np1: 0 1 2\np2: 0 1 2\n", log = ""
  for (high, low) in [(1, 0), (2, 0), (2, 1)] {
    settings.add("forbid p0={high} p1={low}\nforbid p1={high} p2={low}\n")
  }

  for levels in ["000", "001", "002", "011", "012", "022", "112", "122", "222"] {
    log.add("p0={levels[..1]} p1={levels[1..2]} p2={levels[2..]}\n")
  }

  with_files(settings.bytes, log.bytes, () => {
    expect run_command("fill camera log -k 2") == CommandResult {
      exit_code: 3,
      stdout: "p0=1 p1=1 p2=1  # closes 1\n",
      stderr: """
        every complete test with p0=1 p2=0 has a forbidden pair, which leaves 1 gap
        every complete test with p0=2 p2=0 has a forbidden pair, which leaves 1 gap
        every complete test with p0=2 p2=1 has a forbidden pair, which leaves 1 gap
        1 test would close 1 gap
        met: no complete test can close 3 gaps

        """,
    }
  })
}

const small_camera =
  "mode: photo video\nformat: jpeg raw\nflash: off on\nforbid mode=video flash=on\n"

// Two faults, where one test is logged twice.
fn with_two_faults(scene: fn()) {
  log = """
    mode=photo format=jpeg flash=off iso=100
    failed mode=video format=raw flash=off iso=100
    failed mode=video format=raw flash=off iso=800
    mode=video format=jpeg flash=off iso=800
    failed iso=100 flash=off format=raw mode=video  # Again, to be sure.
    failed mode=photo format=raw flash=on iso=800
    mode=photo format=raw flash=off
    """
  with_files("{small_camera}iso: 100 800\n".bytes, log.bytes, scene)
}

test "count takes a failed test as completed" with scenarios {
  with_two_faults(() => {
    expect run_command("count camera log -k 2") == prints("""
      combinations of 2     24
      forbidden              1
      tried                 21
      gaps                   2
      coverage           91.3%

      setting  gaps
      mode        0
      format      1
      flash       2
      iso         1
      """)
  })
}

test "suspects lists those in the most failed tests first" with scenarios {
  with_two_faults(() => {
    expect run_command("suspects camera log -k 2") == CommandResult {
      stdout: """
        3 mode=video format=raw  # failed 2
        21 format=raw iso=800  # failed 2
        8 mode=photo flash=on  # failed 1
        11 format=raw flash=on  # failed 1
        13 mode=video iso=100  # failed 1
        15 format=raw iso=100  # failed 1
        18 mode=photo iso=800  # failed 1
        23 flash=on iso=800  # failed 1

        """,
      stderr: "page 1 of 1, 8 suspects in all\n",
    }
  })
}

test "suspects is filtered and paged as list is" with scenarios {
  with_two_faults(() => {
    expect run_command("suspects camera log --with iso=800 --page-size 2 --page 2")
      == CommandResult {
        stdout: """
          27 format=raw flash=off iso=800  # failed 1
          28 mode=photo flash=on iso=800  # failed 1

          """,
        stderr: "page 2 of 3, 5 suspects in all\n",
      }

    expect run_command("suspects camera log -k 2 -w mode=video -w iso").stderr
      == "page 1 of 1, 1 suspect in all\n"
    expect run_command("suspects camera log -k 2 -n {Int.max_value()}").stdout.lines().size == 8
    expect run_command("suspects camera log -k 2 -n 4 -p 3") == refusal(2, "the last page is 2")
    expect run_command("suspects camera log -p {1 << 56} -n {1 << 56}")
      == refusal(2, "the last page is 1")
    expect run_command("suspects camera log -w zoom") == refusal(2, "there's no setting 'zoom'")
  })
}

test "suspects refuses a failed test with no settings" with scenarios {
  log = "failed mode=photo format=raw\nfailed  # Nobody wrote down the settings.\n"
  with_files(small_camera.bytes, log.bytes, () => {
    expect run_command("suspects camera log -k 2")
      == refusal(1, "log:2: 'failed' has to begin a line, and be followed by the test's settings")
  })
}

test "leads explains each failed test once" with scenarios {
  with_two_faults(() => {
    expect run_command("leads camera log -k 2") == prints("""
      3 mode=video format=raw  # explains 2, 0 alike
      8 mode=photo flash=on  # explains 1, 4 alike
      """)
  })
}

const no_suspect = "this failed test has no suspect, so it may be flaky or need a higher --strength"

test "leads names a failed test that has no suspect, by its first failed line" with scenarios {
  log = """
    mode=photo format=jpeg flash=off
    # The next one fails only now and then.
    failed flash=off format=jpeg mode=photo
    failed mode=video format=raw flash=off
    """
  with_files(small_camera.bytes, log.bytes, () => {
    stdout = "3 mode=video format=raw  # explains 1, 2 alike\n"
    expect run_command("leads camera log -k 2")
      == CommandResult { exit_code: 3, stdout, stderr: "log:3: {no_suspect}\n" }

    // The last test is too short to have any combination.
    longer = "{log}\nfailed mode=photo format=jpeg flash=off\nfailed flash=on"
    expect run_command("leads camera - -k 2", input: longer)
      == CommandResult { exit_code: 3, stdout, stderr: "-:3: {no_suspect}\n-:6: {no_suspect}\n" }
  })
}

test "logging the same results again changes no suspect, count or lead" (seed: u64) with scenarios {
  var rng = random.new(~seed)
  results = hunt_model.with_faults(model.small_campaign(seed), 12, seed)
  var lines = results.log_file().lines().map(line => "{line}")
  strength = results.campaign.strength
  commands = ["suspects camera log -k {strength} -n 1000", "leads camera log -k {strength}"]
  with_files(results.campaign.settings_file().bytes, lines.join("\n").bytes, () => {
    before = commands.map(command => run_command(command))
    for line in lines.filter(_ => rng.below(2) == 0) {
      var words = line.words().map(word => "{word}")
      rng.shuffle(edit words[Int(words[0] == "failed")..])
      lines.insert(rng.below(lines.size + 1), words.join(" "))
    }

    write_file("log", lines.join("\n"))
    for index, command in commands {
      after = run_command(command)
      expect after.stdout == before[index].stdout and after.exit_code == before[index].exit_code
      expect after.stderr.lines().size == before[index].stderr.lines().size
    }
  })
}

test "narrow proposes a test that has only some of a lead's group" with scenarios {
  log = "failed mode=video format=raw flash=off\nmode=photo format=raw flash=off\n"
  with_files(small_camera.bytes, log.bytes, () => {
    stdout = "mode=video format=jpeg flash=off  # lead 3, has 1 of 2\n"
    expect run_command("narrow camera log -k 2") == CommandResult { stdout }
    expect run_command("narrow camera - -k 2", input: "{log}failed mode=photo format=raw")
      == CommandResult { exit_code: 3, stdout, stderr: "-:3: {no_suspect}\n" }
  })
}

test "narrow names a lead that has no new test, and goes on" with scenarios {
  log = """
    failed mode=video format=raw flash=off
    mode=photo format=raw flash=off
    mode=video format=jpeg flash=off
    failed mode=photo format=jpeg flash=on
    mode=photo flash=on
    mode=photo format=jpeg
    """
  with_files(small_camera.replace("photo video", "photo video burst").bytes, log.bytes, () => {
    expect run_command("narrow camera log -k 2") == CommandResult {
      exit_code: 3,
      stdout: "mode=burst format=jpeg flash=on  # lead 14, has 1 of 1\n",
      stderr: "no new, complete and allowed test can narrow down lead 4 mode=video format=raw\n",
    }
  })
}

test "the README's hunt finds its fault" with scenarios {
  with_example(() => {
    failed = "failed mode=video format=raw flash=off shutter=electronic iso=100"
    var log = "{example_log.utf8_lossy()}{failed}\n"
    for line in [
      "mode=photo format=raw flash=off shutter=electronic iso=100  # lead 5, has 2 of 4",
      "mode=burst format=jpeg flash=off shutter=electronic iso=100  # lead 34, has 1 of 2",
      "mode=burst format=raw flash=on shutter=mechanical iso=100  # lead 34, has 1 of 1",
    ] {
      expect run_command("narrow camera - -k 2", input: log) == prints(line)
      log.add(if line.contains("format=raw") { "failed {line}\n" } else { "{line}\n" })
    }

    expect run_command("leads camera - -k 2", input: log)
      == prints("34 format=raw iso=100  # explains 3, 0 alike")
  })
}

test "a hunt among scene presets takes at most 15 rounds, wherever manual is listed"
    with scenarios {
  var scenes = List.filled_by(16, scene => "{scene}")
  scenes.insert(each(16, 7, 0), "manual")
  var settings = "scene: {scenes.join(" ")}\n", log = "failed scene=0"
  for i in 1..=30 {
    settings.add("s{i}: 0 1 2\n")
    log.add(" s{i}=0")
  }

  for i in 1..=each(30, 25) {
    for scene in 0..16 {
      for value in 0..3 {
        if value != scene * i % 31 % 3 { settings.add("forbid scene={scene} s{i}={value}\n") }
      }
    }
  }

  with_files(settings.bytes, [], () => {
    for _ in 0..15 {
      proposed = run_command("narrow camera -", input: log).stdout.trim()
      if proposed.ends_with(" of 1") { break }
      has_failed = ["s6=0", "s14=0", "s22=0"].all(label => proposed.words().has(label))
      log.add(if has_failed { "\nfailed {proposed}" } else { "\n{proposed}" })
    }

    lead = run_command("leads camera -", input: log).stdout
    expect lead.contains(" s6=0 s14=0 s22=0  # ") and lead.ends_with(", 0 alike\n")
  })
}

test "a lead that may have an innocent setting suggests a lower strength" with scenarios {
  failures = """
    failed mode=video format=raw flash=off shutter=electronic iso=100
    failed mode=photo format=raw flash=off shutter=electronic iso=100
    mode=burst format=jpeg flash=off shutter=electronic iso=100
    failed mode=burst format=raw flash=off shutter=mechanical iso=100
    """
  with_files(example_camera, example_log + failures.bytes, () => {
    stderr = "lead 54: no passed test has format=raw iso=100, so try --strength 2\n"
    expect run_command("leads camera log") == CommandResult {
      stdout: "54 format=raw flash=off iso=100  # explains 3, 0 alike\n",
      stderr,
    }

    narrowed = run_command("narrow camera log")
    expect narrowed.exit_code == 0 and narrowed.stderr == stderr

    // A passed test counts even if it has fewer settings than the strength.
    write_file("log", example_log + "{failures}\nformat=raw iso=100".bytes)
    expect run_command("leads camera log")
      == prints("54 format=raw flash=off iso=100  # explains 3, 0 alike")
  })
}

const four_switches = "a: off on\nb: off on\nc: off on\nd: off on\n"

const three_on_fail = """
  failed a=off b=on c=on d=on
  failed a=on b=off c=on d=on
  failed a=on b=on c=off d=on
  failed a=on b=on c=on d=off
  """

const both_hints = """
  lead 3: no passed test has a=on, so try --strength 1
  lead 23: no passed test has c=on, so try --strength 1

  """

test "each such lead names its lowest combination, which no default may have passed"
    with scenarios {
  with_files(four_switches.bytes, three_on_fail.bytes, () => {
    stdout = "3 a=on b=on  # explains 2, 0 alike\n23 c=on d=on  # explains 2, 0 alike\n"
    expect run_command("leads camera log -k 2") == CommandResult { stdout, stderr: both_hints }

    write_file("camera", "{four_switches}default a=on")
    write_file("log", "{three_on_fail}\nd=off")
    expect run_command("leads camera log -k 2")
      == CommandResult { stdout, stderr: both_hints.replace("a=on", "b=on") }
  })
}

test "a lead's check has no other lead, earlier or later" with scenarios {
  with_files(four_switches.bytes, three_on_fail.bytes, () => {
    expect run_command("narrow camera log -k 2") == CommandResult {
      stdout: """
        a=on b=on c=off d=off  # lead 3, has 1 of 1
        a=off b=off c=on d=on  # lead 23, has 1 of 1

        """,
      stderr: both_hints,
    }
  })
}

test "a lead's check avoids another before it prefers a value, and is proposed if it can't"
    with scenarios {
  log = """
    a=on b=off c=off d=off
    a=off b=on c=off d=off
    a=off b=off c=on d=off
    a=off b=off c=off d=on
    failed a=on b=on c=off d=off
    failed a=off b=off c=on d=on
    """
  with_files(four_switches.bytes, log.bytes, () => {
    expect run_command("narrow camera log -k 2") == prints("""
      a=on b=on c=on d=off  # lead 3, has 1 of 1
      a=on b=off c=on d=on  # lead 23, has 1 of 1
      """)

    // Now the only new test that has either lead has both.
    expect run_command("narrow camera - -k 2", input: "{log}\n{three_on_fail}") == prints("""
      a=on b=on c=on d=on  # lead 3, has 1 of 1
      a=on b=on c=on d=on  # lead 23, has 1 of 1
      """)
  })
}

test "leads and narrow suggest a lower strength just where the model does" (seed: u64)
    with scenarios {
  for results in hunt_model.crowded_samples(seed) {
    with_files(results.campaign.settings_file().bytes, results.log_file().bytes, () => {
      for command in ["leads", "narrow"] {
        notes = run_command("{command} camera log -k {results.campaign.strength}").stderr
        expect notes.lines().filter(line => line.starts_with("lead ")).join("\n")
          == results.hints().join("\n")
      }
    })
  }
}

test "a hunt at too high a strength never ends on a lead without a warning" (seed: u64)
    with scenarios {
  var rng = random.new(seed)
  setting_of = model.settings_of_choices(List.filled(6, 3))
  campaign = Campaign { setting_of, strength: 2 + rng.below(3), pairs: [], tests: [] }
  var failed = List.filled_by(6, setting => Size(3 * setting + rng.below(3)))
  rng.shuffle(edit failed)
  fault = failed[..1 + rng.below(campaign.strength - 1)].map(choice => campaign.describe([choice]))
  with_campaign(campaign, () => {
    var log = "failed {campaign.describe(failed)}\n"
    for _ in 0..10 {
      next = run_command("narrow camera - -k {campaign.strength}", input: log)
      proposed = next.stdout.lines()[0]
      if proposed.ends_with(" of 1") {
        expect next.stderr.ends_with("so try --strength {campaign.strength - 1}\n")
        return
      }

      has_failed = fault.all(label => proposed.words().has(label))
      log.add(if has_failed { "failed {proposed}\n" } else { "{proposed}\n" })
    }

    panic("the hunt didn't end")
  })
}

test "with no failed tests, there's nothing to hunt" with scenarios {
  with_example(() => {
    expect run_command("suspects camera log")
      == CommandResult { stderr: "page 1 of 1, 0 suspects in all\n" }
    expect run_command("leads camera log") == CommandResult {}
    expect run_command("narrow camera log") == CommandResult {}
  })
}

const camera_with_defaults = "{small_camera}iso: 100 800\ndefault format=jpeg flash=off\n"
const short_log = "mode=photo flash=on\nmode=video format=raw iso=800\n"

test "a test that leaves out a setting ran at its default" with scenarios {
  with_files(camera_with_defaults.bytes, short_log.bytes, () => {
    expect run_command("count camera log -k 2") == prints("""
      combinations of 2     24
      forbidden              1
      tried                  9
      gaps                  14
      coverage           39.1%

      setting  gaps
      mode        6
      format      7
      flash       6
      iso         9
      """)
  })
}

test "a blank line or a comment isn't a test of the defaults" with scenarios {
  settings =
    "default flash=off\n{small_camera}iso: 100 800\ndefault format=jpeg  # from the factory\n"
  with_files(settings.bytes, "# Monday\n\nformat=raw flash=on\n   \n".bytes, () => {
    expect run_command("list camera log -k 1") == CommandResult {
      stdout: "0 mode=photo\n1 mode=video\n2 format=jpeg\n4 flash=off\n6 iso=100\n7 iso=800\n",
      stderr: "page 1 of 1, 6 gaps in all\n",
    }
  })
}

test "a failed test has the defaults too, but failed alone is still a mistake" with scenarios {
  log = """
    mode=photo iso=100
    mode=video format=raw iso=100
    format=raw iso=800
    failed mode=video iso=800
    """
  with_files(camera_with_defaults.bytes, log.bytes, () => {
    expect run_command("suspects camera log -k 2") == CommandResult {
      stdout: """
        1 mode=video format=jpeg  # failed 1
        19 mode=video iso=800  # failed 1
        20 format=jpeg iso=800  # failed 1

        """,
      stderr: "page 1 of 1, 3 suspects in all\n",
    }

    write_file("log", "mode=photo\nfailed\n")
    expect run_command("count camera log")
      == refusal(1, "log:2: 'failed' has to begin a line, and be followed by the test's settings")
  })
}

test "a setting named default may have a default" with scenarios {
  with_files("default: a b\niso: 100 800\ndefault default=b\n".bytes, "iso=800\n".bytes, () => {
    expect run_command("list camera log -k 2") == CommandResult {
      stdout: "0 default=a iso=100\n1 default=b iso=100\n2 default=a iso=800\n",
      stderr: "page 1 of 1, 3 gaps in all\n",
    }
  })
}

test "try counts what logging the same short line would close" with scenarios {
  with_files(camera_with_defaults.bytes, short_log.bytes, () => {
    // Of its six pairs, the log has only mode=video flash=off.
    expect run_command("try camera log -k 2 mode=video iso=100") == prints("5")
    write_file("log", "{short_log}mode=video iso=100\n")
    expect run_command("count camera log -k 2").stdout.contains("gaps                   9\n")
  })
}

test "a test can't have a forbidden pair by its defaults" with scenarios {
  problem = "mode=video flash=on is a forbidden pair"
  log = "# Monday\n\nmode=photo\nflash=off\n"
  with_files("{small_camera}default mode=video flash=on".bytes, log.bytes, () => {
    expect run_command("count camera log").exit_code == 0
    for line in ["mode=video", "flash=on", "format=raw"] {
      expect run_command("try camera log {line}") == refusal(2, problem)
      for mark in ["", "failed "] {
        expect run_command("count camera -", input: "{log}{mark}{line}")
          == refusal(1, "-:5: {problem}")
      }
    }
  })
}

test "a log with defaults gets the answers that it would in full, with none" (seed: u64)
    with scenarios {
  var rng = random.new(~seed)
  campaign = model.small_campaign(seed)
  defaults = campaign.random_defaults(edit rng)
  var short = "", full = ""
  for _ in 0..rng.below(10).pow(2) {
    given = campaign.random_test(edit rng).filter(_ => rng.below(2) == 0)
    choices = if given.is_empty() { given } else { campaign.in_full(given, defaults) }

    // Only a few logs keep a forbidden pair, since one is enough to have them refused.
    if not campaign.allows(choices) and rng.below(50) > 0 { continue }
    mark = if not given.is_empty() and rng.below(4) == 0 { "failed " } else { "" }
    short.add("{mark}{campaign.describe(given)}\n")
    full.add("{mark}{campaign.describe(choices)}\n")
  }

  files = "camera log -k {campaign.strength}"
  commands = [
    "count {files}",
    "count {files} --with s0=v0",
    "list {files} -n 1000",
    "fill {files}",
    "suspects {files} -n 1000",
    "leads {files}",
    "narrow {files}",
  ]

  proposed = campaign.describe(campaign.in_full([0], defaults))
  with_files(campaign.settings_file().bytes, full.bytes, () => {
    expected = commands.map(command => run_command(command))
    closes = run_command("try {files} {proposed}")

    lines = defaults.map(default => "default {campaign.describe([default])}\n")
    write_file("camera", "{lines.join("")}{campaign.settings_file()}")
    for log in [short, full] {
      write_file("log", log)
      expect commands.map(command => run_command(command)) == expected
      expect run_command("try {files} s0=v0") == closes
    }
  })
}

test "a second default, or an unknown one, is a mistake in the settings file" with scenarios {
  with_files("{camera_with_defaults}default iso=100 flash=off\n".bytes, short_log.bytes, () => {
    expect run_command("count camera log") == refusal(1, "camera:7: flash already has a default")
    write_file("camera", "{camera_with_defaults}default iso=200\n")
    expect run_command("count camera log") == refusal(1, "camera:7: iso has no value '200'")
  })
}

test "number and decode mean just the settings that they name, whatever the defaults"
    with scenarios {
  with_files(camera_with_defaults.bytes, [], () => {
    expect run_command("number camera mode=video iso=800 -k 2") == prints("19")
    expect run_command("decode camera 19 -k 2") == prints("mode=video iso=800")
  })
}

test "number and decode undo each other" with scenarios {
  with_example(() => {
    expect run_command("number camera -k 2 iso=6400 mode=video") == prints("50")
    expect run_command("decode camera -k 2 50") == prints("mode=video iso=6400")
    for number in [0, 1, 67, 133] {
      combination = run_command("decode camera {number}").stdout
      expect run_command("number camera {combination.trim()}") == prints("{number}")
    }

    expect run_command("decode camera 134") == refusal(2, "the last combination is number 133")
    expect run_command("decode camera -1").exit_code == 2
    expect run_command("number camera iso=100")
      == refusal(2, "--strength is 3, but the combination has 1 setting")
  })
}

test "a forbidden combination has a number, and a new last setting doesn't change it"
    with scenarios {
  with_example(() => {
    expect run_command("number camera -k 2 mode=video flash=on") == prints("13")
    write_file("camera", "{example_camera.utf8_lossy()}zoom: wide tele\n")
    expect run_command("number camera -k 2 mode=video flash=on") == prints("13")
  })
}

test "the log may be standard input, and repeating it changes nothing" with scenarios {
  with_example(() => {
    // This is longer than one batch.
    repeated = example_log.utf8_lossy().repeat(300)
    expect run_command("count camera -", input: repeated) == run_command("count camera log")
  })
}

test "a mistake in a file is reported with its line" with scenarios {
  with_example(() => {
    expect run_command("count camera -", input: "iso=100\r\n\r\nmode=video flash=on\r\n")
      == refusal(1, "-:3: mode=video flash=on is a forbidden pair")
    write_file("camera", "iso: 100\niso: 200")
    expect run_command("count camera log") == refusal(1, "camera:2: iso is given twice")
  })
}

test "marking tests as failed changes no count, page or plan" with scenarios {
  with_example(() => {
    marked = example_log.utf8_lossy().replace("\nmode=photo", "\nfailed mode=photo")
    for command in [
      "count camera -",
      "list camera -",
      "fill camera -",
      "try camera - -k 1 iso=100",
    ] {
      expect run_command(command, input: marked)
        == run_command(command, input: example_log.utf8_lossy())
    }
  })
}

test "the word failed is a mistake alone, or later in a line" with scenarios {
  with_example(() => {
    problem = "'failed' has to begin a line, and be followed by the test's settings"
    for line in ["failed", "failed  # No settings.", "iso=100 failed", "failed failed iso=100"] {
      expect run_command("count camera -", input: "failed iso=800\n{line}\n")
        == refusal(1, "-:2: {problem}")
    }

    expect run_command("count camera -", input: "failed mode=video flash=on")
      == refusal(1, "-:1: mode=video flash=on is a forbidden pair")
    expect run_command("try camera log failed iso=100")
      == refusal(2, "expected SETTING=VALUE, but found 'failed'")
  })
}

test "lines that end with only a carriage return aren't taken for one line" with scenarios {
  with_example(() => {
    problem = "there's a carriage return inside the line: end each line with LF or CR LF"

    // Read as one line, these would be a test of all three, and a comment with no tests.
    for log in [
      "mode=photo\rformat=raw\rflash=on\r",
      example_log.utf8_lossy().replace("\n", "\r"),
    ] {
      expect run_command("count camera -", input: log) == refusal(1, "-:1: {problem}")
    }

    write_file("camera", "a: x y\nb: x y  # two\rforbid a=x b=x\n")
    expect run_command("fill camera - -k 2") == refusal(1, "camera:2: {problem}")
  })
}

// Gives each line some ending, and some a comment. Returns the number of the first line that has no
// line feed between it and the next.
fn with_mixed_endings(lines: [Text], edit rng: random.Rng) -> (Text, Int?) {
  var text = "", first_joined: Int? = none
  for index, line in lines {
    ending = if rng.below(2 * lines.size) == 0 {
      "\r"
    } else {
      ["\n", "\r\n", "\r\r\n", "\n\r", "\r \n"][rng.below(5)]
    }

    text.add("{line}{["", " ", "  # a comment"][rng.below(3)]}{ending}")
    if ending == "\r" and index + 1 < lines.size { first_joined = first_joined else index + 1 }
  }

  (text, first_joined)
}

test "however a file's lines end, each is read by itself, or the file is refused" (
  seed: u64,
  is_log: Bool,
) with scenarios {
  campaign = model.small_campaign(seed)
  var rng = random.new(~seed)
  (file, lines): (Str, List<Text>) = if is_log {
    ("log", campaign.tests.filter(one => not one.is_empty()).map(one => campaign.describe(one)))
  } else {
    ("camera", campaign.settings_file().lines().map(line => "{line}"))
  }

  (text, first_joined) = with_mixed_endings(lines, edit rng)
  count = "count camera log -k {campaign.strength}"
  with_campaign(campaign, () => {
    with_line_feeds = run_command(count)
    write_file(file, text)
    found = run_command(count)
    if first_joined is some(line) {
      expect found.exit_code == 1 and found.stderr.starts_with("met: {file}:{line}: ")
    } else {
      expect found.exit_code == 0 and found == with_line_feeds
    }
  })
}

const hash_in_word = "'#' can't be part of a word: to start a comment, put a space before it"

test "a # inside a word is a mistake in either file" with scenarios {
  log = "lens=kit flash=off\nlens=kit flash=on\n"
  with_files("flash: off on\nlens: kit#1 tele#2 wide\n".bytes, log.bytes, () => {
    expect run_command("count camera log -k 2") == refusal(1, "camera:2: {hash_in_word}")
    write_file("camera", "lens: kit tele\nflash: off on\ndefault flash=off\n")
    write_file("log", "lens=tele\nlens=kit#1 flash=on\n")
    expect run_command("list camera log -k 2") == refusal(1, "log:2: {hash_in_word}")
  })
}

test "a comment begins a line or follows a space or a tab, and may have more #" with scenarios {
  settings = "#body#2\nlens: kit tele #was kit#1\nflash: off on\t#on#off\n"
  log = "#day#1\nlens=kit flash=off\t#run#7\n #lens=kit flash=on\nlens=tele flash=on # closes#1\n"
  mark = each("", "\u{feff}")
  with_files("{mark}{settings}".bytes, "{mark}{log}".bytes, () => {
    expect run_command("list camera log -k 2") == CommandResult {
      stdout: "1 lens=tele flash=off\n2 lens=kit flash=on\n",
      stderr: "page 1 of 1, 2 gaps in all\n",
    }
  })
}

test "wherever a # is put, it drops only whole words, or the file is refused" (
  seed: u64,
  is_log: Bool,
) with scenarios {
  campaign = model.small_campaign(seed)
  var rng = random.new(~seed)
  (file, text) = if is_log {
    ("log", hunt_model.with_faults(campaign, 4, seed).log_file())
  } else {
    defaults = campaign.random_defaults(edit rng)
    ("camera", "{campaign.settings_file()}default {campaign.describe(defaults)}\n")
  }

  lines = text.split('\n').map(line => line.replace(" ", [" ", "\t"][rng.below(2)]))
  list = "list camera log -k {campaign.strength} -n 1000"
  with_campaign(campaign, () => {
    for _ in 0..5 {
      index = rng.below(lines.size)
      var changed = copy lines
      changed[index].insert(rng.below(lines[index].size + 1), ["#", "#1#", "# "][rng.below(3)])
      write_file(file, changed.join("\n"))
      found = run_command(list)

      words = changed[index].words().list()
      first = words.find_where(word => word.has('#')) else panic("there's no #")
      if words[first].starts_with("#") {
        changed[index] = words[..first].join(" ")
        write_file(file, changed.join("\n"))
        expect found == run_command(list)
      } else {
        expect found == refusal(1, "{file}:{index + 1}: {hash_in_word}")
      }
    }
  })
}

test "a request that can't be met is refused" with scenarios {
  with_example(() => {
    expect run_command("count camera x") == refusal(2, "\"x\": no such file or folder")
    expect run_command("count camera log -w zoom") == refusal(2, "there's no setting 'zoom'")
    expect run_command("count camera log -w iso -w iso=100") == refusal(2, "iso is given twice")
    expect run_command("count camera log -k 0").exit_code == 2
    expect run_command("count camera log -k {Int.max_value()}").exit_code == 2
    expect run_command("count camera log -k 6")
      == refusal(2, "--strength is 6, but camera has 5 settings")
    write_file("camera", List.filled_by(100, i => "s{i}: a b c\n").join(""))
    expect run_command("count camera log -k 20")
      == refusal(2, "there are too many combinations to number: lower --strength")
  })
}

test "a reader that goes away ends the tool with 141" with scenarios {
  with_example(() => {
    process = start_command("count camera log")
    process.close_output()
    expect process.wait_for_exit(1m) == 141
  })
}
