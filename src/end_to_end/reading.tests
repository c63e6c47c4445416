// Mistakes, line endings and comments in either file.
import random
import server/scenarios { CommandResult, run_command, write_file }
import ../testing/hunt_model
import ../testing/model
import ./machine { example_log, refusal, with_campaign, with_example, with_files }

test "a mistake in a file is reported with its line" with scenarios {
  with_example(() => {
    expect run_command("count camera -", input: "iso=100\r\n\r\nmode=video flash=on\r\n")
      == refusal(1, "-:3: mode=video flash=on is a forbidden pair")
    write_file("camera", "iso: 100\niso: 200")
    expect run_command("count camera log") == refusal(1, "camera:2: iso is given twice")
  })
}

test "lines that end with only a carriage return aren't taken for one line" with scenarios {
  with_example(() => {
    problem = "there's a carriage return inside the line: end each line with LF or CR LF"

    // Read as one line, these would be a test of all three, and a comment with no tests.
    for log in [
      "mode=photo\rformat=raw\rflash=on\r",
      example_log.utf8_lossy().replace("\n", "\r"),
    ] {
      expect run_command("count camera -", input: log) == refusal(1, "-:1: {problem}")
    }

    write_file("camera", "a: x y\nb: x y  # two\rforbid a=x b=x\n")
    expect run_command("fill camera - -k 2") == refusal(1, "camera:2: {problem}")
  })
}

// Gives each line some ending, and some a comment. Returns the number of the first line that has no
// line feed between it and the next.
fn with_mixed_endings(lines: [Text], edit rng: random.Rng) -> (Text, Int?) {
  var text = "", first_joined: Int? = none
  for index, line in lines {
    ending = if rng.below(2 * lines.size) == 0 {
      "\r"
    } else {
      ["\n", "\r\n", "\r\r\n", "\n\r", "\r \n"][rng.below(5)]
    }

    text.add("{line}{["", " ", "  # a comment"][rng.below(3)]}{ending}")
    if ending == "\r" and index + 1 < lines.size { first_joined = first_joined else index + 1 }
  }

  (text, first_joined)
}

test "however a file's lines end, each is read by itself, or the file is refused" (
  seed: u64,
  is_log: Bool,
) with scenarios {
  campaign = model.small_campaign(seed)
  var rng = random.new(~seed)
  (file, lines): (Str, List<Text>) = if is_log {
    ("log", campaign.tests.filter(one => not one.is_empty()).map(one => campaign.describe(one)))
  } else {
    ("camera", campaign.settings_file().lines().map(line => "{line}"))
  }

  (text, first_joined) = with_mixed_endings(lines, edit rng)
  count = "count camera log -k {campaign.strength}"
  with_campaign(campaign, () => {
    with_line_feeds = run_command(count)
    write_file(file, text)
    found = run_command(count)
    if first_joined is some(line) {
      expect found.exit_code == 1 and found.stderr.starts_with("met: {file}:{line}: ")
    } else {
      expect found.exit_code == 0 and found == with_line_feeds
    }
  })
}

const hash_in_word = "'#' can't be part of a word: to start a comment, put a space before it"

test "a # inside a word is a mistake in either file" with scenarios {
  log = "lens=kit flash=off\nlens=kit flash=on\n"
  with_files("flash: off on\nlens: kit#1 tele#2 wide\n".bytes, log.bytes, () => {
    expect run_command("count camera log -k 2") == refusal(1, "camera:2: {hash_in_word}")
    write_file("camera", "lens: kit tele\nflash: off on\ndefault flash=off\n")
    write_file("log", "lens=tele\nlens=kit#1 flash=on\n")
    expect run_command("list camera log -k 2") == refusal(1, "log:2: {hash_in_word}")
  })
}

test "a comment begins a line or follows a space or a tab, and may have more #" with scenarios {
  settings = "#body#2\nlens: kit tele #was kit#1\nflash: off on\t#on#off\n"
  log = "#day#1\nlens=kit flash=off\t#run#7\n #lens=kit flash=on\nlens=tele flash=on # closes#1\n"
  mark = each("", "\u{feff}")
  with_files("{mark}{settings}".bytes, "{mark}{log}".bytes, () => {
    expect run_command("list camera log -k 2") == CommandResult {
      stdout: "1 lens=tele flash=off\n2 lens=kit flash=on\n",
      stderr: "page 1 of 1, 2 gaps in all\n",
    }
  })
}

test "wherever a # is put, it drops only whole words, or the file is refused" (
  seed: u64,
  is_log: Bool,
) with scenarios {
  campaign = model.small_campaign(seed)
  var rng = random.new(~seed)
  (file, text) = if is_log {
    ("log", hunt_model.with_faults(campaign, 4, seed).log_file())
  } else {
    defaults = campaign.random_defaults(edit rng)
    ("camera", "{campaign.settings_file()}default {campaign.describe(defaults)}\n")
  }

  lines = text.split('\n').map(line => line.replace(" ", [" ", "\t"][rng.below(2)]))
  list = "list camera log -k {campaign.strength} -n 1000"
  with_campaign(campaign, () => {
    for _ in 0..5 {
      index = rng.below(lines.size)
      var changed = copy lines
      changed[index].insert(rng.below(lines[index].size + 1), ["#", "#1#", "# "][rng.below(3)])
      write_file(file, changed.join("\n"))
      found = run_command(list)

      words = changed[index].words().list()
      first = words.find_where(word => word.has('#')) else panic("there's no #")
      if words[first].starts_with("#") {
        changed[index] = words[..first].join(" ")
        write_file(file, changed.join("\n"))
        expect found == run_command(list)
      } else {
        expect found == refusal(1, "{file}:{index + 1}: {hash_in_word}")
      }
    }
  })
}
