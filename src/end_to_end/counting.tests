// `count`, `list` and `try`.
import server/scenarios { CommandResult, run_command, write_file }
import ../testing/model
import ./machine {
  camera_with_iso, example_log, log_with_iso, prints, refusal, with_campaign, with_example,
  with_files,
}

test "count prints the totals, and each setting's gaps" with scenarios {
  with_example(() => {
    expect run_command("count camera log") == prints("""
      combinations of 3    134
      forbidden             20
      tried                 44
      gaps                  70
      coverage           38.5%

      setting  gaps
      mode       48
      format     41
      flash      32
      shutter    32
      iso        57
      """)
  })
}

test "count agrees with the model" (seed: u64) with scenarios {
  campaign = model.small_campaign(seed)
  gaps = campaign.gaps()
  count = "count camera log -k {campaign.strength}"
  with_campaign(campaign, () => {
    for setting in 0..campaign.setting_count() {
      expected = gaps.count(gap => gap.any(choice => campaign.setting_of[choice] == setting))
      expect run_command("{count} --with s{setting}") == prints("{expected}")
    }

    expect run_command("{count} --with s0=v0") == prints("{gaps.count(gap => gap.has(0))}")
  })
}

test "list prints a page of gaps" with scenarios {
  with_example(() => {
    // 30 pairs have no iso, 18 have a lower one, and 2 have an earlier mode.
    expect run_command("list camera log -k 2 --with mode=video --page-size 2 --page 2")
      == CommandResult {
        stdout: "50 mode=video iso=6400\n",
        stderr: "page 2 of 2, 3 gaps in all\n",
      }

    expect run_command("list camera log -w mode=video -w flash=on")
      == CommandResult { stderr: "page 1 of 1, 0 gaps in all\n" }
    expect run_command("list camera log -n {Int.max_value()}").stdout.lines().size == 70
    expect run_command("list camera log -p 5") == refusal(2, "the last page is 4")
    expect run_command("list camera log -p {1 << 56} -n {1 << 56}")
      == refusal(2, "the last page is 1")
  })
}

test "list takes a setting and another's value together" with scenarios {
  with_files(camera_with_iso.bytes, [], () => {
    input = "{log_with_iso}\n".replace("\n", "\r\n")
    expect run_command("list camera - --with iso --with mode=video -n 4 -p 2", input: input)
      == CommandResult {
        stdout: """
          33 mode=video format=jpeg iso=6400
          35 mode=video format=raw iso=6400
          37 mode=video flash=off iso=6400

          """,
        stderr: "page 2 of 2, 7 gaps in all\n",
      }
  })
}

test "the pages show each gap once" (seed: u64, is_filtered: Bool) with scenarios {
  campaign = model.small_campaign(seed)
  setting = campaign.setting_count() / 2
  var expected = List<Text>()
  for number, combination in campaign.combinations() {
    is_wanted = not is_filtered or combination.any(choice => campaign.setting_of[choice] == setting)
    if is_wanted and campaign.is_gap(combination) {
      expected.push("{number} {campaign.describe(combination)}\n")
    }
  }

  page_size = expected.size / 4 + 1
  filter = if is_filtered { " --with s{setting}" } else { "" }
  list = "list camera log -k {campaign.strength} -n {page_size}{filter}"
  with_campaign(campaign, () => {
    for index, lines in expected.chunks(page_size).list() {
      expect run_command("{list} -p {index + 1}").stdout == lines.join("")
    }

    expect run_command(list).stderr.contains(", {expected.size.with_commas()} gap")
  })
}

test "try counts the gaps that logging the test would close" with scenarios {
  with_example(() => {
    // Of its ten combinations, two are in the log: flash and shutter, with mode or with format.
    proposed = "mode=video format=raw flash=off shutter=electronic iso=100"
    expect run_command("try camera log {proposed}") == prints("8")
    write_file("log", "{example_log.utf8_lossy()}{proposed}")
    expect run_command("count camera log").stdout.contains("gaps                  62\n")
    expect run_command("try camera log {proposed}") == prints("0")
    expect run_command("try camera log mode=video flash=on")
      == refusal(2, "mode=video flash=on is a forbidden pair")
  })
}

test "the log may be standard input, and repeating it changes nothing" with scenarios {
  with_example(() => {
    // At 354 KB, this is longer than one of the pieces that reading/files.stet parses.
    repeated = example_log.utf8_lossy().repeat(1000)
    expect run_command("count camera -", input: repeated) == run_command("count camera log")
  })
}
