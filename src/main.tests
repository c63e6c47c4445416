// The command line, `number` and `decode`. The other commands' tests are in end_to_end/.
import server/scenarios { run_command, start_command, write_file }
import ./end_to_end/machine {
  camera_with_iso, example_camera, prints, refusal, with_example, with_files,
}

test "number and decode undo each other" with scenarios {
  with_example(() => {
    expect run_command("number camera -k 2 iso=6400 mode=video") == prints("50")
    expect run_command("decode camera -k 2 50") == prints("mode=video iso=6400")
    for number in [0, 1, 67, 133] {
      combination = run_command("decode camera {number}").stdout
      expect run_command("number camera {combination.trim()}") == prints("{number}")
    }

    expect run_command("decode camera 134") == refusal(2, "the last combination is number 133")
    expect run_command("decode camera -1").exit_code == 2
    expect run_command("number camera iso=100")
      == refusal(2, "--strength is 3, but the combination has 1 setting")
  })
}

test "the last number is for the last value of each of the last settings" with scenarios {
  with_files(camera_with_iso.bytes, [], () => {
    expect run_command("decode camera 43") == prints("format=raw flash=on iso=6400")
    expect run_command("decode camera 44") == refusal(2, "the last combination is number 43")
  })
}

test "a forbidden combination has a number, and a new last setting doesn't change it"
    with scenarios {
  with_example(() => {
    expect run_command("number camera -k 2 mode=video flash=on") == prints("13")
    write_file("camera", "{example_camera.utf8_lossy()}zoom: wide tele\n")
    expect run_command("number camera -k 2 mode=video flash=on") == prints("13")
  })
}

test "a request that can't be met is refused" with scenarios {
  with_example(() => {
    expect run_command("count camera x") == refusal(2, "\"x\": no such file or folder")
    expect run_command("count camera log -w zoom") == refusal(2, "there's no setting 'zoom'")
    expect run_command("count camera log -w iso -w iso=100") == refusal(2, "iso is given twice")
    expect run_command("count camera log -k 0").exit_code == 2
    expect run_command("count camera log -k {Int.max_value()}").exit_code == 2
    expect run_command("count camera log -k 6")
      == refusal(2, "--strength is 6, but camera has 5 settings")
    write_file("camera", List.filled_by(100, i => "s{i}: a b c\n").join(""))
    expect run_command("count camera log -k 20")
      == refusal(2, "there are too many combinations to number: lower --strength")
  })
}

test "a reader that goes away ends the tool with 141" with scenarios {
  with_example(() => {
    process = start_command("count camera log")
    process.close_output()
    expect process.wait_for_exit(1m) == 141
  })
}
