// Runs the real main on a simulated machine, which has the files `camera` and `log`.
import server/scenarios { CommandResult }
import ../main
import ../testing/model { Campaign }

pub const example_camera: [u8] = embed "../../example/camera.txt"
pub const example_log: [u8] = embed "../../example/log.txt"

pub fn with_files(settings: [u8], log: [u8], scene: fn()) {
  scenarios.run(main.main, autostart: false, files: [("camera", settings), ("log", log)], scene)
}

pub fn with_example(scene: fn()) { with_files(example_camera, example_log, scene) }

pub fn with_campaign(campaign: Campaign, scene: fn()) {
  log = campaign.tests.map(choices => campaign.describe(choices.reversed())).join("\n")
  with_files(campaign.settings_file().bytes, log.bytes, scene)
}

pub fn prints(lines: Str) -> CommandResult { CommandResult { stdout: "{lines}\n" } }

pub fn refusal(exit_code: Int, message: Str) -> CommandResult {
  CommandResult { exit_code, stderr: "met: {message}\n" }
}

pub const small_camera =
  "mode: photo video\nformat: jpeg raw\nflash: off on\nforbid mode=video flash=on\n"

pub const camera_with_iso = "{small_camera}iso: 100 800 6400\n"

pub const log_with_iso = """
  mode=photo format=jpeg flash=off iso=100
  mode=video format=raw flash=off iso=800
  mode=photo format=raw flash=on
  """

pub const no_suspect =
  "this failed test has no suspect, so it may be flaky or need a higher --strength"
