// Starts the real server on a simulated network, disk and clock. The tests that use it are in
// src/scenes/, with a file for each subject.
import server/scenarios

with scenarios

const staff_settings: List<Text> = [
  "RETOUCHER_TOKENS=rita:token-of-rita-0123456789",
  "DIRECTOR_TOKENS=dana:token-of-dana-0123456789",
]

pub fn with_server(scene: fn()) { scenarios.run(main, settings: staff_settings, scene) }

// The server's disk starts with those files.
pub fn with_saved_data(files: [(Str, [u8])], scene: fn()) {
  scenarios.run(main, settings: staff_settings, files: files, scene)
}

test "the server won't start if a name or a token is in both staff lists" {
  directors = each("rita:token-of-dana-0123456789", "dana:token-of-rita-0123456789")
  settings = [staff_settings[0], "DIRECTOR_TOKENS={directors}"]
  scenarios.run(main, autostart: false, settings: settings, () => {
    ended = scenarios.run_command("")
    expect ended.exit_code == 2 and ended.stderr.contains("can't share a name or a token")
    expect not ended.stderr.contains("0123456789")
  })
}
