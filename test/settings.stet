// Checks that the built server refuses a bad grace period before it touches the disk.
//
// This starts in an empty folder, with the program's path in PROGRAM.
import exec
import io
import settings

fn expect_refused(grace_period: Setting) {
  program = settings.program("PROGRAM") else panic("PROGRAM isn't set")
  options = exec.Start {
    settings: [exec.EnvVar { name: "GRACE_PERIOD", value: grace_period }],
    overrides: exec.any_environment(),
  }

  ended = exec.run(program, options, timeout: 30s)
  if ended.status is not :exited(2) { panic("the server didn't exit with status 2") }
  if not ended.error.contains("GRACE_PERIOD") { panic("the error doesn't name the setting") }
  if io.list_names(".").has("data") { panic("the server made its data folder") }
}

fn main() {
  expect_refused("500ms")
  expect_refused("3651d")
  expect_refused("soon")
}
