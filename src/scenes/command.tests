// Helpers for the scenes, which are tests that run the real main on a simulated machine.
import server/scenarios { CommandResult, run_command }
import /src/main

// The machine has the two files "site" and "finds".
pub fn with_files(site: Str, finds: Str, scene: fn()) {
  scenarios.run(main.main, autostart: false, files: [("site", site), ("finds", finds)], scene)
}

pub fn run_drift(site: Str, finds: Str, options: Str = "") -> CommandResult {
  var result = CommandResult {}
  with_files(site, finds, () => { result = run_command("site finds {options}") })
  result
}

// Makes a catalog that has just the four columns that it needs.
pub fn with_header(rows: Str) -> Text { "interval,kind,size,count\n{rows}" }

// `body` is all that follows the report's heading.
pub fn expect_report(site: Str, finds: Str, body: Str) {
  heading =
    "2,000 trials with seed 1. An entry is flagged if under 5% of them put as many finds there."
  expect run_drift(site, finds) == CommandResult { stdout: "{heading}\n\n{body}\n" }
}

pub fn refusal(message: Str) -> CommandResult {
  CommandResult { exit_code: 2, stderr: "drift: {message}\n" }
}

pub fn expect_refusal(site: Str, finds: Str, message: Str) {
  expect run_drift(site, finds) == refusal(message)
}
