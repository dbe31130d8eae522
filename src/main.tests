// Helpers for the tests in command/, which run the real main on a simulated machine.
import server/scenarios { run_command }

pub const pump: [u8] = embed "../examples/pump.txt"

pub fn with_tool(scene: fn()) {
  scenarios.run(main, autostart: false, files: [("examples/pump.txt", pump.utf8_lossy())], scene)
}

// Returns what a command prints. It has to succeed, and complain of nothing.
pub fn output_of(arguments: Str, input: Str = "") -> Text {
  run = run_command(arguments, input: input)
  expect run.exit_code == 0 and run.stderr == ""
  run.stdout
}

// Returns the reports on a workload whose steps are separated by semicolons.
pub fn reports_on(options: Str, steps: [Str]) -> Text {
  output_of("run {options}", as_lines(steps))
}

pub fn as_lines(steps: [Str]) -> Text { steps.join("\n").replace("; ", "\n") }

// Two servers, which take pages of eight words in turn.
pub const tiny = "--servers 2 --page-bytes 64 --stripe-pages 1"

// Three servers, which take pages of eight words in turn.
pub const three = "--servers 3 --page-bytes 64 --stripe-pages 1 --cache-pages 1"
