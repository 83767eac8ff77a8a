// Runs the real main on a simulated machine. Most of the tests that do so are in end_to_end/.
import server/scenarios { CommandResult, run_command, start_command }
import ./end_to_end/samples { checkout }

// Runs the command on a new machine that has only these files, each a name and its contents.
pub fn run_tool(arguments: Str, files: [(Str, [u8])] = []) -> CommandResult {
  var printed = CommandResult {}
  scenarios.run(main, autostart: false, files: files, () => { printed = run_command(arguments) })
  printed
}

// In what this prints, the program's file is called p.
pub fn run_list(source: Str) -> CommandResult { run_tool("list p", [("p", source)]) }

// The program's file is called p, the tests' t and the excuses' e.
pub fn run_cover(
  source: Str,
  tests: Str = "",
  offered: Str? = none,
  options: Str = "",
) -> CommandResult {
  var files: List<(Str, [u8])> = [("p", source), ("t", tests)], arguments = "cover p t"
  if offered is some(text) {
    files.push(("e", text))
    arguments += " --excuses e"
  }

  run_tool("{arguments} {options}", files)
}

pub fn refusal(message: Str) -> CommandResult {
  CommandResult { exit_code: 2, stderr: "defuse: {message}\n" }
}

test "a reader that goes away ends the tool with 141" with scenarios {
  scenarios.run(main, autostart: false, files: [("p", checkout)], () => {
    process = start_command("list p")
    process.close_output()
    expect process.wait_for_exit(1m) == 141
  })
}
