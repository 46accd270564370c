// Runs the real main on a simulated machine, for the tests of each subject.
import server/scenarios { CommandResult, read_file, run_command }
import ./viewer { film_of }
import ./main as tool

pub const directions = "co 3, turn\nRow 1: sl1, p2tog, turn\nbo\n"

// The machine has those directions in a file called "in".
pub fn with_tool(scene: fn()) {
  scenarios.run(tool.main, autostart: false, files: [("in", directions)], scene)
}

pub fn refusal(exit_code: u8, message: Str) -> CommandResult {
  CommandResult { exit_code, stderr: "sock-heel: {message}\n" }
}

// `stop` is where and why the lesson stops, if it does.
pub fn expect_listing(input: Str, listed: Str, stop: Str?) {
  ending = stop.map(why => refusal(1, "the lesson stops at {why}")) else CommandResult {}
  with_tool(() => {
    expect run_command("--loops", input) == CommandResult { ..ending, stdout: listed }
  })
}

// The command saves the lesson's picture, and prints nothing.
pub fn expect_picture(input: Str) {
  with_tool(() => {
    expect run_command("-o shape.svg", input) == CommandResult {}
    expect read_file("shape.svg") == film_of(input)
  })
}
