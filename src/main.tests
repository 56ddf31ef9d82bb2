// These tests run the real main on a simulated machine.
import server/scenarios { CommandResult, run_command }

fn with_tool(scene: fn()) {
  files = [("tiny.pgm", "P5 2 1 255\nab"), ("notes.txt", "hello")]
  scenarios.run(main, autostart: false, files: files.map(x => (x.0, x.1.bytes)), scene)
}

fn refusal(message: Str) -> CommandResult {
  CommandResult { exit_code: 2, stderr: "icetrace: {message}\n" }
}

test "a profile is read, and other files are refused" with scenarios {
  with_tool(() => {
    expect run_command("tiny.pgm") == CommandResult { stdout: "2 columns, 1 rows\n" }
    expect run_command("x") == refusal("\"x\": no such file or folder")
    expect run_command("notes.txt")
      == refusal("notes.txt: it isn't a binary PGM picture, which starts with P5")
  })
}
