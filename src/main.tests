// These tests run the real main on a simulated machine.
import server/scenarios { CommandResult, run_command }

fn with_tool(scene: fn()) { scenarios.run(main, autostart: false, scene) }

fn prints(lines: Str) -> CommandResult { CommandResult { stdout: "{lines}\n" } }

fn refuses(message: Str) -> CommandResult {
  CommandResult { exit_code: 2, stderr: "tilings: {message}\n" }
}

test "shapes shows each orientation once" with scenarios {
  with_tool(() => {
    expect run_command("shapes domino 2x1") == prints("2 orientations\n\nx\nx\n\nxx")
    expect run_command("shapes S4 --turns fixed") == prints("1 orientation\n\n.xx\nxx.")
    expect run_command("shapes x.x") == refuses("\"x.x\" isn't in one piece")
  })
}
