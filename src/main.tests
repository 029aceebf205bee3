// These tests run the real main on a simulated machine. Those of counts, boards, limits and letters
// are in src/main_*.tests, which share the helpers here.
import server/scenarios { CommandResult, run_command, start_command }

pub fn with_tool(scene: fn()) { scenarios.run(main, autostart: false, scene) }

pub fn prints(lines: Str) -> CommandResult { CommandResult { stdout: "{lines}\n" } }

pub fn refuses(message: Str) -> CommandResult {
  CommandResult { exit_code: 2, stderr: "tilings: {message}\n" }
}

pub const no_tilings = CommandResult { exit_code: 1, stderr: "tilings: the board has no tilings\n" }

pub fn no_tiling_after(last: Int) -> CommandResult {
  CommandResult {
    exit_code: 1,
    stderr: "tilings: there's no such tiling: they're numbered from 0 to {last}\n",
  }
}

pub fn count_ends_with(arguments: Str, ending: Str) -> Bool {
  run_command("count {arguments}").stdout.ends_with("{ending}\n")
}

test "shapes shows each orientation once" with scenarios {
  with_tool(() => {
    expect run_command("shapes domino 2x1") == prints("2 orientations\n\nx\nx\n\nxx")
    expect run_command("shapes S4 --turns fixed") == prints("1 orientation\n\n.xx\nxx.")
    expect run_command("shapes S4 --turns rotate")
      == prints("2 orientations\n\n.xx\nxx.\n\nx.\nxx\n.x")
    expect run_command("shapes x.x") == refuses("\"x.x\" isn't in one piece")
  })
}

test "draw shows the tilings that are asked for" with scenarios {
  with_tool(() => {
    expect run_command("draw 0,last domino -w 2 -l 2") == prints("""
      Tiling 0 of 2
      ┌───┬───┐
      │   │   │
      │   │   │
      │   │   │
      └───┴───┘

      Tiling 1 of 2
      ┌───────┐
      │       │
      ├───────┤
      │       │
      └───────┘
      """)
    expect run_command("draw random L3 --board xx/x.") == run_command("draw 0 L3 --board xx/x.")
    expect run_command("draw 77 L3 domino -w 4 -l 5") == run_command("draw 77 2x1 xx/.x -w 4 -l 5")
  })
}

test "a piece may be drawn around a hole" with scenarios {
  with_tool(() => {
    expect run_command("draw random U5 x -w 3 -l 2 --hole 2,2 --use U5=1") == prints("""
      Tiling 0 of 1
      ┌───────┐
      │       │
      │   ┌───┤
      │   │░░░│
      │   └───┤
      │       │
      └───────┘
      """)
  })
}

test "draw refuses a number that no tiling has" with scenarios {
  with_tool(() => {
    expect run_command("draw 0,11 domino -w 3 -l 4") == no_tiling_after(10)
    expect run_command("draw 0 domino -w 3 -l 3") == no_tilings
    expect run_command("draw 1,x domino -w 3 -l 4")
      == refuses("\"x\" isn't a tiling's number, last or random")
  })
}

test "a long drawing is cut into bands that fit the terminal" with scenarios {
  with_tool(() => {
    process = start_command("draw 0 domino -w 2 -l 50", has_terminal: true)
    expect process.wait_for_exit(1m) == 0
    expect process.terminal_output().lines().map(line => line.char_count()).max() == 77
  })
}
