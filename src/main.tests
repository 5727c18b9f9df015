// These tests run the real main on a simulated machine.
import server/scenarios { CommandResult, run_command, write_file }

const site = """
       V1      P1         V3
  [T1]-X---+--(>)-->------X--[T3]
           |
  [T2]-X---+
       V2
  """

fn with_tool(scene: fn()) {
  scenarios.run(main, autostart: false, files: [("site", site)], scene)
}

test "lists a diagram's equipment" with scenarios {
  stdout = """
    Tag  Kind           At    Piped to
    T1   tank                 V1
    T3   tank                 V3
    T2   tank                 V2
    V1   valve          2:6   T1 <-> P1, V2
    P1   pump           2:14  V1, V2 -> one-way valve at 2:18
         one-way valve  2:18  P1 -> V3
    V3   valve          2:25  one-way valve at 2:18 <-> T3
    V2   valve          4:6   T2 <-> V1, P1

    """
  with_tool(() => { expect run_command("site") == CommandResult { stdout } })
}

test "a diagram that's refused exits with 2, and says where each mistake is" with scenarios {
  stderr = """
    bad:1:6: V1 isn't near a symbol that needs a tag
    bad:3:6: this valve has no tag

    """
  with_tool(() => {
    write_file("bad", "     V1\n\n[T1]-X-[T2]")
    expect run_command("bad") == CommandResult { exit_code: 2, stderr }
  })
}

test "a file that's missing or isn't text exits with 2" with scenarios {
  with_tool(() => {
    expect run_command("x")
      == CommandResult { exit_code: 2, stderr: "valvecheck: x: no such file or folder\n" }
    write_file("binary", [0xff])
    expect run_command("binary").exit_code == 2
  })
}

test "a wrong command line exits with 2" with scenarios {
  with_tool(() => {
    expect run_command("").exit_code == 2
    expect run_command("--help").stdout.contains("usage")
  })
}
