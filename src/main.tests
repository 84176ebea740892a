// These tests run the real main on a simulated machine.
import server/scenarios { CommandResult, run_command }

const rains: [u8] = embed "../births/rains.birth"

fn with_tool(scene: fn()) {
  scenarios.run(main, autostart: false, () => {
    scenarios.write_file("rains.birth", rains)
    scene()
  })
}

test "prints the birth" with scenarios {
  with_tool(() => {
    expect run_command("rains.birth") == CommandResult {
      stdout: "A daughter, born in the first rains\nNimowei Yaumoni = H L / . \\ L H\n",
    }
  })
}

test "a mistake in the birth exits with 1, and a missing file with 2" with scenarios {
  with_tool(() => {
    scenarios.write_file("bad", "\nname A = H")
    expect run_command("bad") == CommandResult {
      exit_code: 1,
      stderr: "drums: line 2: a name needs a stroke for each drummer\n",
    }

    expect run_command("x")
      == CommandResult { exit_code: 2, stderr: "drums: \"x\": no such file or folder\n" }
  })
}
