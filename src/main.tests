// These tests run the real main on a simulated machine.
import server/scenarios { CommandResult, run_command }

const rains: [u8] = embed "../births/rains.birth"

fn with_tool(scene: fn()) {
  scenarios.run(main, autostart: false, () => {
    scenarios.write_file("rains.birth", rains)
    scene()
  })
}

const rains_report = """
  A daughter, born in the first rains
  Nimowei Yaumoni = H L / . \\ L H

  indigo    H . . . / . . . . . L . . . . H H . H H L . . . .  rain x2
            H . . . / . . . . . L . . . . . H \\ . H H \\ . . .  heron x2
  ochre     . . L . . . . . \\ . . . H . . L L . / L . L L . .  ferry x3
            . . L . . . . . \\ . . . H . . . L L H . L L / . .  millet x1
  the bend  H . L . / . . . \\ . L . H

  The drums are 450 m apart, with a pulse of 150 ms. Ochre begins 331 ms after indigo.
  The drift takes 1:33. The name is heard 7 times, from 0:34 to 0:59.

  """

test "prints both parts, and when the name is heard" with scenarios {
  with_tool(() => {
    expect run_command("rains.birth") == CommandResult { stdout: rains_report }
  })
}

test "says why a name can't be hidden" with scenarios {
  with_tool(() => {
    scenarios.write_file("loud", "name Ni = HL/\npraise p = HL./\nindigo p\nochre p")
    message = "drums: the praise 'p' has the whole name in it, which no drummer may play\n"
    expect run_command("loud") == CommandResult { exit_code: 1, stderr: message }
  })
}

test "a mistake in the birth exits with 1, and a missing file with 2" with scenarios {
  with_tool(() => {
    scenarios.write_file("bad", "\nname A = H")
    expect run_command("bad") == CommandResult {
      exit_code: 1,
      stderr: "drums: line 2: a name needs a stroke for each drummer\n",
    }

    expect run_command("x")
      == CommandResult { exit_code: 2, stderr: "drums: \"x\": no such file or folder\n" }
  })
}

test "the birth is never overwritten" with scenarios {
  with_tool(() => {
    message = "drums: the birth and each output need a file of their own\n"
    expect run_command("rains.birth {each("--wav", "--svg")} ./rains.birth")
      == CommandResult { exit_code: 2, stderr: message }
    expect scenarios.read_file_bytes("rains.birth") == copy rains
  })
}

test "saves the cloth, and won't put the sound in the same file" with scenarios {
  with_tool(() => {
    expect run_command("rains.birth --svg out") == CommandResult { stdout: rains_report }
    expect run_command("rains.birth --svg new --wav new").exit_code == 2
    expect scenarios.read_file("out") is some(picture) and picture.ends_with("</svg>\n")
  })
}

test "a sound that's already there survives being named as both outputs" with scenarios {
  with_tool(() => {
    scenarios.write_file("night.wav", "last night's sound")
    expect run_command("rains.birth --wav night.wav --svg night.wav").exit_code == 2
    is_kept = scenarios.read_file("night.wav") == "last night's sound"
    expect is_kept
  })
}
