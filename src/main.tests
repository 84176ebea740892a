// These tests run the real main on a simulated machine.
import server/scenarios { CommandResult, run_command }
import ./samples { flood_text, harvest_text, rains_text }

fn with_tool(scene: fn()) {
  scenarios.run(main, autostart: false, () => {
    scenarios.write_file("rains.birth", rains_text())
    scene()
  })
}

// The birth is refused with exit code 1, and nothing is printed or saved.
fn expect_refusal(text: Str, message: Str, options: Str = "") {
  scenarios.write_file("refused", text)
  expect run_command("refused --svg cloth --wav sound {options}")
    == CommandResult { exit_code: 1, stderr: "drums: {message}\n" }
  expect_nothing_saved()
}

fn expect_nothing_saved() {
  expect scenarios.read_file("cloth") is none and scenarios.read_file_bytes("sound") is none
}

const cannot_hide = "found no way to hide this name among this praise: try a longer name"

const share_cannot_hide =
  "with this share one drummer would play the whole name, or it would be heard away from the bend"

// The first rains, with one of its lines written another way.
fn rains_with(line: Str, in_its_place: Str) -> Text { rains_text().replace(line, in_its_place) }

// Reading a birth, and reporting it.

const rains_report = """
  A daughter, born in the first rains
  Nimowei Yaumoni = H L / . \\ L H

  indigo    H . . . / . . . . . L . . . . H H . H H L . . . .  rain x2
            H . . . / . . . . . L . . . . . H \\ . H H \\ . . .  heron x2
  ochre     . . L . . . . . \\ . . . H . . L L . / L . L L . .  ferry x3
            . . L . . . . . \\ . . . H . . . L L H . L L / . .  millet x1
  the bend  H . L . / . . . \\ . L . H

  The drums are 450 m apart, with a pulse of 150 ms. Ochre begins 331 ms after indigo.
  The drift takes 1:33. The name is heard 7 times, from 0:34 to 0:59.

  """

test "prints both parts, and when the name is heard" with scenarios {
  with_tool(() => {
    expect run_command("rains.birth") == CommandResult { stdout: rains_report }
  })
}

test "a title keeps a # that's part of a word, in the report and on the cloth" with scenarios {
  with_tool(() => {
    usual = "A daughter, born in the first rains"
    (lines, title) = each(
      ("Baby #2  # the family's own words", "Baby #2"),
      (
        "#1 daughter, who cries in C#\n#a comment\npulse 150#as usual",
        "#1 daughter, who cries in C#",
      ),
    )

    scenarios.write_file("titled", rains_with(usual, lines))
    expect run_command("titled --svg cloth")
      == CommandResult { stdout: rains_report.replace(usual, title) }
    picture = scenarios.read_file("cloth") else panic("expected a cloth")
    expect picture.contains(">{title}</text>") and picture.contains("<title>{title}</title>")
  })
}

const untidy_report = """
  A child is born
  Nimo Weini = H L . / H

  indigo    H . . . . . / . . . . . . . . . . .  hush x1
  ochre     . . L . . . . . H . . L L . \\ \\ . .  drum x30
            . . L . . . . . H . . . . . . . . .  hush x1
  the bend  H . L . . . / . H

  The drums are 300 m apart, with a pulse of 250 ms. Ochre begins 220 ms after indigo.
  The boat is moored at 62 for 2:22. The name is heard 31 times, from 0:00 to 2:17.

  """

test "a birth may be untidy and in any order, and its praise may be silent" with scenarios {
  with_tool(() => {
    lines = [
      "\u{feff}ochre drum x30 hush",
      "indigo\thush",
      "praise hush=.",
      "praise drum=LL.\\\\",
      "river 300",
      "pulse 250",
      "name Nimo Weini = HL./H",
    ]

    scenarios.write_file("untidy", lines.join("\r\n") + "\r\n")
    expect run_command("untidy --at 62") == CommandResult { stdout: untidy_report }
  })
}

test "a night of over six hours is refused" with scenarios {
  with_tool(() => {
    praise = "praise p = L L . H H \\ L L . H H \\ L"
    expect_refusal(
      "pulse 100\nname Nimo Weini = H L / H\n{praise}\nindigo p x9001\nochre p",
      "the drums would play for over six hours, which is too long for a WAV file",
    )
  })
}

test "a mistake in the birth exits with 1, and gives its line" with scenarios {
  with_tool(() => {
    expect_refusal("\nname A = H", "line 2: a name needs a stroke for each drummer")
  })
}

// Hiding the name.

test "says why a name can't be hidden" with scenarios {
  with_tool(() => {
    expect_refusal(
      "name Ni = HL/\npraise p = HL./\nindigo p\nochre p",
      "the praise 'p' has the whole name in it, which no drummer may play",
    )

    praise = "praise calm = L L\npraise loud = L H . L . . /"
    expect_refusal(
      "name Nimowei = H L /\n{praise}\nindigo calm\nochre calm loud",
      "the praise 'loud' has the whole name in it, which no drummer may play",
    )
  })
}

test "a birth that's refused is refused to every listener" with scenarios {
  with_tool(() => {
    expect_refusal(samples.just_upstream, cannot_hide, each("--from 0", "--at 50", "--only ochre"))
  })
}

const dealt_again_report = """
  A child is born
  Ni Mowei = H . . . . . L /

  indigo    . . . . . . . . . . . . L . . . . H . . . . . . . . . . . . / . .  a x1
  ochre     H . . . . . . . . . . . . . / . . L . . . . . . . . . . . . . . .  b x1
  the bend  H . . . . . . . . . . . L . /

  The drums are 1500 m apart, with a pulse of 150 ms. Ochre begins 1103 ms after indigo.
  The drift takes 2:05. The name is heard 7 times, from 0:47 to 1:19.

  """

test "the name is dealt again if the moving boat would hear the first deal early" with scenarios {
  with_tool(() => {
    scenarios.write_file("early", samples.far_upstream)
    expect run_command("early") == CommandResult { stdout: dealt_again_report }
  })
}

const short = """
  name Nini Momo = H H L L
  praise a = L H . H . .
  praise b = . \\ \\ \\ / /
  indigo a
  ochre b
  """

const short_report = """
  A child is born
  Nini Momo = H H L L

  indigo    H . H . . . . . . L H . H . . . .  a x1
  ochre     . . . . L . L . . . \\ \\ \\ / / . .  b x1
  the bend  H . H . L . L

  The drums are 450 m apart, with a pulse of 150 ms. Ochre begins 331 ms after indigo.
  The drift takes 1:04. The name is heard 8 times, from 0:23 to 0:42.

  """

test "a deal isn't passed over for a slip that the river can't cause" with scenarios {
  with_tool(() => {
    scenarios.write_file("short", short)
    expect run_command("short --svg short.svg") == CommandResult { stdout: short_report }
  })
}

// Choosing a passage, or one drum.

fn rains_ending(last_line: Str) -> CommandResult {
  CommandResult { stdout: "{rains_report.cut_text("The drift takes").0}{last_line}\n" }
}

test "a passage changes only the report's last line" with scenarios {
  with_tool(() => {
    expect run_command("rains.birth --from 0 --to 100") == CommandResult { stdout: rains_report }
    expect run_command("rains.birth --at 50") == rains_ending(
      "The boat is moored at 50 for 1:33. The name is heard 24 times, from 0:00 to 1:29."
    )
    expect run_command("rains.birth --from 20 --to 20 --svg moored.svg")
      == rains_ending("The boat is moored at 20 for 1:33. The name is not heard.")
    expect run_command("rains.birth --from 80 --to 45") == rains_ending(
      "The boat goes from 80 to 45 in 1:33. The name is heard 13 times, from 0:42 to 1:29."
    )
    expect run_command("rains.birth --to 39") == rains_ending(
      "The boat goes from 0 to 39 in 1:33. The name is heard once, from 1:27 to 1:29."
    )
    expect run_command("rains.birth --from 100")
      == rains_ending("The boat is moored at 100 for 1:33. The name is not heard.")
  })
}

const wide_alone_report = """
  A child is born
  Ni Nimo = H . . . . . . H L

  indigo    . . . . . . . . . . . . . . H . L . . H . . . . . . L . . . . . . . . . . . . . . . . . . . . . .  far x1
  ochre     H . . . . . . . . . . . . . . . . . . . . . . . . . . . . . . . . H . . . . . . . . . . . . . . .  late x1
  the bend  H . . . . . . . . . . . . . H . L

  The drums are 1500 m apart, with a pulse of 100 ms. Ochre begins 1103 ms after indigo.
  The boat goes from 100 to 0 in 2:04. Only indigo is heard. The name is not heard.

  """

test "one drum can be heard alone on any passage, and lacks the name" with scenarios {
  with_tool(() => {
    expect run_command("rains.birth --only indigo")
      == rains_ending("The drift takes 1:33. Only indigo is heard. The name is not heard.")

    scenarios.write_file("harvest", harvest_text())
    moored = run_command("harvest --at 50 --only ochre --svg ochre.svg").stdout
    expect moored.ends_with(
      "\nThe boat is moored at 50 for 1:00. Only ochre is heard. The name is not heard.\n"
    )

    scenarios.write_file("wide", samples.wide)
    expect run_command("wide --from 100 --to 0 --only indigo")
      == CommandResult { stdout: wide_alone_report }
  })
}

test "a passage that would hear the name away from the bend is refused" with scenarios {
  with_tool(() => {
    scenarios.write_file("wide", samples.wide)
    downstream = run_command("wide --from 0 --to 100")
    expect downstream.exit_code == 0
    expect downstream.stdout.ends_with(
      "\nThe drift takes 2:04. The name is heard 7 times, from 0:46 to 1:17.\n"
    )

    message = "on this passage the name would be heard away from the bend"
    expect_refusal(samples.wide, message, "--from 100 --to 0")
  })
}

const wrong_options: List<Text> = [
  "--at 50 --to 50",
  "--from 0 --at 0",
  "--at 101",
  "--from -1",
  "--to 33.5",
  "--to bend",
  "--at=",
  "--at",
  "--only both",
  "--only Indigo",
  "--only",
]

test "a wrong choice exits with 2, and saves nothing" with scenarios {
  with_tool(() => {
    for options in wrong_options {
      ended = run_command("rains.birth --svg cloth --wav sound {options}")
      expect ended.exit_code == 2 and ended.stdout == ""
      expect_nothing_saved()
    }
  })
}

// Giving a share.

const rains_shared_report = """
  A daughter, born in the first rains
  Nimowei Yaumoni = H L / . \\ L H

  indigo    . . L . / . . . . . L . . . . H H . H H L . . . .  rain x2
            . . L . / . . . . . L . . . . . H \\ . H H \\ . . .  heron x2
  ochre     H . . . . . . . \\ . . . H . . L L . / L . L L . .  ferry x3
            H . . . . . . . \\ . . . H . . . L L H . L L / . .  millet x1
  the bend  H . L . / . . . \\ . L . H

  The drums are 450 m apart, with a pulse of 150 ms. Ochre begins 331 ms after indigo.
  The drift takes 1:33. The name is heard 7 times, from 0:34 to 0:59.

  """

const flood_shared_report = """
  A child, born after nine floods
  Momowei Niniyau Moni = L L / . H H \\ . L H

  indigo    L . . . / . . . H . . . \\ . . . L . . . . L L . . L L . . / / . .  waiting x2
            L . . . / . . . H . . . \\ . . . L . . . . H H L . H H L . \\ L . .  elders x1
  ochre     . . L . . . . . . . H . . . . . . . H . . . . H H . . H / H . . .  lamp x2
            . . L . . . . . . . H . . . . . . . H . . L L L . \\ L . L L . . .  hippo x2
  the bend  L . L . / . . . H . H . \\ . . . L . H

  The drums are 900 m apart, with a pulse of 170 ms. Ochre begins 661 ms after indigo.
  The drift takes 2:19. The name is heard 7 times, from 0:52 to 1:29.

  """

test "the report's rounds follow a share, below the name or above it" with scenarios {
  with_tool(() => {
    scenarios.write_file("rains", rains_text() + "share ochre indigo indigo ochre indigo ochre\n")
    expect run_command("rains --svg rains.svg") == CommandResult { stdout: rains_shared_report }

    share = "share indigo ochre indigo indigo ochre indigo indigo ochre\n"
    scenarios.write_file("flood", share + flood_text())
    expect run_command("flood") == CommandResult { stdout: flood_shared_report }
  })
}

const harvest_shared_moored_report = """
  A son, born on the threshing floor
  Weimo Niyau = / L . H \\

  indigo    . . L . . . H . . . . L L H . L L . .  flail x3
            . . L . . . H . . . . H H \\ . . . . .  chaff x1
  ochre     / . . . . . . . \\ . . . H H H L . . .  goat x2
            / . . . . . . . \\ . . L / . L L H . .  store x2
            / . . . . . . . \\ . . H H \\ . . . . .  chaff x1
  the bend  / . L . . . H . \\

  The drums are 340 m apart, with a pulse of 125 ms. Ochre begins 250 ms after indigo.
  The boat is moored at 50 for 1:00. The name is heard 24 times, from 0:00 to 0:56.

  """

const rains_halved_alone_report = """
  A daughter, born in the first rains
  Nimowei Yaumoni = H L / . \\ L H

  indigo    H . L . / . . . . . . . . . . H H . H H L . . . .  rain x2
            H . L . / . . . . . . . . . . . H \\ . H H \\ . . .  heron x2
  ochre     . . . . . . . . \\ . L . H . . L L . / L . L L . .  ferry x3
            . . . . . . . . \\ . L . H . . . L L H . L L / . .  millet x1
  the bend  H . L . / . . . \\ . L . H

  The drums are 450 m apart, with a pulse of 150 ms. Ochre begins 331 ms after indigo.
  The boat goes from 80 to 45 in 1:33. Only ochre is heard. The name is not heard.

  """

test "a share is followed on a chosen passage, and with one drum" with scenarios {
  with_tool(() => {
    scenarios.write_file("harvest", harvest_text() + "share ochre indigo indigo ochre\n")
    expect run_command("harvest --at 50") == CommandResult { stdout: harvest_shared_moored_report }

    scenarios.write_file("rains", rains_text() + "share indigo indigo indigo ochre ochre ochre\n")
    expect run_command("rains --from 80 --to 45 --only ochre")
      == CommandResult { stdout: rains_halved_alone_report }
  })
}

const uneven_report = """
  A child is born
  Momo Nimo = L L H L

  indigo    L . L . . . L . . L . .  a x1
  ochre     . . . . H . . . . L . .  a x1
  the bend  L . L . H . L

  The drums are 450 m apart, with a pulse of 150 ms. Ochre begins 331 ms after indigo.
  The drift takes 0:46. The name is heard 8 times, from 0:17 to 0:30.

  """

test "an uneven share can save a name that no even deal hides" with scenarios {
  with_tool(() => {
    text = "name Momo Nimo = L L H L\npraise a = L\nindigo a\nochre a\n"
    expect_refusal(text, cannot_hide)

    scenarios.write_file("uneven", text + "share indigo indigo ochre indigo\n")
    expect run_command("uneven --svg uneven.svg") == CommandResult { stdout: uneven_report }
    expect scenarios.read_file("uneven.svg") is some(picture) and picture.ends_with("</svg>\n")
  })
}

const small = """
  name Nimowei Yaumoni = H L / . \\ L H
  praise rain = H H . H H L . .
  praise ferry = L L . / L . L L
  indigo rain
  ochre ferry
  """

test "a mistake in a share gives its line, and nothing is printed or saved" with scenarios {
  with_tool(() => {
    expect_refusal(
      "{small}\nshare ochre indigo blue ochre indigo ochre",
      "line 6: 'blue' isn't a drummer: write indigo or ochre",
    )
    expect_refusal(
      "{small}\nshare ochre indigo indigo ochre indigo",
      "line 6: the name has 6 strokes, but the share has 5",
    )
    expect_refusal(
      "share ochre indigo indigo indigo ochre indigo ochre\n{small}",
      "line 1: the name has 6 strokes, but the share has 7",
    )
    expect_refusal("{small}\nshare", "line 6: expected something after 'share'")

    share = "share ochre indigo indigo ochre indigo ochre"
    expect_refusal("{small}\n{share}\n{share}", "line 7: there's already a line for 'share'")
  })
}

test "a share that gives the name away is refused to every listener" with scenarios {
  with_tool(() => {
    expect_refusal(
      "{small}\nshare {"indigo ".repeat(6)}",
      share_cannot_hide,
      each("", "--at 50", "--only indigo", "--only ochre"),
    )
  })
}

// These parts make the name again if ochre is 900 ms early.
fn rains_in_threes() -> Text {
  rains_with(
    "Nimowei Yaumoni = H L / . \\ L H",
    "Ninini Momomo = H H H L L L\nshare indigo indigo ochre indigo indigo ochre",
  )
}

const threes_report = """
  A daughter, born in the first rains
  Ninini Momomo = H H H L L L

  indigo    H . H . . . L . L . . . . H H . H H L . . . .  rain x2
            H . H . . . L . L . . . . . H \\ . H H \\ . . .  heron x2
  ochre     . . . . H . . . . . L . . L L . / L . L L . .  ferry x3
            . . . . H . . . . . L . . . L L H . L L / . .  millet x1
  the bend  H . H . H . L . L . L

  The drums are 450 m apart, with a pulse of 150 ms. Ochre begins 331 ms after indigo.
  The drift takes 1:26. The name is heard 7 times, from 0:31 to 0:54.

  """

test "a share is drummed until the river is wide enough to give it away" with scenarios {
  with_tool(() => {
    expect_refusal("{rains_in_threes()}river 500", share_cannot_hide)

    scenarios.write_file("threes", rains_in_threes())
    expect run_command("threes") == CommandResult { stdout: threes_report }
  })
}

// These parts make the name again if ochre is 1200 ms late.
const near = """
  name Nini Nini = H H H H
  river 350
  praise a = / / . . . .
  praise b = / . L . . H
  indigo a
  ochre b
  share ochre indigo indigo indigo
  """

const near_report = """
  A child is born
  Nini Nini = H H H H

  indigo    . . H . H . H . . / / . . . . . .  a x1
  ochre     H . . . . . . . . / . L . . H . .  b x1
  the bend  H . H . H . H

  The drums are 350 m apart, with a pulse of 150 ms. Ochre begins 257 ms after indigo.
  The boat is moored at 0 for 1:04. The name is not heard.

  """

test "a share is drummed if ochre is never late enough to give it away" with scenarios {
  with_tool(() => {
    scenarios.write_file("near", near)
    expect run_command("near --at 0") == CommandResult { stdout: near_report }
  })
}

// Files.

test "a missing birth exits with 2" with scenarios {
  with_tool(() => {
    expect run_command("x")
      == CommandResult { exit_code: 2, stderr: "drums: \"x\": no such file or folder\n" }
  })
}

test "saves the cloth, and won't put the sound in the same file" with scenarios {
  with_tool(() => {
    expect run_command("rains.birth --svg out") == CommandResult { stdout: rains_report }
    expect run_command("rains.birth --svg new --wav new").exit_code == 2
    expect scenarios.read_file("out") is some(picture) and picture.ends_with("</svg>\n")
  })
}

test "the birth is never overwritten" with scenarios {
  with_tool(() => {
    text = each(rains_text(), "name Nimo Weini = H L / H\npraise p = L L\nindigo p\nochre p\n")
    scenarios.write_file("safe.birth", text)
    message = "drums: the birth and each output need a file of their own\n"
    expect run_command("safe.birth {each("--wav", "--svg")} ./safe.birth")
      == CommandResult { exit_code: 2, stderr: message }
    expect scenarios.read_file("safe.birth") == text
  })
}

test "a sound that's already there survives being named as both outputs" with scenarios {
  with_tool(() => {
    scenarios.write_file("night.wav", "last night's sound")
    expect run_command("rains.birth --wav night.wav --svg night.wav").exit_code == 2
    is_kept = scenarios.read_file("night.wav") == "last night's sound"
    expect is_kept
  })
}
