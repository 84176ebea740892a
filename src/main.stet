// The command. Only this module touches files and the terminal.
import cli
import io
import system
import ./cloth
import ./composer
import ./notation
import ./report
import ./sound

// Hides a child's name between two distant drums, and prints what each drummer plays.
data Options {
  birth: cli.File,  // the birth announcement
  wav: cli.File?,   // save the sound of the drift
  svg: cli.File?,   // save the score, as a length of cloth
}

Options is cli.Cli { birth as "BIRTH" }

type SameFile {}

// Refuses to save over the birth, or to save both outputs in one file.
fn check_apart(first: cli.File?, second: cli.File?) {
  if first is some(one) and second is some(other) and is_one_file(one.path(), other.path()) {
    fail SameFile {}
  }
}

// A file that doesn't exist yet can only be told by its full path.
fn is_one_file(one: Path, other: Path) -> Bool {
  if io.exists(one) { return io.is_same_file(one, other) }
  io.is_within(one, other) and io.is_within(other, one)
}

fn run(options: Options) {
  // Only a night that the composer accepted is drawn, sounded or reported.
  claim before cloth.svg(drawn) { composer.compose returned drawn }
  claim before sound.record(sounded, _) { composer.compose returned sounded }
  claim before report.text(reported) { composer.compose returned reported }

  // No file is replaced until each pair of the three has been found to be apart.
  claim before io.save(_, _) {
    check_apart(options.birth, options.wav) returned _
      and check_apart(options.birth, options.svg) returned _
      and check_apart(options.svg, options.wav) returned _
  }

  claim before io.save_with(_, _, _) {
    check_apart(options.birth, options.wav) returned _
      and check_apart(options.birth, options.svg) returned _
      and check_apart(options.svg, options.wav) returned _
  }

  text = io.read_text(options.birth.path())
  check_apart(options.birth, options.wav)
  check_apart(options.birth, options.svg)
  check_apart(options.svg, options.wav)
  night = composer.compose(notation.parse(text))
  if options.svg is some(file) { io.save(file.path(), cloth.svg(night)) }

  // Two new names may only now turn out to be one, as on a disk that ignores case.
  check_apart(options.svg, options.wav)
  if options.wav is some(file) {
    io.save_with(file.path(), fill: add => sound.record(night, add))
  }

  Console.print(report.text(night))
}

fn explain(refusal: composer.Refusal) -> Text {
  match refusal {
    :name_in_praise(label) =>
      "the praise '{label}' has the whole name in it, which no drummer may play"
    :cannot_hide => "found no way to hide this name among this praise: try a longer name"
    :too_long => "the drums would play for over six hours, which is too long for a WAV file"
  }
}

fn complain(exit_code: u8, message: Str) -> u8 {
  io.report(exit_code, "drums: {system.unquoted_line(message)}")
}

fn main() -> u8 {
  options = cli.read<Options>("drums") catch e { return cli.report(e) }
  run(options) catch failure {
    return match failure {
      notation.Mistake(mistake) => {
        place = if mistake.line is some(line) { "line {line}: " } else { "" }
        complain(1, place + mistake.message)
      }
      composer.Refusal(refusal) => complain(1, explain(refusal))
      SameFile(_) => complain(2, "the birth and each output need a file of their own")
      io.Error(reason) => complain(2, "{reason}")
    }
  }

  0
}
