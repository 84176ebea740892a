// The command. Only this module touches files and the terminal.
import cli
import io
import system
import ./birth { Drummer }
import ./cloth
import ./composer
import ./listener { Listener, Place, last_place }
import ./notation
import ./report
import ./sound

// Hides a child's name between two distant drums, and prints what each drummer plays.
data Options {
  birth: cli.File,  // the birth announcement
  wav: cli.File?,   // save the sound of the passage
  svg: cli.File?,   // save the score, as a length of cloth
  from: Place?,     // start at this place, or else at 0, indigo's landing
  to: Place?,       // end at this place, or else at 100, ochre's landing
  at: Place?,       // moor at this place all night; the bend is around 50
  only: Drummer?,   // leave the other drum out of the sound and the cloth
} where at is none or (from is none and to is none), "--at can't go with --from or --to"

Options is cli.Cli { birth as "BIRTH", only as "--only" }

fn Options.listener(self) -> Listener {
  if @at is some(place) { return Listener { from: place, to: place, only: @only } }
  Listener { from: @from else 0, to: @to else last_place, only: @only }
}

type SameFile {}

// Refuses to save over the birth, or to save both outputs in one file.
fn check_apart(first: cli.File?, second: cli.File?) {
  if first is some(one) and second is some(other) and is_one_file(one.path(), other.path()) {
    fail SameFile {}
  }
}

// A file that doesn't exist yet can only be told by its full path.
fn is_one_file(one: Path, other: Path) -> Bool {
  if io.exists(one) { return io.is_same_file(one, other) }
  io.is_within(one, other) and io.is_within(other, one)
}

fn run(options: Options) {
  // Only a night that the composer accepted, on a passage that it accepted, is drawn, sounded or
  // reported.
  claim before composer.listen(played, _) { composer.compose returned played }
  claim before cloth.svg(drawn) { composer.listen returned drawn }
  claim before sound.record(sounded, _) { composer.listen returned sounded }
  claim before report.text(reported) { composer.listen returned reported }

  // Nothing is saved for a passage that's refused.
  claim before io.save(_, _) { composer.listen returned _ }
  claim before io.save_with(_, _, _) { composer.listen returned _ }

  // No file is replaced until each pair of the three has been found to be apart.
  claim before io.save(_, _) {
    check_apart(options.birth, options.wav) returned _
      and check_apart(options.birth, options.svg) returned _
      and check_apart(options.svg, options.wav) returned _
  }

  claim before io.save_with(_, _, _) {
    check_apart(options.birth, options.wav) returned _
      and check_apart(options.birth, options.svg) returned _
      and check_apart(options.svg, options.wav) returned _
  }

  text = io.read_text(options.birth.path())
  check_apart(options.birth, options.wav)
  check_apart(options.birth, options.svg)
  check_apart(options.svg, options.wav)
  night = composer.listen(composer.compose(notation.parse(text)), options.listener())
  if options.svg is some(file) { io.save(file.path(), cloth.svg(night)) }

  // Two new names may only now turn out to be one, as on a disk that ignores case.
  check_apart(options.svg, options.wav)
  if options.wav is some(file) {
    io.save_with(file.path(), fill: add => sound.record(night, add))
  }

  Console.print(report.text(night))
}

fn explain(refusal: composer.Refusal) -> Text {
  match refusal {
    :name_in_praise(label) =>
      "the praise '{label}' has the whole name in it, which no drummer may play"
    :cannot_hide => "found no way to hide this name among this praise: try a longer name"
    :share_cannot_hide => "with this share one drummer would play the whole name, or it would be heard away from the bend"
    :too_long => "the drums would play for over six hours, which is too long for a WAV file"
  }
}

fn complain(exit_code: u8, message: Str) -> u8 {
  io.report(exit_code, "drums: {system.unquoted_line(message)}")
}

fn main() -> u8 {
  options = cli.read<Options>("drums") catch e { return cli.report(e) }
  run(options) catch failure {
    return match failure {
      notation.Mistake(mistake) => {
        prefix = if mistake.line is some(line) { "line {line}: " } else { "" }
        complain(1, prefix + mistake.message)
      }
      composer.Refusal(refusal) => complain(1, explain(refusal))
      composer.HeardOffBend(_) =>
        complain(1, "on this passage the name would be heard away from the bend")
      SameFile(_) => complain(2, "the birth and each output need a file of their own")
      io.Error(reason) => complain(2, "{reason}")
    }
  }

  0
}
