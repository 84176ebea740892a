// The command. Only this module touches files and the terminal.
import cli
import io
import system
import ./birth
import ./notation

// Hides a child's name between two distant drums, and prints what each drummer plays.
data Options {
  birth: cli.File,  // the birth announcement
}

Options is cli.Cli { birth as "BIRTH" }

fn run(options: Options) {
  written = notation.parse(io.read_text(options.birth.path()))
  Console.print("{written.title}\n{written.name.label} = {birth.spell(written.name.marks)}")
}

fn complain(exit_code: u8, message: Str) -> u8 {
  io.report(exit_code, "drums: {system.unquoted_line(message)}")
}

fn main() -> u8 {
  options = cli.read<Options>("drums") catch e { return cli.report(e) }
  run(options) catch failure {
    return match failure {
      notation.Mistake(mistake) => {
        place = if mistake.line is some(line) { "line {line}: " } else { "" }
        complain(1, place + mistake.message)
      }
      io.Error(reason) => complain(2, "{reason}")
    }
  }

  0
}
