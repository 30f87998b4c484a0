// safecrop [--json] [FILE]
//
// Exits with 1 for a mistake in the input, with 2 for a wrong option or a file that can't be read,
// and with 3 if output was lost. Needing padding isn't a failure.
import cli
import io
import system
import ./choices
import ./reports
import ./requests

// Chooses crops of a photo that keep its subjects whole and leave room for a caption.
data Options {
  file: cli.FileOrDash?,  // the photo's size and marks, in JSON (default: standard input)
  json: Bool,             // print JSON in place of text
}

Options is cli.Cli { file as "FILE" }

fn report_error(exit_code: u8, message: Str) -> u8 {
  io.report(exit_code, "safecrop: {system.unquoted_line(message)}")
}

// Returns the exit code.
fn print(output: Str) -> u8 {
  io.write_stdout(output) catch e { return report_error(3, "output was lost: {e}") }
  0
}

fn main() -> u8 {
  options = cli.read<Options>("safecrop", prints_help: false) catch e {
    return if e.reason is :help {
      print(e.help.map(line => "{line}\n").join(""))
    } else {
      cli.report(e)
    }
  }

  source = io.reader_or_stdin(options.file?.path()).read_all() catch e {
    return report_error(2, "{e}")
  }

  request = requests.parse(source) catch e {
    return report_error(1, if e.path.is_empty() { e.reason } else { "{e.path}: {e.reason}" })
  }

  chosen =
    request.shapes.map(each => choices.choose(request.photo, each.name, each.shape, each.wish))
  print(if options.json { reports.as_json(chosen) } else { reports.as_text(chosen) })
}
