// The `flies` command. It works in the current folder, where the researcher keeps crosses.txt.
import cli
import io
import ./class_report
import ./commands
import ./refusal { Refusal }
import ./scheme { Scheme }
import ./scheme_file

// Follows the fruit fly crosses that are described in ./crosses.txt.
data Options { command: Command }

type Command =
  | classes(cross: Text?)  // show the offspring of every cross, or of one

Options is cli.Cli { command as "COMMAND" }

fn load_scheme() -> Scheme {
  text = io.read_text("crosses.txt") catch io.Error { reason: :missing, .. } {
    fail Refusal { message: "this folder has no crosses.txt to describe your crosses" }
  }

  scheme_file.parse(text) catch mistake {
    var message = "crosses.txt:{mistake.line}: {mistake.message}"
    if not mistake.classes.is_empty() {
      message.add("\n{class_report.of_classes(mistake.classes, []).trim_end()}")
    }

    fail Refusal { message }
  }
}

fn run(options: Options) -> Text {
  match options.command {
    :classes(cross) => commands.classes(load_scheme(), cross)
  }
}

fn main() -> u8 {
  options = cli.read<Options>("flies") catch e { return cli.report(e) }
  output = run(options) catch e {
    match e {
      Refusal(refusal) => {
        io.print_error("flies: {refusal.message}")
        return 1
      }
      io.Error(error) => return io.report(2, "flies: {error}")
    }
  }

  io.with_stdout(add => add(output)) catch e { return io.report(3, "flies: output was lost: {e}") }
  0
}
