// oneplan INPUT
//
// This is the only module that touches files or the terminal.
import cli
import io
import printf
import ./reading

// Moves several villages' phone networks into one numbering plan.
data Options {
  input: cli.File,  // the folder with the CSV files
}

Options is cli.Cli { input as "INPUT" }

const refused: u8 = 1
const cannot_read: u8 = 2

// A message may quote the input, so it's kept to one harmless line.
fn print_error(message: Str) { io.print_error(printf.replace_control_chars(message)) }

fn run(options: Options) {
  folder = options.input.path()
  input = reading.read(reading.Files.load(name => io.read_text("{folder}/{name}")))
  Console.print(input.networks.lines.size.with_noun("number", "numbers"))
}

fn main() -> u8 {
  options = cli.read<Options>("oneplan") catch e { return cli.report(e) }
  run(options) catch failure {
    match failure {
      io.Error(e) => return io.report(cannot_read, "oneplan: {e}")
      reading.InvalidInput(invalid) => {
        for problem in invalid.problems { print_error("{problem}") }
        return refused
      }
    }
  }

  0
}
