// ropecut STOCK ORDERS [--save FILE]
//
// Follows the orders with the old C module's choice of reel and with the new one, and prints a
// report that compares them.
import cli
import io
import system
import ./book { BadRecord }
import ./comparison { Comparison, Unbalanced, compare }
import ./orders { BadOrder }
import ./report { report }

// Chooses where to cut rope, and compares that with the old stock module's choice.
data Options {
  stock: cli.File,
  orders: cli.File,
  save: cli.File?,  // write the stock that the new choice leaves to this new file
}

Options is cli.Cli { stock as "STOCK", orders as "ORDERS", save as "--save FILE" }

table Trouble | exit_code: u8 {
  bad_line    | 1
  unreadable  | 2
  unwritable  | 3
  unbalanced  | 4
}

type Failure { trouble: Trouble, message: Text }

fn read_input(file: cli.File) -> Text {
  text = io.read_text(file.path()) catch e { fail Failure { trouble: :unreadable, message: "{e}" } }
  text.trim_prefix("\u{feff}")
}

fn bad_line(file: cli.File, line: Size, problem: Str) -> Failure {
  Failure { trouble: :bad_line, message: "{file}, line {line}: {problem}" }
}

fn compare_files(options: Options) -> Comparison {
  records = read_input(options.stock)
  order_lines = read_input(options.orders)
  compare(records, order_lines) catch e {
    fail match e {
      BadRecord(bad) => bad_line(options.stock, bad.line, bad.problem)
      BadOrder(bad) => bad_line(options.orders, bad.line, bad.problem.message)
      Unbalanced(books) => Failure {
        trouble: :unbalanced,
        message: "the C module's books for {books.rope} are wrong",
      }
    }
  }
}

fn run(options: Options) {
  comparison = compare_files(options)

  // No file is replaced, so repeating a command can't take its orders off twice. Saving comes
  // first, so that nobody cuts from a report whose records weren't saved.
  if options.save is some(file) {
    io.save_new(file.path(), comparison.new_records) catch e {
      fail Failure { trouble: :unwritable, message: "can't save the stock: {e}" }
    }
  }

  io.write_stdout(report(comparison)) catch e {
    fail Failure { trouble: :unwritable, message: "the report is incomplete: {e}" }
  }
}

fn main() -> u8 {
  options = cli.read<Options>("ropecut") catch e { return cli.report(e) }
  run(options) catch failure {
    return io.report(failure.trouble.exit_code, "ropecut: {system.unquoted_line(failure.message)}")
  }

  0
}
