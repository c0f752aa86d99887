// These tests run the real main, and the real C module, on a simulated machine. They're about the
// command itself, and the owner's cases in cases/ use the same helpers.
import server/scenarios {
  CommandResult, check_all_or_nothing, check_concurrent, read_file, run_command, write_file,
}
import ./book { Books, Totals }

const example_stock: [u8] = embed "../example/stock.txt"
const example_orders: [u8] = embed "../example/orders.txt"
const example_report: [u8] = embed "../example/report.txt"
const example_jobs: [u8] = embed "../example/jobs.txt"
const example_take: [u8] = embed "../example/take.txt"
const readme: [u8] = embed "../README.md"

// Runs the scene on a machine that has these two files, named "stock" and "orders".
pub fn with_files(stock: [u8], orders: [u8], scene: fn()) {
  scenarios.run(main, autostart: false, files: [("stock", stock), ("orders", orders)], scene)
}

fn with_example(scene: fn()) { with_files(example_stock, example_orders, scene) }

// What a command prints in a scene. It has to succeed.
pub fn report_from(arguments: Str) -> Text {
  result = run_command(arguments)
  expect result.exit_code == 0 and result.stderr == ""
  result.stdout
}

// The report from one run on a machine of its own.
pub fn report_on(stock: Str, orders: Str) -> Text {
  var printed = ""
  with_files(stock, orders, () => { printed = report_from("stock orders") })
  printed
}

test "the example gives its report" with scenarios {
  with_example(() => {
    expect run_command("stock orders") == CommandResult { stdout: example_report.utf8_lossy() }
  })
}

test "the README's examples run as shown" with scenarios {
  (orders, lines_shown) = each((example_orders, 9), (example_jobs, 10), (example_take, 9))
  with_files(example_stock, orders, () => {
    lines = report_from("stock orders").lines().map(line => "    {line}\n")
    first = lines.find("    ORDERS\n") else panic("there are orders")
    expect readme.contains("\n\n{lines[first + 1..][..lines_shown].join("")}\n")
  })
}

test "a reservation that moves or has no rope is reported" with scenarios {
  stock = "\u{feff}ROPE A 0 0\r\nREEL R A B 50\r\nREEL S A B 45\r\nRESERVED GULL A 45 R\r\n"
  orders = "short R 10\nshort S 1\n"
  with_files(stock, orders, () => {
    expect run_command("stock orders").stdout.starts_with("""
      RESERVATIONS TAKEN OVER
        new  found R 10.00 short
        new  found S 1.00 short
        new  NO ROPE for reservation GULL

      ORDERS
      Line 1: short R 10
        old  found R 10.00 short
        new  already found
      Line 2: short S 1
        old  found S 1.00 short
        new  already found

      SUMMARY
      """)

    write_file("orders", "short R 10\n")
    expect run_command("stock orders").stdout.contains("reservation GULL is now on S\n")
  })
}

test "empty files give an empty summary" with scenarios {
  expect report_on("", "").starts_with("SUMMARY")
}

test "bad input stops the run before anything is printed" with scenarios {
  with_example(() => {
    write_file("bad", "sell Gull POLY12 5\nsell Tern HEMP 5\n")
    expect run_command("stock bad") == CommandResult {
      exit_code: 1,
      stderr: "ropecut: bad, line 2: the stock has no rope by that name\n",
    }

    expect run_command("bad orders") == CommandResult {
      exit_code: 1,
      stderr: "ropecut: bad, line 1: expected ROPE, REEL, OFFCUT or RESERVED\n",
    }

    expect run_command("stock x")
      == CommandResult { exit_code: 2, stderr: "ropecut: \"x\": no such file or folder\n" }
    expect run_command("stock").exit_code == 2
  })
}

test "books that don't add up are neither reported nor saved" with scenarios {
  // With no orders, the audit is the first to ask for any totals.
  with_files(example_stock, "", () => {
    Books.totals.answer_next(Totals { sold: 1, scrapped: 0, remaining: 19_800 })
    expect run_command("stock orders --save next") == CommandResult {
      exit_code: 4,
      stderr: "ropecut: the C module's books for POLY12 are wrong\n",
    }

    expect read_file("next") is none
  })
}

test "the saved stock carries a reservation over to the next day" with scenarios {
  with_files(example_stock, "reserve Skua POLY12 2x30\nsell Tern POLY12 12\nshort X3 1", () => {
    expect run_command("stock orders --save tuesday").exit_code == 0
    expect read_file("tuesday") == """
      ROPE POLY12 0.05 2.00
      REEL R1 POLY12 B41 60.00
      REEL R2 POLY12 B42 110.00
      OFFCUT X2 POLY12 B40 16.00
      RESERVED Petrel POLY12 40.00 R1
      RESERVED Skua POLY12 2x30.00 R2 R2

      ROPE MANILA18 0.10 3.00
      OFFCUT X3 MANILA18 M7 18.00
      OFFCUT X4 MANILA18 M7 18.00
      OFFCUT X5 MANILA18 M8 13.00

      """

    write_file("collect", "collect Skua")
    expect run_command("tuesday collect").stdout
      .contains("new  cut 30.00 from R2 and 30.00 from R2")
  })
}

test "saving never replaces a file" with scenarios {
  with_example(() => {
    name = each("stock", "orders")
    before = read_file(name)
    result = run_command("stock orders --save {name}")
    expect result.exit_code == 3 and result.stdout == "" and read_file(name) == before
  })
}

test "of two runs that save to one name, only one succeeds" with scenarios {
  with_example(() => {
    write_file("other", "sell Gull POLY12 5")
    check_concurrent("stock orders --save next", "stock other --save next")
  })
}

test "whatever fails, the saved stock is whole or isn't there" with scenarios {
  with_example(() => check_all_or_nothing("stock orders --save next"))
}
