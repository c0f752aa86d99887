// These tests run the real main, and the real C module, on a simulated machine.
import server/scenarios {
  CommandResult, check_all_or_nothing, check_concurrent, read_file, run_command, write_file,
}
import ./book { Books, Totals }
import ./length { meters }
import ./samples { eight_reels, first_twenty }

const example_stock: [u8] = embed "../example/stock.txt"
const example_orders: [u8] = embed "../example/orders.txt"
const example_report: [u8] = embed "../example/report.txt"

// Runs the scene on a machine that has these two files, named "stock" and "orders".
pub fn with_files(stock: [u8], orders: [u8], scene: fn()) {
  scenarios.run(main, autostart: false, files: [("stock", stock), ("orders", orders)], scene)
}

fn with_example(scene: fn()) { with_files(example_stock, example_orders, scene) }

// What a command prints in a scene. It has to succeed.
pub fn report_from(arguments: Str) -> Text {
  result = run_command(arguments)
  expect result.exit_code == 0 and result.stderr == ""
  result.stdout
}

// The report from one run on a machine of its own.
pub fn report_on(stock: Str, orders: Str) -> Text {
  var printed = ""
  with_files(stock, orders, () => { printed = report_from("stock orders") })
  printed
}

test "the example gives its report" with scenarios {
  with_example(() => {
    expect run_command("stock orders") == CommandResult { stdout: example_report.utf8_lossy() }
  })
}

test "a reservation that moves or has no rope is reported" with scenarios {
  stock = "\u{feff}ROPE A 0 0\r\nREEL R A B 50\r\nREEL S A B 45\r\nRESERVED GULL A 45 R\r\n"
  orders = "short R 10\nshort S 1\n"
  with_files(stock, orders, () => {
    expect run_command("stock orders").stdout.starts_with("""
      RESERVATIONS TAKEN OVER
        new  found R 10.00 short
        new  found S 1.00 short
        new  NO ROPE for reservation GULL

      ORDERS
      Line 1: short R 10
        old  found R 10.00 short
        new  already found
      Line 2: short S 1
        old  found S 1.00 short
        new  already found

      SUMMARY
      """)

    write_file("orders", "short R 10\n")
    expect run_command("stock orders").stdout.contains("reservation GULL is now on S\n")
  })
}

test "empty files give an empty summary" with scenarios {
  expect report_on("", "").starts_with("SUMMARY")
}

test "bad input stops the run before anything is printed" with scenarios {
  with_example(() => {
    write_file("bad", "sell Gull POLY12 5\nsell Tern HEMP 5\n")
    expect run_command("stock bad") == CommandResult {
      exit_code: 1,
      stderr: "ropecut: bad, line 2: the stock has no rope by that name\n",
    }

    expect run_command("bad orders") == CommandResult {
      exit_code: 1,
      stderr: "ropecut: bad, line 1: expected ROPE, REEL, OFFCUT or RESERVED\n",
    }

    expect run_command("stock x")
      == CommandResult { exit_code: 2, stderr: "ropecut: \"x\": no such file or folder\n" }
    expect run_command("stock").exit_code == 2
  })
}

test "books that don't add up are neither reported nor saved" with scenarios {
  // With no orders, the audit is the first to ask for any totals.
  with_files(example_stock, "", () => {
    Books.totals.answer_next(Totals { sold: 1, scrapped: 0, remaining: 19_800 })
    expect run_command("stock orders --save next") == CommandResult {
      exit_code: 4,
      stderr: "ropecut: the C module's books for POLY12 are wrong\n",
    }

    expect read_file("next") is none
  })
}

test "the saved stock carries a reservation over to the next day" with scenarios {
  with_files(example_stock, "reserve Skua POLY12 2x30\nsell Tern POLY12 12\nshort X3 1", () => {
    expect run_command("stock orders --save tuesday").exit_code == 0
    expect read_file("tuesday") == """
      ROPE POLY12 0.05 2.00
      REEL R1 POLY12 B41 60.00
      REEL R2 POLY12 B42 110.00
      OFFCUT X2 POLY12 B40 16.00
      RESERVED Petrel POLY12 40.00 R1
      RESERVED Skua POLY12 2x30.00 R2 R2

      ROPE MANILA18 0.10 3.00
      OFFCUT X3 MANILA18 M7 18.00
      OFFCUT X4 MANILA18 M7 18.00
      OFFCUT X5 MANILA18 M8 13.00

      """

    write_file("collect", "collect Skua")
    expect run_command("tuesday collect").stdout
      .contains("new  cut 30.00 from R2 and 30.00 from R2")
  })
}

test "saving never replaces a file" with scenarios {
  with_example(() => {
    name = each("stock", "orders")
    before = read_file(name)
    result = run_command("stock orders --save {name}")
    expect result.exit_code == 3 and result.stdout == "" and read_file(name) == before
  })
}

test "of two runs that save to one name, only one succeeds" with scenarios {
  with_example(() => {
    write_file("other", "sell Gull POLY12 5")
    check_concurrent("stock orders --save next", "stock other --save next")
  })
}

test "whatever fails, the saved stock is whole or isn't there" with scenarios {
  with_example(() => check_all_or_nothing("stock orders --save next"))
}

test "a job is cut whole or not at all, where the old side cuts part" with scenarios {
  stock = """
    ROPE POLY12 0.05 2.00
    ROPE MANILA18 0.10 3.00
    REEL R1 POLY12 B41 45
    REEL R2 POLY12 B42 100
    OFFCUT X1 MANILA18 M7 19
    OFFCUT X2 MANILA18 M7 15
    """

  orders = """
    sell Gull POLY12 30 MANILA18 15 POLY12 2x12
    sell Tern POLY12 60 MANILA18 25
    sell Auk POLY12 70
    """

  expect report_on(stock, orders) == """
    ORDERS
    Line 1: sell Gull POLY12 30 MANILA18 15 POLY12 2x12
      old  item 1 (POLY12 30.00): cut 30.00 from R1, scrap 0.05
           item 2 (POLY12 2x12.00): cut 12.00 from R2 and 12.00 from R2, scrap 0.10
           item 3 (MANILA18 15.00): cut 15.00 from X1, scrap 0.10
      new  item 1 (POLY12 30.00): cut 30.00 from R1, scrap 0.05
           item 2 (POLY12 2x12.00): cut 12.00 from R2 and 12.00 from R2, scrap 0.10
           item 3 (MANILA18 15.00): cut 15.00 from X2, scrap 0.00
    Line 2: sell Tern POLY12 60 MANILA18 25
      old  item 1 (POLY12 60.00): cut 60.00 from R2, scrap 0.05
           item 2 (MANILA18 25.00): refused: there isn't enough rope
           IN PART
      new  item 2 (MANILA18 25.00): refused: there isn't enough rope
    Line 3: sell Auk POLY12 70
      old  refused: there isn't enough rope
      new  cut 70.00 from R2, scrap 0.05

    SUMMARY                            Old     New
    Orders supplied as asked             4       4
    Orders supplied in pieces            0       0
    Pairs from mixed batches             0       0
    Sales refused                        2       2
    Reservations refused                 0       0
    Collections refused                  0       0
    Reservations let down                0       0
    Jobs supplied as asked               1       1
    Jobs supplied in part                1       0
    Cuts                                 5       5
    Meters sold as asked            129.00  139.00
    Meters sold in pieces or mixed    0.00    0.00
    Meters scrapped as trim           0.30    0.20
    Meters scrapped as stubs          0.00    0.00

    BALANCE          Sold  Scrapped  Remaining  Measured
    POLY12    old  114.00      0.20      30.80    145.00
    POLY12    new  124.00      0.20      20.80    145.00
    MANILA18  old   15.00      0.10      18.90     34.00
    MANILA18  new   15.00      0.00      19.00     34.00

    """
}

test "a job whose items crowd each other out moves nothing" with scenarios {
  stock = """
    ROPE POLY12 0.05 2.00
    ROPE MANILA18 0.10 3.00
    REEL R1 POLY12 B41 50
    REEL R2 POLY12 B42 31
    REEL M1 MANILA18 M7 30
    RESERVED Petrel POLY12 25 R1
    """

  orders = """
    sell Gull POLY12 45 MANILA18 20 MANILA18 10
    collect Petrel
    """

  expect report_on(stock, orders) == """
    ORDERS
    Line 1: sell Gull POLY12 45 MANILA18 20 MANILA18 10
      old  item 1 (POLY12 45.00): cut 45.00 from R1, scrap 0.05
           item 2 (MANILA18 20.00): cut 20.00 from M1, scrap 0.10
           item 3 (MANILA18 10.00): refused: there isn't enough rope
           IN PART
      new  item 3 (MANILA18 10.00): refused: no room beside the earlier items
    Line 2: collect Petrel
      old  cut 25.00 from R2, scrap 0.05
      new  cut 25.00 from R1, scrap 0.05

    SUMMARY                           Old    New
    Orders supplied as asked            3      1
    Orders supplied in pieces           0      0
    Pairs from mixed batches            0      0
    Sales refused                       1      3
    Reservations refused                0      0
    Collections refused                 0      0
    Reservations let down               0      0
    Jobs supplied as asked              0      0
    Jobs supplied in part               1      0
    Cuts                                3      1
    Meters sold as asked            90.00  25.00
    Meters sold in pieces or mixed   0.00   0.00
    Meters scrapped as trim          0.20   0.05
    Meters scrapped as stubs         0.00   0.00

    BALANCE         Sold  Scrapped  Remaining  Measured
    POLY12    old  70.00      0.10      10.90     81.00
    POLY12    new  25.00      0.05      55.95     81.00
    MANILA18  old  20.00      0.10       9.90     30.00
    MANILA18  new   0.00      0.00      30.00     30.00

    """
}

test "reserved jobs are saved, and are collected or canceled the next day" with scenarios {
  stock = """
    ROPE POLY12 0.05 2.00
    ROPE MANILA18 0.10 3.00
    REEL R1 POLY12 B41 50
    REEL R2 POLY12 B42 33
    REEL M1 MANILA18 M7 40
    """

  orders = """
    reserve Skua MANILA18 2x10 POLY12 20 POLY12 25 POLY12 30
    reserve Shag MANILA18 8 MANILA18 8
    sell Auk MANILA18 10
    """

  with_files(stock, orders, () => {
    expect report_from("stock orders --save next") == """
      ORDERS
      Line 1: reserve Skua MANILA18 2x10 POLY12 20 POLY12 25 POLY12 30
        old  item 1 (POLY12 20.00): reserved against the total
             item 2 (POLY12 25.00): reserved against the total
             item 3 (POLY12 30.00): reserved against the total
             item 4 (MANILA18 2x10.00): reserved against the total
        new  item 1 (POLY12 20.00): reserved on R1
             item 2 (POLY12 25.00): reserved on R1
             item 3 (POLY12 30.00): reserved on R2
             item 4 (MANILA18 2x10.00): reserved on M1 and M1
      Line 2: reserve Shag MANILA18 8 MANILA18 8
        old  item 1 (MANILA18 8.00): reserved against the total
             item 2 (MANILA18 8.00): reserved against the total
        new  item 1 (MANILA18 8.00): reserved on M1
             item 2 (MANILA18 8.00): reserved on M1
      Line 3: sell Auk MANILA18 10
        old  refused: the rope is needed for reservations
        new  refused: the rope is needed for reservations

      SUMMARY                          Old   New
      Orders supplied as asked           0     0
      Orders supplied in pieces          0     0
      Pairs from mixed batches           0     0
      Sales refused                      1     1
      Reservations refused               0     0
      Collections refused                0     0
      Reservations let down              0     0
      Jobs supplied as asked             0     0
      Jobs supplied in part              0     0
      Cuts                               0     0
      Meters sold as asked            0.00  0.00
      Meters sold in pieces or mixed  0.00  0.00
      Meters scrapped as trim         0.00  0.00
      Meters scrapped as stubs        0.00  0.00

      BALANCE        Sold  Scrapped  Remaining  Measured
      POLY12    old  0.00      0.00      83.00     83.00
      POLY12    new  0.00      0.00      83.00     83.00
      MANILA18  old  0.00      0.00      40.00     40.00
      MANILA18  new  0.00      0.00      40.00     40.00

      """

    write_file(
      "orders",
      """
        cancel Shag
        sell Auk MANILA18 10
        collect Skua
        collect Shag
        """,
    )

    expect report_from("next orders") == """
      ORDERS
      Line 1: cancel Shag
        old  canceled
        new  canceled
      Line 2: sell Auk MANILA18 10
        old  cut 10.00 from M1, scrap 0.10
        new  cut 10.00 from M1, scrap 0.10
      Line 3: collect Skua
        old  item 1 (POLY12 20.00): cut 20.00 from R1, scrap 0.05
             item 2 (POLY12 25.00): cut 25.00 from R1, scrap 0.05
             item 3 (POLY12 30.00): cut 30.00 from R2, scrap 0.05
             item 4 (MANILA18 2x10.00): cut 10.00 from M1 and 10.00 from M1, scrap 0.20
        new  item 1 (POLY12 20.00): cut 20.00 from R1, scrap 0.05
             item 2 (POLY12 25.00): cut 25.00 from R1, scrap 0.05
             item 3 (POLY12 30.00): cut 30.00 from R2, scrap 0.05
             item 4 (MANILA18 2x10.00): cut 10.00 from M1 and 10.00 from M1, scrap 0.20
      Line 4: collect Shag
        old  refused: there's no such reservation
        new  refused: there's no such reservation

      SUMMARY                            Old     New
      Orders supplied as asked             5       5
      Orders supplied in pieces            0       0
      Pairs from mixed batches             0       0
      Sales refused                        0       0
      Reservations refused                 0       0
      Collections refused                  0       0
      Reservations let down                0       0
      Jobs supplied as asked               1       1
      Jobs supplied in part                0       0
      Cuts                                 6       6
      Meters sold as asked            105.00  105.00
      Meters sold in pieces or mixed    0.00    0.00
      Meters scrapped as trim           0.45    0.45
      Meters scrapped as stubs          0.00    0.00

      BALANCE         Sold  Scrapped  Remaining  Measured
      POLY12    old  75.00      0.15       7.85     83.00
      POLY12    new  75.00      0.15       7.85     83.00
      MANILA18  old  30.00      0.30       9.70     40.00
      MANILA18  new  30.00      0.30       9.70     40.00

      """
  })
}

test "the shortfalls that a refused job finds stay found" with scenarios {
  stock = """
    ROPE POLY12 0.05 2.00
    ROPE MANILA18 0.10 3.00
    REEL R1 POLY12 B41 45
    REEL R2 POLY12 B42 100
    REEL M1 MANILA18 M7 40
    """

  orders = """
    sell Gull POLY12 40 MANILA18 35
    short R1 10
    short M1 8
    sell Tern POLY12 30 MANILA18 32
    """

  expect report_on(stock, orders) == """
    ORDERS
    Line 1: sell Gull POLY12 40 MANILA18 35
      old  found R1 10.00 short
           item 1 (POLY12 40.00): cut 40.00 from R2, scrap 0.05
           found M1 8.00 short
           item 2 (MANILA18 35.00): refused: there isn't enough rope
           IN PART
      new  found R1 10.00 short
           found M1 8.00 short
           item 2 (MANILA18 35.00): refused: there isn't enough rope
    Line 2: short R1 10
      old  already found
      new  already found
    Line 3: short M1 8
      old  already found
      new  already found
    Line 4: sell Tern POLY12 30 MANILA18 32
      old  item 1 (POLY12 30.00): cut 30.00 from R1, scrap 0.05
           item 2 (MANILA18 32.00): cut 32.00 from M1, scrap 0.00
      new  item 1 (POLY12 30.00): cut 30.00 from R1, scrap 0.05
           item 2 (MANILA18 32.00): cut 32.00 from M1, scrap 0.00

    SUMMARY                            Old    New
    Orders supplied as asked             3      2
    Orders supplied in pieces            0      0
    Pairs from mixed batches             0      0
    Sales refused                        1      2
    Reservations refused                 0      0
    Collections refused                  0      0
    Reservations let down                0      0
    Jobs supplied as asked               1      1
    Jobs supplied in part                1      0
    Cuts                                 3      2
    Meters sold as asked            102.00  62.00
    Meters sold in pieces or mixed    0.00   0.00
    Meters scrapped as trim           0.10   0.05
    Meters scrapped as stubs          0.00   0.00

    BALANCE         Sold  Scrapped  Remaining  Measured
    POLY12    old  70.00      0.10      64.90    135.00
    POLY12    new  30.00      0.05     104.95    135.00
    MANILA18  old  32.00      0.00       0.00     32.00
    MANILA18  new  32.00      0.00       0.00     32.00

    """
}

test "a job isn't collected until every item has rope" with scenarios {
  stock = """
    ROPE POLY12 0.05 2.00
    ROPE MANILA18 0.10 3.00
    REEL R1 POLY12 B41 60
    REEL M1 MANILA18 M7 40
    RESERVED Petrel MANILA18 25 M1
    RESERVED Skua MANILA18 20
    RESERVED Skua POLY12 40
    """

  orders = """
    collect Skua
    sell Auk POLY12 30
    cancel Petrel
    collect Skua
    """

  expect report_on(stock, orders) == """
    RESERVATIONS TAKEN OVER
      new  reservation Skua item 1 is now on R1
      new  NO ROPE for reservation Skua item 2

    ORDERS
    Line 1: collect Skua
      old  item 1 (POLY12 40.00): cut 40.00 from R1, scrap 0.05
           item 2 (MANILA18 20.00): cut 20.00 from M1, scrap 0.10
      new  item 2 (MANILA18 20.00): refused: the rope is needed for reservations
    Line 2: sell Auk POLY12 30
      old  refused: there isn't enough rope
      new  refused: the rope is needed for reservations
    Line 3: cancel Petrel
      old  canceled
      new  canceled
           reservation Skua item 2 is now on M1
    Line 4: collect Skua
      old  refused: there's no such reservation
      new  item 1 (POLY12 40.00): cut 40.00 from R1, scrap 0.05
           item 2 (MANILA18 20.00): cut 20.00 from M1, scrap 0.10

    SUMMARY                           Old    New
    Orders supplied as asked            2      2
    Orders supplied in pieces           0      0
    Pairs from mixed batches            0      0
    Sales refused                       1      1
    Reservations refused                0      0
    Collections refused                 0      2
    Reservations let down               0      2
    Jobs supplied as asked              1      1
    Jobs supplied in part               0      0
    Cuts                                2      2
    Meters sold as asked            60.00  60.00
    Meters sold in pieces or mixed   0.00   0.00
    Meters scrapped as trim          0.15   0.15
    Meters scrapped as stubs         0.00   0.00

    BALANCE         Sold  Scrapped  Remaining  Measured
    POLY12    old  40.00      0.05      19.95     60.00
    POLY12    new  40.00      0.05      19.95     60.00
    MANILA18  old  20.00      0.10      19.90     40.00
    MANILA18  new  20.00      0.10      19.90     40.00

    """
}

test "a job that can't be reserved whole holds no rope" with scenarios {
  stock = """
    ROPE POLY12 0.05 2.00
    ROPE MANILA18 0.10 3.00
    REEL R1 POLY12 B41 60
    REEL M1 MANILA18 M7 40
    RESERVED Petrel MANILA18 25 M1
    """

  orders = """
    reserve Skua POLY12 40 MANILA18 20
    sell Auk POLY12 30
    collect Skua
    """

  expect report_on(stock, orders) == """
    ORDERS
    Line 1: reserve Skua POLY12 40 MANILA18 20
      old  item 1 (POLY12 40.00): reserved against the total
           item 2 (MANILA18 20.00): refused: the rope is needed for reservations
      new  item 2 (MANILA18 20.00): refused: the rope is needed for reservations
    Line 2: sell Auk POLY12 30
      old  refused: the rope is needed for reservations
      new  cut 30.00 from R1, scrap 0.05
    Line 3: collect Skua
      old  item 1 (POLY12 40.00): cut 40.00 from R1, scrap 0.05
           item 2 (MANILA18 20.00): refused: there's no such reservation
           IN PART
      new  refused: there's no such reservation

    SUMMARY                           Old    New
    Orders supplied as asked            1      1
    Orders supplied in pieces           0      0
    Pairs from mixed batches            0      0
    Sales refused                       1      0
    Reservations refused                1      2
    Collections refused                 0      0
    Reservations let down               0      0
    Jobs supplied as asked              0      0
    Jobs supplied in part               1      0
    Cuts                                1      1
    Meters sold as asked            40.00  30.00
    Meters sold in pieces or mixed   0.00   0.00
    Meters scrapped as trim          0.05   0.05
    Meters scrapped as stubs         0.00   0.00

    BALANCE         Sold  Scrapped  Remaining  Measured
    POLY12    old  40.00      0.05      19.95     60.00
    POLY12    new  30.00      0.05      29.95     60.00
    MANILA18  old   0.00      0.00      40.00     40.00
    MANILA18  new   0.00      0.00      40.00     40.00

    """
}

test "an incomplete item is a bad line" with scenarios {
  stock = """
    ROPE POLY12 0.05 2.00
    ROPE MANILA18 0.10 3.00
    REEL R1 POLY12 B41 60
    """

  orders = """
    sell Gull POLY12 10 POLY12 12
    sell Tern POLY12 10 MANILA18
    """

  with_files(stock, orders, () => {
    expect run_command("stock orders") == CommandResult {
      exit_code: 1,
      stderr: "ropecut: orders, line 2: expected ROPE LENGTH for each item\n",
    }
  })
}

const stock_with_offcuts = """
  ROPE POLY12 0.05 2.00
  REEL R1 POLY12 B41 60.00
  REEL R2 POLY12 B42 110.00
  OFFCUT X1 POLY12 B41 12.00
  OFFCUT X2 POLY12 B40 16.00
  ROPE MANILA18 0.10 3.00
  OFFCUT X3 MANILA18 M7 19.00
  OFFCUT X4 MANILA18 M7 1.20
  """

test "a reel or an offcut is taken whole, however long or short" with scenarios {
  orders = "take Gull X2\ntake Tern R2\ntake Auk X4"
  expect report_on(stock_with_offcuts, orders) == """
    ORDERS
    Line 1: take Gull X2
      old  cut 16.00 from X2, scrap 0.00
      new  cut 16.00 from X2, scrap 0.00
    Line 2: take Tern R2
      old  cut 110.00 from R2, scrap 0.00
      new  cut 110.00 from R2, scrap 0.00
    Line 3: take Auk X4
      old  cut 1.20 from X4, scrap 0.00
      new  cut 1.20 from X4, scrap 0.00

    SUMMARY                            Old     New
    Orders supplied as asked             3       3
    Orders supplied in pieces            0       0
    Pairs from mixed batches             0       0
    Sales refused                        0       0
    Reservations refused                 0       0
    Collections refused                  0       0
    Reservations let down                0       0
    Cuts                                 3       3
    Meters sold as asked            127.20  127.20
    Meters sold in pieces or mixed    0.00    0.00
    Meters scrapped as trim           0.00    0.00
    Meters scrapped as stubs          0.00    0.00

    BALANCE          Sold  Scrapped  Remaining  Measured
    POLY12    old  126.00      0.00      72.00    198.00
    POLY12    new  126.00      0.00      72.00    198.00
    MANILA18  old    1.20      0.00      19.00     20.20
    MANILA18  new    1.20      0.00      19.00     20.20

    """
}

test "each side hands over the piece as its own cuts have left it" with scenarios {
  orders = "sell Gull POLY12 12\ntake Tern R1\ntake Auk X1\ntake Skua R1"
  expect report_on(stock_with_offcuts, orders) == """
    ORDERS
    Line 1: sell Gull POLY12 12
      old  cut 12.00 from R1, scrap 0.05
      new  cut 12.00 from X1, scrap 0.00
    Line 2: take Tern R1
      old  cut 47.95 from R1, scrap 0.00
      new  cut 60.00 from R1, scrap 0.00
    Line 3: take Auk X1
      old  cut 12.00 from X1, scrap 0.00
      new  refused: that piece is used up
    Line 4: take Skua R1
      old  refused: that piece is used up
      new  refused: that piece is used up

    SUMMARY                           Old    New
    Orders supplied as asked            3      2
    Orders supplied in pieces           0      0
    Pairs from mixed batches            0      0
    Sales refused                       1      2
    Reservations refused                0      0
    Collections refused                 0      0
    Reservations let down               0      0
    Cuts                                3      2
    Meters sold as asked            71.95  72.00
    Meters sold in pieces or mixed   0.00   0.00
    Meters scrapped as trim          0.05   0.00
    Meters scrapped as stubs         0.00   0.00

    BALANCE         Sold  Scrapped  Remaining  Measured
    POLY12    old  71.95      0.05     126.00    198.00
    POLY12    new  72.00      0.00     126.00    198.00
    MANILA18  old   0.00      0.00      20.20     20.20
    MANILA18  new   0.00      0.00      20.20     20.20

    """
}

test "a piece is measured before it's taken" with scenarios {
  orders = "take Gull X2\nshort X2 1.50\nshort R2 4\ntake Tern R2\ntake Auk X4\nshort X4 1.20"
  expect report_on(stock_with_offcuts, orders) == """
    ORDERS
    Line 1: take Gull X2
      old  found X2 1.50 short
           cut 14.50 from X2, scrap 0.00
      new  found X2 1.50 short
           cut 14.50 from X2, scrap 0.00
    Line 2: short X2 1.50
      old  already found
      new  already found
    Line 3: short R2 4
      old  found R2 4.00 short
      new  found R2 4.00 short
    Line 4: take Tern R2
      old  cut 106.00 from R2, scrap 0.00
      new  cut 106.00 from R2, scrap 0.00
    Line 5: take Auk X4
      old  found X4 1.20 short
           refused: that piece is used up
      new  found X4 1.20 short
           refused: that piece is used up
    Line 6: short X4 1.20
      old  already found
      new  already found

    SUMMARY                            Old     New
    Orders supplied as asked             2       2
    Orders supplied in pieces            0       0
    Pairs from mixed batches             0       0
    Sales refused                        1       1
    Reservations refused                 0       0
    Collections refused                  0       0
    Reservations let down                0       0
    Cuts                                 2       2
    Meters sold as asked            120.50  120.50
    Meters sold in pieces or mixed    0.00    0.00
    Meters scrapped as trim           0.00    0.00
    Meters scrapped as stubs          0.00    0.00

    BALANCE          Sold  Scrapped  Remaining  Measured
    POLY12    old  120.50      0.00      72.00    192.50
    POLY12    new  120.50      0.00      72.00    192.50
    MANILA18  old    0.00      0.00      19.00     19.00
    MANILA18  new    0.00      0.00      19.00     19.00

    """
}

test "a piece that's been taken is gone for later orders, and from the saved stock" with scenarios {
  orders = "take Gull X2\nsell Tern POLY12 16 MANILA18 10\ntake Auk X3\nsell Skua MANILA18 5"
  with_files(stock_with_offcuts, orders, () => {
    expect report_from("stock orders --save next") == """
      ORDERS
      Line 1: take Gull X2
        old  cut 16.00 from X2, scrap 0.00
        new  cut 16.00 from X2, scrap 0.00
      Line 2: sell Tern POLY12 16 MANILA18 10
        old  item 1 (POLY12 16.00): cut 16.00 from R1, scrap 0.05
             item 2 (MANILA18 10.00): cut 10.00 from X3, scrap 0.10
        new  item 1 (POLY12 16.00): cut 16.00 from R1, scrap 0.05
             item 2 (MANILA18 10.00): cut 10.00 from X3, scrap 0.10
      Line 3: take Auk X3
        old  cut 8.90 from X3, scrap 0.00
        new  cut 8.90 from X3, scrap 0.00
      Line 4: sell Skua MANILA18 5
        old  refused: there isn't enough rope
        new  refused: there isn't enough rope

      SUMMARY                           Old    New
      Orders supplied as asked            4      4
      Orders supplied in pieces           0      0
      Pairs from mixed batches            0      0
      Sales refused                       1      1
      Reservations refused                0      0
      Collections refused                 0      0
      Reservations let down               0      0
      Jobs supplied as asked              1      1
      Jobs supplied in part               0      0
      Cuts                                4      4
      Meters sold as asked            50.90  50.90
      Meters sold in pieces or mixed   0.00   0.00
      Meters scrapped as trim          0.15   0.15
      Meters scrapped as stubs         0.00   0.00

      BALANCE         Sold  Scrapped  Remaining  Measured
      POLY12    old  32.00      0.05     165.95    198.00
      POLY12    new  32.00      0.05     165.95    198.00
      MANILA18  old  18.90      0.10       1.20     20.20
      MANILA18  new  18.90      0.10       1.20     20.20

      """

    write_file("more", "take Shag X1\ntake Petrel X2\n")
    expect run_command("next more") == CommandResult {
      exit_code: 1,
      stderr: "ropecut: more, line 2: the stock has no piece by that name\n",
    }
  })
}

test "a take needs a new name and just one piece" with scenarios {
  orders = "take Gull X1\nsell Tern POLY12 5\nsell Gull POLY12 5\n"
  with_files(stock_with_offcuts, orders, () => {
    expect run_command("stock orders") == CommandResult {
      exit_code: 1,
      stderr: "ropecut: orders, line 3: another order or reservation has that name\n",
    }

    write_file("orders", "take Gull X1\ntake Tern X2 X3\n")
    expect run_command("stock orders") == CommandResult {
      exit_code: 1,
      stderr: "ropecut: orders, line 2: expected take NAME PIECE\n",
    }
  })
}

test "a name that could garble or reverse the report is a bad line" with scenarios {
  stock = "ROPE POLY12 0.05 2.00\nREEL R1 POLY12 B41 60\n"
  orders = "sell Gull\u{9b}2J POLY12 5\n"
  with_files(stock, orders, () => {
    expect run_command("stock orders") == CommandResult {
      exit_code: 1,
      stderr: "ropecut: orders, line 1: the line has a control character\n",
    }

    write_file("stock", "{stock}RESERVED Tern\u{202e} POLY12 12 R1\n")
    write_file("orders", "sell Gull POLY12 5\n")
    expect run_command("stock orders") == CommandResult {
      exit_code: 1,
      stderr: "ropecut: stock, line 3: the line has a control character\n",
    }
  })
}

test "names in any script are welcome" with scenarios {
  stock = "ROPE POLY12 0.05 2.00\nREEL R1 POLY12 B41 60\n"
  orders = """
    # Ålesund – £5
    sell Måke POLY12 5
    reserve שחף POLY12 12
    sell L’Étoile POLY12 8
    """

  expect report_on(stock, orders) == """
    ORDERS
    Line 2: sell Måke POLY12 5
      old  cut 5.00 from R1, scrap 0.05
      new  cut 5.00 from R1, scrap 0.05
    Line 3: reserve שחף POLY12 12
      old  reserved against the total
      new  reserved on R1
    Line 4: sell L’Étoile POLY12 8
      old  cut 8.00 from R1, scrap 0.05
      new  cut 8.00 from R1, scrap 0.05

    SUMMARY                           Old    New
    Orders supplied as asked            2      2
    Orders supplied in pieces           0      0
    Pairs from mixed batches            0      0
    Sales refused                       0      0
    Reservations refused                0      0
    Collections refused                 0      0
    Reservations let down               0      0
    Cuts                                2      2
    Meters sold as asked            13.00  13.00
    Meters sold in pieces or mixed   0.00   0.00
    Meters scrapped as trim          0.10   0.10
    Meters scrapped as stubs         0.00   0.00

    BALANCE        Sold  Scrapped  Remaining  Measured
    POLY12   old  13.00      0.10      46.90     60.00
    POLY12   new  13.00      0.10      46.90     60.00

    """
}

test "an offcut that no reservation could use is taken while one is unsure" with scenarios {
  offcuts = "OFFCUT X1 POLY12 B41 1.20\nOFFCUT X2 POLY12 B41 4.99\n"
  stock = eight_reels(first_twenty) + offcuts
  orders = "take Tern X1\ntake Auk X2\ntake Skua R4\nsell Gull POLY12 1\n"
  expect report_on(stock, orders) == """
    RESERVATIONS TAKEN OVER
      new  UNSURE of rope for reservation H20: the search reached its limit

    ORDERS
    Line 1: take Tern X1
      old  cut 1.20 from X1, scrap 0.00
      new  cut 1.20 from X1, scrap 0.00
    Line 2: take Auk X2
      old  cut 4.99 from X2, scrap 0.00
      new  cut 4.99 from X2, scrap 0.00
    Line 3: take Skua R4
      old  refused: the rope is needed for reservations
      new  refused: a reservation that has no rope may need this
    Line 4: sell Gull POLY12 1
      old  cut 1.00 from R0, scrap 0.05
      new  refused: a reservation that has no rope may need this

    SUMMARY                          Old   New
    Orders supplied as asked           3     2
    Orders supplied in pieces          0     0
    Pairs from mixed batches           0     0
    Sales refused                      1     2
    Reservations refused               0     0
    Collections refused                0     0
    Reservations let down              0     0
    Cuts                               3     2
    Meters sold as asked            7.19  6.19
    Meters sold in pieces or mixed  0.00  0.00
    Meters scrapped as trim         0.05  0.00
    Meters scrapped as stubs        0.00  0.00

    BALANCE       Sold  Scrapped  Remaining  Measured
    POLY12   old  7.19      0.05     501.97    509.21
    POLY12   new  6.19      0.00     503.02    509.21

    """
}

// Fifteen 50 m reels with something reserved on each, and twenty shorter ones that are free.
// There's room for 45 m once H1 moves to S1. The batch of the pair's reels decides where a search
// starts.
fn stock_one_move_short(pair_batch: Str, more_reels: Str = "") -> Text {
  var records = "ROPE POLY12 0.05 2.00\n"
  for at in 1..=2 { records.add("REEL P{at} POLY12 {pair_batch} 50\n") }
  for at in 1..=13 { records.add("REEL R{at} POLY12 B{at} 50\n") }
  for at in 1..=20 {
    records.add("REEL S{at} POLY12 C{at} {if at == 1 { 33 } else { 25 }}\n")
  }

  records.add("{more_reels}RESERVED Pair POLY12 2x30 P1 P2\nRESERVED H1 POLY12 30.50 R1\n")
  for at in 2..=13 {
    records.add("RESERVED H{at} POLY12 {meters(3300 + 50 * at)} R{at}\n")
  }

  records
}

test "a sale that one move would fit is made, and nobody else moves" with scenarios {
  stock = stock_one_move_short(each("B0", "Z"))
  orders = "sell Gull POLY12 45\n"
  expect report_on(stock, orders) == """
    ORDERS
    Line 1: sell Gull POLY12 45
      old  cut 45.00 from P1, scrap 0.05
      new  reservation H1 is now on S1
           cut 45.00 from R1, scrap 0.05

    SUMMARY                           Old    New
    Orders supplied as asked            1      1
    Orders supplied in pieces           0      0
    Pairs from mixed batches            0      0
    Sales refused                       0      0
    Reservations refused                0      0
    Collections refused                 0      0
    Reservations let down               0      0
    Cuts                                1      1
    Meters sold as asked            45.00  45.00
    Meters sold in pieces or mixed   0.00   0.00
    Meters scrapped as trim          0.05   0.05
    Meters scrapped as stubs         0.00   0.00

    BALANCE        Sold  Scrapped  Remaining  Measured
    POLY12   old  45.00      0.05    1212.95   1258.00
    POLY12   new  45.00      0.05    1212.95   1258.00

    """
}

test "a stock file's reservation that one move would fit has rope from the start" with scenarios {
  stock = "{stock_one_move_short("B0")}RESERVED Gull POLY12 45\n"
  orders = "sell Tern POLY12 1\ncollect Gull\n"
  expect report_on(stock, orders) == """
    RESERVATIONS TAKEN OVER
      new  reservation H1 is now on S1
      new  reservation Gull is now on R1

    ORDERS
    Line 1: sell Tern POLY12 1
      old  cut 1.00 from P1, scrap 0.05
      new  cut 1.00 from R1, scrap 0.05
    Line 2: collect Gull
      old  cut 45.00 from P1, scrap 0.05
      new  cut 45.00 from R1, scrap 0.05

    SUMMARY                           Old    New
    Orders supplied as asked            2      2
    Orders supplied in pieces           0      0
    Pairs from mixed batches            0      0
    Sales refused                       0      0
    Reservations refused                0      0
    Collections refused                 0      0
    Reservations let down               0      0
    Cuts                                2      2
    Meters sold as asked            46.00  46.00
    Meters sold in pieces or mixed   0.00   0.00
    Meters scrapped as trim          0.10   0.10
    Meters scrapped as stubs         0.00   0.00

    BALANCE        Sold  Scrapped  Remaining  Measured
    POLY12   old  46.00      0.10    1211.90   1258.00
    POLY12   new  46.00      0.10    1211.90   1258.00

    """
}

test "a piece is taken if one move would fit its reservation elsewhere" with scenarios {
  stock =
    stock_one_move_short("B0", more_reels: "REEL W POLY12 D1 45\n") + "RESERVED Gull POLY12 45 W\n"
  orders = "take Auk W\ncollect Gull\ncollect H1\n"
  expect report_on(stock, orders) == """
    ORDERS
    Line 1: take Auk W
      old  cut 45.00 from W, scrap 0.00
      new  reservation H1 is now on S1
           reservation Gull is now on R1
           cut 45.00 from W, scrap 0.00
    Line 2: collect Gull
      old  cut 45.00 from P1, scrap 0.05
      new  cut 45.00 from R1, scrap 0.05
    Line 3: collect H1
      old  cut 30.50 from P2, scrap 0.05
      new  cut 30.50 from S1, scrap 0.05

    SUMMARY                            Old     New
    Orders supplied as asked             3       3
    Orders supplied in pieces            0       0
    Pairs from mixed batches             0       0
    Sales refused                        0       0
    Reservations refused                 0       0
    Collections refused                  0       0
    Reservations let down                0       0
    Cuts                                 3       3
    Meters sold as asked            120.50  120.50
    Meters sold in pieces or mixed    0.00    0.00
    Meters scrapped as trim           0.10    0.10
    Meters scrapped as stubs          0.00    0.00

    BALANCE         Sold  Scrapped  Remaining  Measured
    POLY12   old  120.50      0.10    1182.40   1303.00
    POLY12   new  120.50      0.10    1182.40   1303.00

    """
}
