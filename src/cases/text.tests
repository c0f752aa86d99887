// Which characters the real command accepts in its files.
import server/scenarios { CommandResult, run_command, write_file }
import ../main { report_on, with_files }

test "a name that could garble or reverse the report is a bad line" with scenarios {
  stock = "ROPE POLY12 0.05 2.00\nREEL R1 POLY12 B41 60\n"
  orders = "sell Gull\u{9b}2J POLY12 5\n"
  with_files(stock, orders, () => {
    expect run_command("stock orders") == CommandResult {
      exit_code: 1,
      stderr: "ropecut: orders, line 1: the line has a control character\n",
    }

    write_file("stock", "{stock}RESERVED Tern\u{202e} POLY12 12 R1\n")
    write_file("orders", "sell Gull POLY12 5\n")
    expect run_command("stock orders") == CommandResult {
      exit_code: 1,
      stderr: "ropecut: stock, line 3: the line has a control character\n",
    }
  })
}

test "names in any script are welcome" with scenarios {
  stock = "ROPE POLY12 0.05 2.00\nREEL R1 POLY12 B41 60\n"
  orders = """
    # Ålesund – £5
    sell Måke POLY12 5
    reserve שחף POLY12 12
    sell L’Étoile POLY12 8
    """

  expect report_on(stock, orders) == """
    ORDERS
    Line 2: sell Måke POLY12 5
      old  cut 5.00 from R1, scrap 0.05
      new  cut 5.00 from R1, scrap 0.05
    Line 3: reserve שחף POLY12 12
      old  reserved against the total
      new  reserved on R1
    Line 4: sell L’Étoile POLY12 8
      old  cut 8.00 from R1, scrap 0.05
      new  cut 8.00 from R1, scrap 0.05

    SUMMARY                           Old    New
    Orders supplied as asked            2      2
    Orders supplied in pieces           0      0
    Pairs from mixed batches            0      0
    Sales refused                       0      0
    Reservations refused                0      0
    Collections refused                 0      0
    Reservations let down               0      0
    Cuts                                2      2
    Meters sold as asked            13.00  13.00
    Meters sold in pieces or mixed   0.00   0.00
    Meters scrapped as trim          0.10   0.10
    Meters scrapped as stubs         0.00   0.00

    BALANCE        Sold  Scrapped  Remaining  Measured
    POLY12   old  13.00      0.10      46.90     60.00
    POLY12   new  13.00      0.10      46.90     60.00

    """
}

test "a byte-order mark, CR LF, tabs and blank lines are accepted" with scenarios {
  stock = "\u{feff}# Monday\r\nROPE POLY12 0.05 2.00\r\nREEL R1 POLY12 B41 10.03\r\n"
  orders = "\u{feff}# Counter\r\n\r\nsell\tGull  POLY12 10\r\n"
  expect report_on(stock, orders) == """
    ORDERS
    Line 3: sell Gull POLY12 10
      old  cut 10.00 from R1, scrap 0.03
      new  cut 10.00 from R1, scrap 0.03

    SUMMARY                           Old    New
    Orders supplied as asked            1      1
    Orders supplied in pieces           0      0
    Pairs from mixed batches            0      0
    Sales refused                       0      0
    Reservations refused                0      0
    Collections refused                 0      0
    Reservations let down               0      0
    Cuts                                1      1
    Meters sold as asked            10.00  10.00
    Meters sold in pieces or mixed   0.00   0.00
    Meters scrapped as trim          0.03   0.03
    Meters scrapped as stubs         0.00   0.00

    BALANCE        Sold  Scrapped  Remaining  Measured
    POLY12   old  10.00      0.03       0.00     10.03
    POLY12   new  10.00      0.03       0.00     10.03

    """
}
