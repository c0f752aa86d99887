// Whole reports on taking a piece, from the real command.
import server/scenarios { CommandResult, run_command, write_file }
import ../main { report_from, report_on, with_files }
import ../samples { eight_reels, first_twenty }

const stock_with_offcuts = """
  ROPE POLY12 0.05 2.00
  REEL R1 POLY12 B41 60.00
  REEL R2 POLY12 B42 110.00
  OFFCUT X1 POLY12 B41 12.00
  OFFCUT X2 POLY12 B40 16.00
  ROPE MANILA18 0.10 3.00
  OFFCUT X3 MANILA18 M7 19.00
  OFFCUT X4 MANILA18 M7 1.20
  """

test "a reel or an offcut is taken whole, however long or short" with scenarios {
  orders = "take Gull X2\ntake Tern R2\ntake Auk X4"
  expect report_on(stock_with_offcuts, orders) == """
    ORDERS
    Line 1: take Gull X2
      old  cut 16.00 from X2, scrap 0.00
      new  cut 16.00 from X2, scrap 0.00
    Line 2: take Tern R2
      old  cut 110.00 from R2, scrap 0.00
      new  cut 110.00 from R2, scrap 0.00
    Line 3: take Auk X4
      old  cut 1.20 from X4, scrap 0.00
      new  cut 1.20 from X4, scrap 0.00

    SUMMARY                            Old     New
    Orders supplied as asked             3       3
    Orders supplied in pieces            0       0
    Pairs from mixed batches             0       0
    Sales refused                        0       0
    Reservations refused                 0       0
    Collections refused                  0       0
    Reservations let down                0       0
    Cuts                                 3       3
    Meters sold as asked            127.20  127.20
    Meters sold in pieces or mixed    0.00    0.00
    Meters scrapped as trim           0.00    0.00
    Meters scrapped as stubs          0.00    0.00

    BALANCE          Sold  Scrapped  Remaining  Measured
    POLY12    old  126.00      0.00      72.00    198.00
    POLY12    new  126.00      0.00      72.00    198.00
    MANILA18  old    1.20      0.00      19.00     20.20
    MANILA18  new    1.20      0.00      19.00     20.20

    """
}

test "each side hands over the piece as its own cuts have left it" with scenarios {
  orders = "sell Gull POLY12 12\ntake Tern R1\ntake Auk X1\ntake Skua R1"
  expect report_on(stock_with_offcuts, orders) == """
    ORDERS
    Line 1: sell Gull POLY12 12
      old  cut 12.00 from R1, scrap 0.05
      new  cut 12.00 from X1, scrap 0.00
    Line 2: take Tern R1
      old  cut 47.95 from R1, scrap 0.00
      new  cut 60.00 from R1, scrap 0.00
    Line 3: take Auk X1
      old  cut 12.00 from X1, scrap 0.00
      new  refused: that piece is used up
    Line 4: take Skua R1
      old  refused: that piece is used up
      new  refused: that piece is used up

    SUMMARY                           Old    New
    Orders supplied as asked            3      2
    Orders supplied in pieces           0      0
    Pairs from mixed batches            0      0
    Sales refused                       1      2
    Reservations refused                0      0
    Collections refused                 0      0
    Reservations let down               0      0
    Cuts                                3      2
    Meters sold as asked            71.95  72.00
    Meters sold in pieces or mixed   0.00   0.00
    Meters scrapped as trim          0.05   0.00
    Meters scrapped as stubs         0.00   0.00

    BALANCE         Sold  Scrapped  Remaining  Measured
    POLY12    old  71.95      0.05     126.00    198.00
    POLY12    new  72.00      0.00     126.00    198.00
    MANILA18  old   0.00      0.00      20.20     20.20
    MANILA18  new   0.00      0.00      20.20     20.20

    """
}

test "a piece is measured before it's taken" with scenarios {
  orders = "take Gull X2\nshort X2 1.50\nshort R2 4\ntake Tern R2\ntake Auk X4\nshort X4 1.20"
  expect report_on(stock_with_offcuts, orders) == """
    ORDERS
    Line 1: take Gull X2
      old  found X2 1.50 short
           cut 14.50 from X2, scrap 0.00
      new  found X2 1.50 short
           cut 14.50 from X2, scrap 0.00
    Line 2: short X2 1.50
      old  already found
      new  already found
    Line 3: short R2 4
      old  found R2 4.00 short
      new  found R2 4.00 short
    Line 4: take Tern R2
      old  cut 106.00 from R2, scrap 0.00
      new  cut 106.00 from R2, scrap 0.00
    Line 5: take Auk X4
      old  found X4 1.20 short
           refused: that piece is used up
      new  found X4 1.20 short
           refused: that piece is used up
    Line 6: short X4 1.20
      old  already found
      new  already found

    SUMMARY                            Old     New
    Orders supplied as asked             2       2
    Orders supplied in pieces            0       0
    Pairs from mixed batches             0       0
    Sales refused                        1       1
    Reservations refused                 0       0
    Collections refused                  0       0
    Reservations let down                0       0
    Cuts                                 2       2
    Meters sold as asked            120.50  120.50
    Meters sold in pieces or mixed    0.00    0.00
    Meters scrapped as trim           0.00    0.00
    Meters scrapped as stubs          0.00    0.00

    BALANCE          Sold  Scrapped  Remaining  Measured
    POLY12    old  120.50      0.00      72.00    192.50
    POLY12    new  120.50      0.00      72.00    192.50
    MANILA18  old    0.00      0.00      19.00     19.00
    MANILA18  new    0.00      0.00      19.00     19.00

    """
}

test "a piece that's been taken is gone for later orders, and from the saved stock" with scenarios {
  orders = "take Gull X2\nsell Tern POLY12 16 MANILA18 10\ntake Auk X3\nsell Skua MANILA18 5"
  with_files(stock_with_offcuts, orders, () => {
    expect report_from("stock orders --save next") == """
      ORDERS
      Line 1: take Gull X2
        old  cut 16.00 from X2, scrap 0.00
        new  cut 16.00 from X2, scrap 0.00
      Line 2: sell Tern POLY12 16 MANILA18 10
        old  item 1 (POLY12 16.00): cut 16.00 from R1, scrap 0.05
             item 2 (MANILA18 10.00): cut 10.00 from X3, scrap 0.10
        new  item 1 (POLY12 16.00): cut 16.00 from R1, scrap 0.05
             item 2 (MANILA18 10.00): cut 10.00 from X3, scrap 0.10
      Line 3: take Auk X3
        old  cut 8.90 from X3, scrap 0.00
        new  cut 8.90 from X3, scrap 0.00
      Line 4: sell Skua MANILA18 5
        old  refused: there isn't enough rope
        new  refused: there isn't enough rope

      SUMMARY                           Old    New
      Orders supplied as asked            4      4
      Orders supplied in pieces           0      0
      Pairs from mixed batches            0      0
      Sales refused                       1      1
      Reservations refused                0      0
      Collections refused                 0      0
      Reservations let down               0      0
      Jobs supplied as asked              1      1
      Jobs supplied in part               0      0
      Cuts                                4      4
      Meters sold as asked            50.90  50.90
      Meters sold in pieces or mixed   0.00   0.00
      Meters scrapped as trim          0.15   0.15
      Meters scrapped as stubs         0.00   0.00

      BALANCE         Sold  Scrapped  Remaining  Measured
      POLY12    old  32.00      0.05     165.95    198.00
      POLY12    new  32.00      0.05     165.95    198.00
      MANILA18  old  18.90      0.10       1.20     20.20
      MANILA18  new  18.90      0.10       1.20     20.20

      """

    write_file("more", "take Shag X1\ntake Petrel X2\n")
    expect run_command("next more") == CommandResult {
      exit_code: 1,
      stderr: "ropecut: more, line 2: the stock has no piece by that name\n",
    }
  })
}

test "an offcut that no reservation could use is taken while one is unsure" with scenarios {
  offcuts = "OFFCUT X1 POLY12 B41 1.20\nOFFCUT X2 POLY12 B41 4.99\n"
  stock = eight_reels(first_twenty) + offcuts
  orders = "take Tern X1\ntake Auk X2\ntake Skua R4\nsell Gull POLY12 1\n"
  expect report_on(stock, orders) == """
    RESERVATIONS TAKEN OVER
      new  UNSURE of rope for reservation H20: the search reached its limit

    ORDERS
    Line 1: take Tern X1
      old  cut 1.20 from X1, scrap 0.00
      new  cut 1.20 from X1, scrap 0.00
    Line 2: take Auk X2
      old  cut 4.99 from X2, scrap 0.00
      new  cut 4.99 from X2, scrap 0.00
    Line 3: take Skua R4
      old  refused: the rope is needed for reservations
      new  refused: a reservation that has no rope may need this
    Line 4: sell Gull POLY12 1
      old  cut 1.00 from R0, scrap 0.05
      new  refused: a reservation that has no rope may need this

    SUMMARY                          Old   New
    Orders supplied as asked           3     2
    Orders supplied in pieces          0     0
    Pairs from mixed batches           0     0
    Sales refused                      1     2
    Reservations refused               0     0
    Collections refused                0     0
    Reservations let down              0     0
    Cuts                               3     2
    Meters sold as asked            7.19  6.19
    Meters sold in pieces or mixed  0.00  0.00
    Meters scrapped as trim         0.05  0.00
    Meters scrapped as stubs        0.00  0.00

    BALANCE       Sold  Scrapped  Remaining  Measured
    POLY12   old  7.19      0.05     501.97    509.21
    POLY12   new  6.19      0.00     503.02    509.21

    """
}

test "a take needs a new name and just one piece" with scenarios {
  orders = "take Gull X1\nsell Tern POLY12 5\nsell Gull POLY12 5\n"
  with_files(stock_with_offcuts, orders, () => {
    expect run_command("stock orders") == CommandResult {
      exit_code: 1,
      stderr: "ropecut: orders, line 3: another order or reservation has that name\n",
    }

    write_file("orders", "take Gull X1\ntake Tern X2 X3\n")
    expect run_command("stock orders") == CommandResult {
      exit_code: 1,
      stderr: "ropecut: orders, line 2: expected take NAME PIECE\n",
    }
  })
}
