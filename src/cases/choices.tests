// Whole reports on where each side cuts a single order, from the real command.
import server/scenarios { read_file, run_command, write_file }
import ../main { report_from, report_on, with_files }

test "the old module ends a length on the first reel that will do, and mixes batches"
    with scenarios {
  stock = """
    ROPE POLY12 0.05 2.00
    ROPE MANILA18 0.10 3.00
    REEL R1 POLY12 B41 21
    REEL R2 POLY12 B42 40
    REEL R3 POLY12 B43 30
    REEL M1 MANILA18 M7 24
    REEL M2 MANILA18 M8 28
    """

  orders = """
    sell Gull POLY12 55
    sell Tern MANILA18 2x20
    """

  expect report_on(stock, orders) == """
    ORDERS
    Line 1: sell Gull POLY12 55
      old  cut 40.00 from R2 + 15.00 from R1, scrap 0.05, IN PIECES
      new  refused: no piece is long enough
    Line 2: sell Tern MANILA18 2x20
      old  cut 20.00 from M1 and 20.00 from M2, scrap 0.20, MIXED BATCHES
      new  refused: no batch has both lengths

    SUMMARY                           Old   New
    Orders supplied as asked            0     0
    Orders supplied in pieces           1     0
    Pairs from mixed batches            1     0
    Sales refused                       0     2
    Reservations refused                0     0
    Collections refused                 0     0
    Reservations let down               0     0
    Cuts                                4     0
    Meters sold as asked             0.00  0.00
    Meters sold in pieces or mixed  95.00  0.00
    Meters scrapped as trim          0.25  0.00
    Meters scrapped as stubs         0.00  0.00

    BALANCE         Sold  Scrapped  Remaining  Measured
    POLY12    old  55.00      0.05      35.95     91.00
    POLY12    new   0.00      0.00      91.00     91.00
    MANILA18  old  40.00      0.20      11.80     52.00
    MANILA18  new   0.00      0.00      52.00     52.00

    """
}

test "the new choice avoids a stub, or sells from one that a reservation would leave"
    with scenarios {
  stock = """
    ROPE POLY12 0.05 2.00
    REEL R1 POLY12 B41 31.50
    REEL R2 POLY12 B42 100
    OFFCUT X1 POLY12 B41 10
    RESERVED Petrel POLY12 8.50 X1
    """

  orders = """
    sell Gull POLY12 30
    sell Tern POLY12 1
    collect Petrel
    """

  expect report_on(stock, orders) == """
    ORDERS
    Line 1: sell Gull POLY12 30
      old  cut 30.00 from R1, scrap 1.50
      new  cut 30.00 from R2, scrap 0.05
    Line 2: sell Tern POLY12 1
      old  cut 1.00 from R2, scrap 0.05
      new  cut 1.00 from X1, scrap 0.05
    Line 3: collect Petrel
      old  cut 8.50 from R2, scrap 0.05
      new  cut 8.50 from X1, scrap 0.45

    SUMMARY                           Old    New
    Orders supplied as asked            3      3
    Orders supplied in pieces           0      0
    Pairs from mixed batches            0      0
    Sales refused                       0      0
    Reservations refused                0      0
    Collections refused                 0      0
    Reservations let down               0      0
    Cuts                                3      3
    Meters sold as asked            39.50  39.50
    Meters sold in pieces or mixed   0.00   0.00
    Meters scrapped as trim          0.15   0.15
    Meters scrapped as stubs         1.45   0.40

    BALANCE        Sold  Scrapped  Remaining  Measured
    POLY12   old  39.50      1.60     100.40    141.50
    POLY12   new  39.50      0.55     101.45    141.50

    """
}

test "a reservation moves off a short reel before the first order" with scenarios {
  stock = """
    ROPE POLY12 0.05 2.00
    REEL R1 POLY12 B41 50
    REEL R2 POLY12 B42 48
    RESERVED Gull POLY12 45 R1
    """

  orders = """
    sell Tern POLY12 44
    short R1 10
    collect Gull
    """

  expect report_on(stock, orders) == """
    RESERVATIONS TAKEN OVER
      new  found R1 10.00 short
      new  reservation Gull is now on R2

    ORDERS
    Line 1: sell Tern POLY12 44
      old  found R1 10.00 short
           refused: the rope is needed for reservations
      new  refused: the rope is needed for reservations
    Line 2: short R1 10
      old  already found
      new  already found
    Line 3: collect Gull
      old  cut 45.00 from R2, scrap 0.05
      new  cut 45.00 from R2, scrap 0.05

    SUMMARY                           Old    New
    Orders supplied as asked            1      1
    Orders supplied in pieces           0      0
    Pairs from mixed batches            0      0
    Sales refused                       1      1
    Reservations refused                0      0
    Collections refused                 0      0
    Reservations let down               0      0
    Cuts                                1      1
    Meters sold as asked            45.00  45.00
    Meters sold in pieces or mixed   0.00   0.00
    Meters scrapped as trim          0.05   0.05
    Meters scrapped as stubs         0.00   0.00

    BALANCE        Sold  Scrapped  Remaining  Measured
    POLY12   old  45.00      0.05      42.95     88.00
    POLY12   new  45.00      0.05      42.95     88.00

    """
}

test "a reel under 20 m is saved as an offcut, which the old module passes over" with scenarios {
  stock = """
    ROPE POLY12 0.05 2.00
    REEL R1 POLY12 B41 50
    REEL R2 POLY12 B42 100
    """

  with_files(stock, "sell Gull POLY12 29.96", () => {
    expect report_from("stock orders --save next") == """
      ORDERS
      Line 1: sell Gull POLY12 29.96
        old  cut 29.96 from R1, scrap 0.05
        new  cut 29.96 from R1, scrap 0.05

      SUMMARY                           Old    New
      Orders supplied as asked            1      1
      Orders supplied in pieces           0      0
      Pairs from mixed batches            0      0
      Sales refused                       0      0
      Reservations refused                0      0
      Collections refused                 0      0
      Reservations let down               0      0
      Cuts                                1      1
      Meters sold as asked            29.96  29.96
      Meters sold in pieces or mixed   0.00   0.00
      Meters scrapped as trim          0.05   0.05
      Meters scrapped as stubs         0.00   0.00

      BALANCE        Sold  Scrapped  Remaining  Measured
      POLY12   old  29.96      0.05     119.99    150.00
      POLY12   new  29.96      0.05     119.99    150.00

      """

    saved = read_file("next") else panic("it was saved")
    expect saved.contains("OFFCUT R1 POLY12 B41 19.99\n")

    write_file("more", "sell Tern POLY12 10")
    expect report_from("next more") == """
      ORDERS
      Line 1: sell Tern POLY12 10
        old  cut 10.00 from R2, scrap 0.05
        new  cut 10.00 from R1, scrap 0.05

      SUMMARY                           Old    New
      Orders supplied as asked            1      1
      Orders supplied in pieces           0      0
      Pairs from mixed batches            0      0
      Sales refused                       0      0
      Reservations refused                0      0
      Collections refused                 0      0
      Reservations let down               0      0
      Cuts                                1      1
      Meters sold as asked            10.00  10.00
      Meters sold in pieces or mixed   0.00   0.00
      Meters scrapped as trim          0.05   0.05
      Meters scrapped as stubs         0.00   0.00

      BALANCE        Sold  Scrapped  Remaining  Measured
      POLY12   old  10.00      0.05     109.94    119.99
      POLY12   new  10.00      0.05     109.94    119.99

      """

    again = run_command("stock orders --save next")
    expect again.exit_code == 3 and again.stdout == "" and again.stderr.contains("save")
    expect read_file("next") == saved
  })
}
