// Whole reports on jobs, from the real command.
import server/scenarios { CommandResult, run_command, write_file }
import ../main { report_from, report_on, with_files }

test "a job is cut whole or not at all, where the old side cuts part" with scenarios {
  stock = """
    ROPE POLY12 0.05 2.00
    ROPE MANILA18 0.10 3.00
    REEL R1 POLY12 B41 45
    REEL R2 POLY12 B42 100
    OFFCUT X1 MANILA18 M7 19
    OFFCUT X2 MANILA18 M7 15
    """

  orders = """
    sell Gull POLY12 30 MANILA18 15 POLY12 2x12
    sell Tern POLY12 60 MANILA18 25
    sell Auk POLY12 70
    """

  expect report_on(stock, orders) == """
    ORDERS
    Line 1: sell Gull POLY12 30 MANILA18 15 POLY12 2x12
      old  item 1 (POLY12 30.00): cut 30.00 from R1, scrap 0.05
           item 2 (POLY12 2x12.00): cut 12.00 from R2 and 12.00 from R2, scrap 0.10
           item 3 (MANILA18 15.00): cut 15.00 from X1, scrap 0.10
      new  item 1 (POLY12 30.00): cut 30.00 from R1, scrap 0.05
           item 2 (POLY12 2x12.00): cut 12.00 from R2 and 12.00 from R2, scrap 0.10
           item 3 (MANILA18 15.00): cut 15.00 from X2, scrap 0.00
    Line 2: sell Tern POLY12 60 MANILA18 25
      old  item 1 (POLY12 60.00): cut 60.00 from R2, scrap 0.05
           item 2 (MANILA18 25.00): refused: there isn't enough rope
           IN PART
      new  item 2 (MANILA18 25.00): refused: there isn't enough rope
    Line 3: sell Auk POLY12 70
      old  refused: there isn't enough rope
      new  cut 70.00 from R2, scrap 0.05

    SUMMARY                            Old     New
    Orders supplied as asked             4       4
    Orders supplied in pieces            0       0
    Pairs from mixed batches             0       0
    Sales refused                        2       2
    Reservations refused                 0       0
    Collections refused                  0       0
    Reservations let down                0       0
    Jobs supplied as asked               1       1
    Jobs supplied in part                1       0
    Cuts                                 5       5
    Meters sold as asked            129.00  139.00
    Meters sold in pieces or mixed    0.00    0.00
    Meters scrapped as trim           0.30    0.20
    Meters scrapped as stubs          0.00    0.00

    BALANCE          Sold  Scrapped  Remaining  Measured
    POLY12    old  114.00      0.20      30.80    145.00
    POLY12    new  124.00      0.20      20.80    145.00
    MANILA18  old   15.00      0.10      18.90     34.00
    MANILA18  new   15.00      0.00      19.00     34.00

    """
}

test "a job whose items crowd each other out moves nothing" with scenarios {
  stock = """
    ROPE POLY12 0.05 2.00
    ROPE MANILA18 0.10 3.00
    REEL R1 POLY12 B41 50
    REEL R2 POLY12 B42 31
    REEL M1 MANILA18 M7 30
    RESERVED Petrel POLY12 25 R1
    """

  orders = """
    sell Gull POLY12 45 MANILA18 20 MANILA18 10
    collect Petrel
    """

  expect report_on(stock, orders) == """
    ORDERS
    Line 1: sell Gull POLY12 45 MANILA18 20 MANILA18 10
      old  item 1 (POLY12 45.00): cut 45.00 from R1, scrap 0.05
           item 2 (MANILA18 20.00): cut 20.00 from M1, scrap 0.10
           item 3 (MANILA18 10.00): refused: there isn't enough rope
           IN PART
      new  item 3 (MANILA18 10.00): refused: no room beside the earlier items
    Line 2: collect Petrel
      old  cut 25.00 from R2, scrap 0.05
      new  cut 25.00 from R1, scrap 0.05

    SUMMARY                           Old    New
    Orders supplied as asked            3      1
    Orders supplied in pieces           0      0
    Pairs from mixed batches            0      0
    Sales refused                       1      3
    Reservations refused                0      0
    Collections refused                 0      0
    Reservations let down               0      0
    Jobs supplied as asked              0      0
    Jobs supplied in part               1      0
    Cuts                                3      1
    Meters sold as asked            90.00  25.00
    Meters sold in pieces or mixed   0.00   0.00
    Meters scrapped as trim          0.20   0.05
    Meters scrapped as stubs         0.00   0.00

    BALANCE         Sold  Scrapped  Remaining  Measured
    POLY12    old  70.00      0.10      10.90     81.00
    POLY12    new  25.00      0.05      55.95     81.00
    MANILA18  old  20.00      0.10       9.90     30.00
    MANILA18  new   0.00      0.00      30.00     30.00

    """
}

test "reserved jobs are saved, and are collected or canceled the next day" with scenarios {
  stock = """
    ROPE POLY12 0.05 2.00
    ROPE MANILA18 0.10 3.00
    REEL R1 POLY12 B41 50
    REEL R2 POLY12 B42 33
    REEL M1 MANILA18 M7 40
    """

  orders = """
    reserve Skua MANILA18 2x10 POLY12 20 POLY12 25 POLY12 30
    reserve Shag MANILA18 8 MANILA18 8
    sell Auk MANILA18 10
    """

  with_files(stock, orders, () => {
    expect report_from("stock orders --save next") == """
      ORDERS
      Line 1: reserve Skua MANILA18 2x10 POLY12 20 POLY12 25 POLY12 30
        old  item 1 (POLY12 20.00): reserved against the total
             item 2 (POLY12 25.00): reserved against the total
             item 3 (POLY12 30.00): reserved against the total
             item 4 (MANILA18 2x10.00): reserved against the total
        new  item 1 (POLY12 20.00): reserved on R1
             item 2 (POLY12 25.00): reserved on R1
             item 3 (POLY12 30.00): reserved on R2
             item 4 (MANILA18 2x10.00): reserved on M1 and M1
      Line 2: reserve Shag MANILA18 8 MANILA18 8
        old  item 1 (MANILA18 8.00): reserved against the total
             item 2 (MANILA18 8.00): reserved against the total
        new  item 1 (MANILA18 8.00): reserved on M1
             item 2 (MANILA18 8.00): reserved on M1
      Line 3: sell Auk MANILA18 10
        old  refused: the rope is needed for reservations
        new  refused: the rope is needed for reservations

      SUMMARY                          Old   New
      Orders supplied as asked           0     0
      Orders supplied in pieces          0     0
      Pairs from mixed batches           0     0
      Sales refused                      1     1
      Reservations refused               0     0
      Collections refused                0     0
      Reservations let down              0     0
      Jobs supplied as asked             0     0
      Jobs supplied in part              0     0
      Cuts                               0     0
      Meters sold as asked            0.00  0.00
      Meters sold in pieces or mixed  0.00  0.00
      Meters scrapped as trim         0.00  0.00
      Meters scrapped as stubs        0.00  0.00

      BALANCE        Sold  Scrapped  Remaining  Measured
      POLY12    old  0.00      0.00      83.00     83.00
      POLY12    new  0.00      0.00      83.00     83.00
      MANILA18  old  0.00      0.00      40.00     40.00
      MANILA18  new  0.00      0.00      40.00     40.00

      """

    write_file(
      "orders",
      """
        cancel Shag
        sell Auk MANILA18 10
        collect Skua
        collect Shag
        """,
    )

    expect report_from("next orders") == """
      ORDERS
      Line 1: cancel Shag
        old  canceled
        new  canceled
      Line 2: sell Auk MANILA18 10
        old  cut 10.00 from M1, scrap 0.10
        new  cut 10.00 from M1, scrap 0.10
      Line 3: collect Skua
        old  item 1 (POLY12 20.00): cut 20.00 from R1, scrap 0.05
             item 2 (POLY12 25.00): cut 25.00 from R1, scrap 0.05
             item 3 (POLY12 30.00): cut 30.00 from R2, scrap 0.05
             item 4 (MANILA18 2x10.00): cut 10.00 from M1 and 10.00 from M1, scrap 0.20
        new  item 1 (POLY12 20.00): cut 20.00 from R1, scrap 0.05
             item 2 (POLY12 25.00): cut 25.00 from R1, scrap 0.05
             item 3 (POLY12 30.00): cut 30.00 from R2, scrap 0.05
             item 4 (MANILA18 2x10.00): cut 10.00 from M1 and 10.00 from M1, scrap 0.20
      Line 4: collect Shag
        old  refused: there's no such reservation
        new  refused: there's no such reservation

      SUMMARY                            Old     New
      Orders supplied as asked             5       5
      Orders supplied in pieces            0       0
      Pairs from mixed batches             0       0
      Sales refused                        0       0
      Reservations refused                 0       0
      Collections refused                  0       0
      Reservations let down                0       0
      Jobs supplied as asked               1       1
      Jobs supplied in part                0       0
      Cuts                                 6       6
      Meters sold as asked            105.00  105.00
      Meters sold in pieces or mixed    0.00    0.00
      Meters scrapped as trim           0.45    0.45
      Meters scrapped as stubs          0.00    0.00

      BALANCE         Sold  Scrapped  Remaining  Measured
      POLY12    old  75.00      0.15       7.85     83.00
      POLY12    new  75.00      0.15       7.85     83.00
      MANILA18  old  30.00      0.30       9.70     40.00
      MANILA18  new  30.00      0.30       9.70     40.00

      """
  })
}

test "the shortfalls that a refused job finds stay found" with scenarios {
  stock = """
    ROPE POLY12 0.05 2.00
    ROPE MANILA18 0.10 3.00
    REEL R1 POLY12 B41 45
    REEL R2 POLY12 B42 100
    REEL M1 MANILA18 M7 40
    """

  orders = """
    sell Gull POLY12 40 MANILA18 35
    short R1 10
    short M1 8
    sell Tern POLY12 30 MANILA18 32
    """

  expect report_on(stock, orders) == """
    ORDERS
    Line 1: sell Gull POLY12 40 MANILA18 35
      old  found R1 10.00 short
           item 1 (POLY12 40.00): cut 40.00 from R2, scrap 0.05
           found M1 8.00 short
           item 2 (MANILA18 35.00): refused: there isn't enough rope
           IN PART
      new  found R1 10.00 short
           found M1 8.00 short
           item 2 (MANILA18 35.00): refused: there isn't enough rope
    Line 2: short R1 10
      old  already found
      new  already found
    Line 3: short M1 8
      old  already found
      new  already found
    Line 4: sell Tern POLY12 30 MANILA18 32
      old  item 1 (POLY12 30.00): cut 30.00 from R1, scrap 0.05
           item 2 (MANILA18 32.00): cut 32.00 from M1, scrap 0.00
      new  item 1 (POLY12 30.00): cut 30.00 from R1, scrap 0.05
           item 2 (MANILA18 32.00): cut 32.00 from M1, scrap 0.00

    SUMMARY                            Old    New
    Orders supplied as asked             3      2
    Orders supplied in pieces            0      0
    Pairs from mixed batches             0      0
    Sales refused                        1      2
    Reservations refused                 0      0
    Collections refused                  0      0
    Reservations let down                0      0
    Jobs supplied as asked               1      1
    Jobs supplied in part                1      0
    Cuts                                 3      2
    Meters sold as asked            102.00  62.00
    Meters sold in pieces or mixed    0.00   0.00
    Meters scrapped as trim           0.10   0.05
    Meters scrapped as stubs          0.00   0.00

    BALANCE         Sold  Scrapped  Remaining  Measured
    POLY12    old  70.00      0.10      64.90    135.00
    POLY12    new  30.00      0.05     104.95    135.00
    MANILA18  old  32.00      0.00       0.00     32.00
    MANILA18  new  32.00      0.00       0.00     32.00

    """
}

test "a job isn't collected until every item has rope" with scenarios {
  stock = """
    ROPE POLY12 0.05 2.00
    ROPE MANILA18 0.10 3.00
    REEL R1 POLY12 B41 60
    REEL M1 MANILA18 M7 40
    RESERVED Petrel MANILA18 25 M1
    RESERVED Skua MANILA18 20
    RESERVED Skua POLY12 40
    """

  orders = """
    collect Skua
    sell Auk POLY12 30
    cancel Petrel
    collect Skua
    """

  expect report_on(stock, orders) == """
    RESERVATIONS TAKEN OVER
      new  reservation Skua item 1 is now on R1
      new  NO ROPE for reservation Skua item 2

    ORDERS
    Line 1: collect Skua
      old  item 1 (POLY12 40.00): cut 40.00 from R1, scrap 0.05
           item 2 (MANILA18 20.00): cut 20.00 from M1, scrap 0.10
      new  item 2 (MANILA18 20.00): refused: the rope is needed for reservations
    Line 2: sell Auk POLY12 30
      old  refused: there isn't enough rope
      new  refused: the rope is needed for reservations
    Line 3: cancel Petrel
      old  canceled
      new  canceled
           reservation Skua item 2 is now on M1
    Line 4: collect Skua
      old  refused: there's no such reservation
      new  item 1 (POLY12 40.00): cut 40.00 from R1, scrap 0.05
           item 2 (MANILA18 20.00): cut 20.00 from M1, scrap 0.10

    SUMMARY                           Old    New
    Orders supplied as asked            2      2
    Orders supplied in pieces           0      0
    Pairs from mixed batches            0      0
    Sales refused                       1      1
    Reservations refused                0      0
    Collections refused                 0      2
    Reservations let down               0      2
    Jobs supplied as asked              1      1
    Jobs supplied in part               0      0
    Cuts                                2      2
    Meters sold as asked            60.00  60.00
    Meters sold in pieces or mixed   0.00   0.00
    Meters scrapped as trim          0.15   0.15
    Meters scrapped as stubs         0.00   0.00

    BALANCE         Sold  Scrapped  Remaining  Measured
    POLY12    old  40.00      0.05      19.95     60.00
    POLY12    new  40.00      0.05      19.95     60.00
    MANILA18  old  20.00      0.10      19.90     40.00
    MANILA18  new  20.00      0.10      19.90     40.00

    """
}

test "a job that can't be reserved whole holds no rope" with scenarios {
  stock = """
    ROPE POLY12 0.05 2.00
    ROPE MANILA18 0.10 3.00
    REEL R1 POLY12 B41 60
    REEL M1 MANILA18 M7 40
    RESERVED Petrel MANILA18 25 M1
    """

  orders = """
    reserve Skua POLY12 40 MANILA18 20
    sell Auk POLY12 30
    collect Skua
    """

  expect report_on(stock, orders) == """
    ORDERS
    Line 1: reserve Skua POLY12 40 MANILA18 20
      old  item 1 (POLY12 40.00): reserved against the total
           item 2 (MANILA18 20.00): refused: the rope is needed for reservations
      new  item 2 (MANILA18 20.00): refused: the rope is needed for reservations
    Line 2: sell Auk POLY12 30
      old  refused: the rope is needed for reservations
      new  cut 30.00 from R1, scrap 0.05
    Line 3: collect Skua
      old  item 1 (POLY12 40.00): cut 40.00 from R1, scrap 0.05
           item 2 (MANILA18 20.00): refused: there's no such reservation
           IN PART
      new  refused: there's no such reservation

    SUMMARY                           Old    New
    Orders supplied as asked            1      1
    Orders supplied in pieces           0      0
    Pairs from mixed batches            0      0
    Sales refused                       1      0
    Reservations refused                1      2
    Collections refused                 0      0
    Reservations let down               0      0
    Jobs supplied as asked              0      0
    Jobs supplied in part               1      0
    Cuts                                1      1
    Meters sold as asked            40.00  30.00
    Meters sold in pieces or mixed   0.00   0.00
    Meters scrapped as trim          0.05   0.05
    Meters scrapped as stubs         0.00   0.00

    BALANCE         Sold  Scrapped  Remaining  Measured
    POLY12    old  40.00      0.05      19.95     60.00
    POLY12    new  30.00      0.05      29.95     60.00
    MANILA18  old   0.00      0.00      40.00     40.00
    MANILA18  new   0.00      0.00      40.00     40.00

    """
}

test "an incomplete item is a bad line" with scenarios {
  stock = """
    ROPE POLY12 0.05 2.00
    ROPE MANILA18 0.10 3.00
    REEL R1 POLY12 B41 60
    """

  orders = """
    sell Gull POLY12 10 POLY12 12
    sell Tern POLY12 10 MANILA18
    """

  with_files(stock, orders, () => {
    expect run_command("stock orders") == CommandResult {
      exit_code: 1,
      stderr: "ropecut: orders, line 2: expected ROPE LENGTH for each item\n",
    }
  })
}
