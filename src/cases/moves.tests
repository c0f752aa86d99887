// Whole reports on making room by one move, from the real command.
import server/scenarios
import ../length { meters }
import ../main { report_on }

// Fifteen 50 m reels with something reserved on each, and twenty shorter ones that are free.
// There's room for 45 m once H1 moves to S1. The batch of the pair's reels decides where a search
// starts.
fn stock_one_move_short(pair_batch: Str, more_reels: Str = "") -> Text {
  var records = "ROPE POLY12 0.05 2.00\n"
  for at in 1..=2 { records.add("REEL P{at} POLY12 {pair_batch} 50\n") }
  for at in 1..=13 { records.add("REEL R{at} POLY12 B{at} 50\n") }
  for at in 1..=20 {
    records.add("REEL S{at} POLY12 C{at} {if at == 1 { 33 } else { 25 }}\n")
  }

  records.add("{more_reels}RESERVED Pair POLY12 2x30 P1 P2\nRESERVED H1 POLY12 30.50 R1\n")
  for at in 2..=13 {
    records.add("RESERVED H{at} POLY12 {meters(3300 + 50 * at)} R{at}\n")
  }

  records
}

test "a sale that one move would fit is made, and nobody else moves" with scenarios {
  stock = stock_one_move_short(each("B0", "Z"))
  orders = "sell Gull POLY12 45\n"
  expect report_on(stock, orders) == """
    ORDERS
    Line 1: sell Gull POLY12 45
      old  cut 45.00 from P1, scrap 0.05
      new  reservation H1 is now on S1
           cut 45.00 from R1, scrap 0.05

    SUMMARY                           Old    New
    Orders supplied as asked            1      1
    Orders supplied in pieces           0      0
    Pairs from mixed batches            0      0
    Sales refused                       0      0
    Reservations refused                0      0
    Collections refused                 0      0
    Reservations let down               0      0
    Cuts                                1      1
    Meters sold as asked            45.00  45.00
    Meters sold in pieces or mixed   0.00   0.00
    Meters scrapped as trim          0.05   0.05
    Meters scrapped as stubs         0.00   0.00

    BALANCE        Sold  Scrapped  Remaining  Measured
    POLY12   old  45.00      0.05    1212.95   1258.00
    POLY12   new  45.00      0.05    1212.95   1258.00

    """
}

test "a stock file's reservation that one move would fit has rope from the start" with scenarios {
  stock = "{stock_one_move_short("B0")}RESERVED Gull POLY12 45\n"
  orders = "sell Tern POLY12 1\ncollect Gull\n"
  expect report_on(stock, orders) == """
    RESERVATIONS TAKEN OVER
      new  reservation H1 is now on S1
      new  reservation Gull is now on R1

    ORDERS
    Line 1: sell Tern POLY12 1
      old  cut 1.00 from P1, scrap 0.05
      new  cut 1.00 from R1, scrap 0.05
    Line 2: collect Gull
      old  cut 45.00 from P1, scrap 0.05
      new  cut 45.00 from R1, scrap 0.05

    SUMMARY                           Old    New
    Orders supplied as asked            2      2
    Orders supplied in pieces           0      0
    Pairs from mixed batches            0      0
    Sales refused                       0      0
    Reservations refused                0      0
    Collections refused                 0      0
    Reservations let down               0      0
    Cuts                                2      2
    Meters sold as asked            46.00  46.00
    Meters sold in pieces or mixed   0.00   0.00
    Meters scrapped as trim          0.10   0.10
    Meters scrapped as stubs         0.00   0.00

    BALANCE        Sold  Scrapped  Remaining  Measured
    POLY12   old  46.00      0.10    1211.90   1258.00
    POLY12   new  46.00      0.10    1211.90   1258.00

    """
}

test "a piece is taken if one move would fit its reservation elsewhere" with scenarios {
  stock =
    stock_one_move_short("B0", more_reels: "REEL W POLY12 D1 45\n") + "RESERVED Gull POLY12 45 W\n"
  orders = "take Auk W\ncollect Gull\ncollect H1\n"
  expect report_on(stock, orders) == """
    ORDERS
    Line 1: take Auk W
      old  cut 45.00 from W, scrap 0.00
      new  reservation H1 is now on S1
           reservation Gull is now on R1
           cut 45.00 from W, scrap 0.00
    Line 2: collect Gull
      old  cut 45.00 from P1, scrap 0.05
      new  cut 45.00 from R1, scrap 0.05
    Line 3: collect H1
      old  cut 30.50 from P2, scrap 0.05
      new  cut 30.50 from S1, scrap 0.05

    SUMMARY                            Old     New
    Orders supplied as asked             3       3
    Orders supplied in pieces            0       0
    Pairs from mixed batches             0       0
    Sales refused                        0       0
    Reservations refused                 0       0
    Collections refused                  0       0
    Reservations let down                0       0
    Cuts                                 3       3
    Meters sold as asked            120.50  120.50
    Meters sold in pieces or mixed    0.00    0.00
    Meters scrapped as trim           0.10    0.10
    Meters scrapped as stubs          0.00    0.00

    BALANCE         Sold  Scrapped  Remaining  Measured
    POLY12   old  120.50      0.10    1182.40   1303.00
    POLY12   new  120.50      0.10    1182.40   1303.00

    """
}

test "of two moves that would do, the one with less scrap is made" with scenarios {
  stock = """
    ROPE POLY12 0.05 2.00
    REEL R1 POLY12 B41 51
    REEL R2 POLY12 B41 60
    REEL R3 POLY12 B41 21
    REEL R4 POLY12 B41 30
    RESERVED Auk POLY12 20 R1
    RESERVED Gull POLY12 20 R2
    """

  orders = "sell Tern POLY12 50"
  expect report_on(stock, orders) == """
    ORDERS
    Line 1: sell Tern POLY12 50
      old  cut 50.00 from R1, scrap 1.00
      new  reservation Gull is now on R4
           cut 50.00 from R2, scrap 0.05

    SUMMARY                           Old    New
    Orders supplied as asked            1      1
    Orders supplied in pieces           0      0
    Pairs from mixed batches            0      0
    Sales refused                       0      0
    Reservations refused                0      0
    Collections refused                 0      0
    Reservations let down               0      0
    Cuts                                1      1
    Meters sold as asked            50.00  50.00
    Meters sold in pieces or mixed   0.00   0.00
    Meters scrapped as trim          0.05   0.05
    Meters scrapped as stubs         0.95   0.00

    BALANCE        Sold  Scrapped  Remaining  Measured
    POLY12   old  50.00      1.00     111.00    162.00
    POLY12   new  50.00      0.05     111.95    162.00

    """
}
