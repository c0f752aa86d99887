import ./comparison { compare }
import ./samples { eight_reels, first_twenty, stock_of }

test "an opening event names the pieces of its own rope" {
  records = "ROPE A 0 0\nREEL R A B 10\nROPE C 0 0\nREEL S C B 10\nRESERVED GULL C 5"
  expect opening(compare(records, ""))
    == "RESERVATIONS TAKEN OVER\n  new  reservation GULL is now on S\n"
}

test "each side's refusals are in their own rows and column" {
  compared = compare(
    "ROPE A 0 0\nOFFCUT X A B 10\nOFFCUT Y A B 10\nOFFCUT Z A B 10\nRESERVED GULL A 15",
    """
      reserve AUK A 11
      reserve TERN A 11
      reserve SHAG A 11
      collect GULL
      sell SKUA A 31
      """,
  )

  rows = summary(compared).lines().map(line => line.words().list().join(" "))
  expect rows[4..8] == [
    "Sales refused 1 1",
    "Reservations refused 2 3",
    "Collections refused 0 1",
    "Reservations let down 1 1",
  ]
}

// The report as far as its summary.
fn story(records: Str, orders: Str) -> Text {
  report(compare(records, orders)).cut_text("\n\nSUMMARY").0
}

test "all 21 reservations fit on the eight reels, and are supplied if they're tagged" {
  records = eight_reels([3, 0, 7, 2, 1, 2, 2, 1, 7, 2, 0, 4, 5, 1, 6, 3, 6, 4, 3, 5, 1])
  expect story(records, "collect H0\ncollect H20") == """
    ORDERS
    Line 1: collect H0
      old  cut 34.00 from R0, scrap 0.05
      new  cut 34.00 from R3, scrap 0.05
    Line 2: collect H20
      old  cut 37.00 from R1, scrap 0.05
      new  cut 37.00 from R1, scrap 0.05
    """
}

test "a reservation that the search gives up on isn't said to have no rope" {
  expect story(eight_reels([]), "").lines().last()
    == "  new  UNSURE of rope for reservation H20: the search reached its limit"
}

test "cancellations take a reservation from no rope to unsure, and then to a reel" {
  records = "{eight_reels(first_twenty)}RESERVED Auk POLY12 5.50 R2"
  expect story(records, "cancel Auk\ncancel H0\ncollect H2") == """
    RESERVATIONS TAKEN OVER
      new  NO ROPE for reservation H20

    ORDERS
    Line 1: cancel Auk
      old  canceled
      new  canceled
           UNSURE of rope for reservation H20: the search reached its limit
    Line 2: cancel H0
      old  canceled
      new  canceled
           reservation H9 is now on R4
           reservation H20 is now on R6
    Line 3: collect H2
      old  cut 23.00 from R0, scrap 0.05
      new  cut 23.00 from R5, scrap 0.05
    """
}

test "a reservation that certainly has no rope doesn't hold up a sale" {
  records = "ROPE A 0.05 2\nREEL R1 A B41 50\nRESERVED Gull A 20 R1\nRESERVED Petrel A 45"
  expect story(records, "sell Tern A 10\ncancel Gull\ncollect Petrel") == """
    RESERVATIONS TAKEN OVER
      new  NO ROPE for reservation Petrel

    ORDERS
    Line 1: sell Tern A 10
      old  refused: the rope is needed for reservations
      new  cut 10.00 from R1, scrap 0.05
    Line 2: cancel Gull
      old  canceled
      new  canceled
    Line 3: collect Petrel
      old  cut 45.00 from R1, scrap 0.05
      new  refused: there isn't enough rope
    """
}

test "the cut that leaves a reservation no room comes with a warning" {
  expect report(compare(eight_reels([]), "collect H0\ncollect H20")) == """
    RESERVATIONS TAKEN OVER
      new  reservation H0 is now on R4
      new  reservation H1 is now on R5
      new  reservation H2 is now on R5
      new  reservation H3 is now on R3
      new  reservation H4 is now on R3
      new  reservation H5 is now on R3
      new  reservation H6 is now on R7
      new  reservation H7 is now on R3
      new  reservation H8 is now on R0
      new  reservation H9 is now on R6
      new  reservation H10 is now on R1
      new  reservation H11 is now on R7
      new  reservation H12 is now on R0
      new  reservation H13 is now on R7
      new  reservation H14 is now on R1
      new  reservation H15 is now on R2
      new  reservation H16 is now on R2
      new  reservation H17 is now on R2
      new  reservation H18 is now on R0
      new  reservation H19 is now on R6
      new  UNSURE of rope for reservation H20: the search reached its limit

    ORDERS
    Line 1: collect H0
      old  cut 34.00 from R0, scrap 0.05
      new  cut 34.00 from R4, scrap 0.05
           CHECK: this cut may take rope that reservation H20 needs
           NO ROPE for reservation H20
    Line 2: collect H20
      old  cut 37.00 from R1, scrap 0.05
      new  refused: the rope is needed for reservations

    SUMMARY                           Old    New
    Orders supplied as asked            2      1
    Orders supplied in pieces           0      0
    Pairs from mixed batches            0      0
    Sales refused                       0      0
    Reservations refused                0      0
    Collections refused                 0      1
    Reservations let down               0      1
    Cuts                                2      1
    Meters sold as asked            71.00  34.00
    Meters sold in pieces or mixed   0.00   0.00
    Meters scrapped as trim          0.10   0.05
    Meters scrapped as stubs         0.00   0.00

    BALANCE        Sold  Scrapped  Remaining  Measured
    POLY12   old  71.00      0.10     431.92    503.02
    POLY12   new  34.00      0.05     468.97    503.02

    """
}

test "a cut has its warning even if the reservation then finds rope, and a refusal has none" {
  orders = "sell Tern POLY12 1\ncollect H20\ncollect H1\ncollect H20"
  expect story(eight_reels(first_twenty), orders) == """
    RESERVATIONS TAKEN OVER
      new  UNSURE of rope for reservation H20: the search reached its limit

    ORDERS
    Line 1: sell Tern POLY12 1
      old  cut 1.00 from R0, scrap 0.05
      new  refused: a reservation that has no rope may need this
    Line 2: collect H20
      old  cut 37.00 from R0, scrap 0.05
      new  refused: the search for room among the reservations reached its limit
    Line 3: collect H1
      old  cut 25.00 from R0, scrap 0.05
      new  cut 25.00 from R5, scrap 0.05
           CHECK: this cut may take rope that reservation H20 needs
           reservation H0 is now on R2
           reservation H2 is now on R4
           reservation H4 is now on R4
           reservation H5 is now on R1
           reservation H6 is now on R3
           reservation H7 is now on R2
           reservation H8 is now on R6
           reservation H9 is now on R1
           reservation H10 is now on R7
           reservation H11 is now on R4
           reservation H13 is now on R3
           reservation H14 is now on R6
           reservation H15 is now on R7
           reservation H16 is now on R1
           reservation H17 is now on R5
           reservation H20 is now on R0
    Line 4: collect H20
      old  refused: there's no such reservation
      new  cut 37.00 from R0, scrap 0.05
    """
}

test "a cut warns of each unsure reservation of its own rope, and of no other" {
  records = eight_reels(first_twenty) + """
    RESERVED H21 POLY12 100
    RESERVED H22 POLY12 37
    ROPE MANILA18 0.10 3
    REEL M1 MANILA18 M7 60
    RESERVED Skua MANILA18 20 M1
    """

  expect story(records, "collect Skua\ncollect H0\ncollect H4") == """
    RESERVATIONS TAKEN OVER
      new  UNSURE of rope for reservation H20: the search reached its limit
      new  NO ROPE for reservation H21
      new  UNSURE of rope for reservation H22: the search reached its limit

    ORDERS
    Line 1: collect Skua
      old  cut 20.00 from M1, scrap 0.10
      new  cut 20.00 from M1, scrap 0.10
    Line 2: collect H0
      old  cut 34.00 from R0, scrap 0.05
      new  cut 34.00 from R4, scrap 0.05
           CHECK: this cut may take rope that reservation H20 needs
           CHECK: this cut may take rope that reservation H22 needs
           NO ROPE for reservation H20
           NO ROPE for reservation H22
    Line 3: collect H4
      old  cut 5.00 from R0, scrap 0.05
      new  cut 5.00 from R3, scrap 0.05
    """
}

test "each cut has its warning, but UNSURE isn't repeated" {
  records = stock_of(
    "46.00 78.69 62.32 31.72 71.55 72.62 67.52 118.52 43.96 24.58 34.83 92.00",
    [
      8, 19, 40, 24, 8, 21, 10, 7, 28, 30, 17, 14, 17, 33, 30, 36, 10, 23, 9, 33, 10, 31, 38, 12,
      12, 17, 7, 40, 7, 12, 12, 29, 26, 33, 25,
    ],
    [
      9, 3, 8, 10, 10, 0, 3, 9, 2, 2, 0, 6, 6, 6, 4, 4, 5, 5, 11, 1, 7, 1, 11, 1, 5, 11, 9, 7, 0,
      11, 11, 7, 5, 7,
    ],
  )

  expect story(records, "collect H13\ncollect H30") == """
    RESERVATIONS TAKEN OVER
      new  UNSURE of rope for reservation H34: the search reached its limit

    ORDERS
    Line 1: collect H13
      old  cut 33.00 from R0, scrap 0.05
      new  cut 33.00 from R6, scrap 0.05
           CHECK: this cut may take rope that reservation H34 needs
    Line 2: collect H30
      old  cut 12.00 from R1, scrap 0.05
      new  cut 12.00 from R11, scrap 0.05
           CHECK: this cut may take rope that reservation H34 needs
    """
}

test "a job's shortfalls come first, then the moves by rope, and then its items" {
  records = """
    ROPE A 0 0
    REEL A1 A B 50
    REEL A2 A B 30
    ROPE C 0 0
    REEL C1 C B 50
    REEL C2 C B 30
    RESERVED Tern C 20 C1
    RESERVED Auk A 10 A1
    RESERVED Shag A 15 A1
    """

  expect story(records, "sell Gull C 2x24 A 45\nshort C2 15\nsell Skua C 2x15 A 45") == """
    ORDERS
    Line 1: sell Gull C 2x24 A 45
      old  item 1 (A 45.00): cut 45.00 from A1, scrap 0.00
           item 2 (C 2x24.00): cut 24.00 from C1 and 24.00 from C1, scrap 0.00
      new  found C2 15.00 short
           item 2 (C 2x24.00): refused: the rope is needed for reservations
    Line 2: short C2 15
      old  found C2 15.00 short
      new  already found
    Line 3: sell Skua C 2x15 A 45
      old  item 1 (A 45.00): refused: there isn't enough rope
           item 2 (C 2x15.00): refused: there isn't enough rope
      new  reservation Auk is now on A2
           reservation Shag is now on A2
           item 1 (A 45.00): cut 45.00 from A1, scrap 0.00
           item 2 (C 2x15.00): cut 15.00 from C1 and 15.00 from C1, scrap 0.00
    """

  expect story("{records}\nREEL C3 C B 45", "reserve Gull C 45 A 45\nshort C3 40") == """
    ORDERS
    Line 1: reserve Gull C 45 A 45
      old  item 1 (A 45.00): reserved against the total
           item 2 (C 45.00): reserved against the total
      new  found C3 40.00 short
           reservation Auk is now on A2
           reservation Shag is now on A2
           reservation Tern is now on C2
           item 1 (A 45.00): reserved on A1
           item 2 (C 45.00): reserved on C1
    Line 2: short C3 40
      old  found C3 40.00 short
      new  already found
    """
}

test "a job that's only held in part is canceled in one line" {
  expect story("ROPE A 0 0\nREEL R A B 10", "reserve Gull A 11 A 4 A 5\ncancel Gull") == """
    ORDERS
    Line 1: reserve Gull A 11 A 4 A 5
      old  item 1 (A 11.00): refused: there isn't enough rope
           item 2 (A 4.00): reserved against the total
           item 3 (A 5.00): reserved against the total
      new  item 1 (A 11.00): refused: there isn't enough rope
    Line 2: cancel Gull
      old  canceled
      new  refused: there's no such reservation
    """
}

test "each of a job's cuts has its warning, and the waiting are tried after the last" {
  records = eight_reels(first_twenty).replace("H0 ", "Gull ").replace("H4 ", "Gull ")
    + "ROPE MANILA18 0.10 3\nREEL M1 MANILA18 M7 60\nRESERVED Gull MANILA18 20 M1"

  expect story(records, "collect Gull") == """
    RESERVATIONS TAKEN OVER
      new  UNSURE of rope for reservation H20: the search reached its limit

    ORDERS
    Line 1: collect Gull
      old  item 1 (POLY12 34.00): cut 34.00 from R0, scrap 0.05
           item 2 (POLY12 5.00): cut 5.00 from R0, scrap 0.05
           item 3 (MANILA18 20.00): cut 20.00 from M1, scrap 0.10
      new  item 1 (POLY12 34.00): cut 34.00 from R4, scrap 0.05
           CHECK: this cut may take rope that reservation H20 needs
           item 2 (POLY12 5.00): cut 5.00 from R3, scrap 0.05
           CHECK: this cut may take rope that reservation H20 needs
           item 3 (MANILA18 20.00): cut 20.00 from M1, scrap 0.10
           NO ROPE for reservation H20
    """
}

test "a job in the stock file is enough for the summary's rows on jobs" {
  name = each("Gull", "Tern")
  compared = compare("ROPE A 0 0\nRESERVED Gull A 1\nRESERVED {name} A 2", "")
  expect summary(compared).count("Jobs supplied") == if name == "Gull" { 2 } else { 0 }
}

test "a take's shortfall and moves come before its cut, and a refusal leaves the reservation" {
  records = "ROPE A 0.05 2\nREEL R1 A B41 50\nREEL R2 A B41 30\nRESERVED Gull A 20 R1"
  expect story(records, "take Tern R1\ntake Auk R2\ncollect Gull\nshort R1 1") == """
    ORDERS
    Line 1: take Tern R1
      old  found R1 1.00 short
           cut 49.00 from R1, scrap 0.00
      new  found R1 1.00 short
           reservation Gull is now on R2
           cut 49.00 from R1, scrap 0.00
    Line 2: take Auk R2
      old  refused: the rope is needed for reservations
      new  refused: the rope is needed for reservations
    Line 3: collect Gull
      old  cut 20.00 from R2, scrap 0.05
      new  cut 20.00 from R2, scrap 0.05
    Line 4: short R1 1
      old  already found
      new  already found
    """
}
