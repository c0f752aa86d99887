RESERVATIONS TAKEN OVER
  new  reservation Petrel is now on R1

ORDERS
Line 1: sell Gull MANILA18 50
  old  cut 19.00 from X3 + 18.00 from X4 + 13.00 from X5, scrap 0.00, IN PIECES
  new  refused: no piece is long enough
Line 2: sell Tern POLY12 12
  old  cut 12.00 from R1, scrap 0.05
  new  cut 12.00 from X1, scrap 0.00
Line 3: sell Puffin POLY12 2x25
  old  cut 25.00 from R1 and 25.00 from R2, scrap 0.10, MIXED BATCHES
  new  cut 25.00 from R2 and 25.00 from R2, scrap 0.10
Line 4: reserve Skua POLY12 15
  old  reserved against the total
  new  reserved on R1
Line 5: sell Auk POLY12 44
  old  cut 44.00 from R2, scrap 0.05
  new  found R2 20.00 short
       refused: the rope is needed for reservations
Line 6: short R2 20
  old  found R2 20.00 short
  new  already found
Line 7: reserve Shag MANILA18 2x15
  old  refused: there isn't enough rope
  new  reserved on X3 and X4
Line 8: collect Petrel
  old  cut 22.90 from R1 + 17.10 from R2, scrap 0.05, IN PIECES
  new  cut 40.00 from R1, scrap 0.05
Line 9: collect Skua
  old  cut 15.00 from X2, scrap 1.00
  new  cut 15.00 from R1, scrap 0.05
Line 10: cancel Shag
  old  refused: there's no such reservation
  new  canceled

SUMMARY                            Old     New
Orders supplied as asked             3       4
Orders supplied in pieces            2       0
Pairs from mixed batches             1       0
Sales refused                        0       2
Reservations refused                 1       0
Collections refused                  0       0
Reservations let down                1       0
Cuts                                10       5
Meters sold as asked             71.00  117.00
Meters sold in pieces or mixed  140.00    0.00
Meters scrapped as trim           0.30    0.20
Meters scrapped as stubs          0.95    0.00

BALANCE          Sold  Scrapped  Remaining  Measured
POLY12    old  161.00      1.25      15.75    178.00
POLY12    new  117.00      0.20      60.80    178.00
MANILA18  old   50.00      0.00       0.00     50.00
MANILA18  new    0.00      0.00      50.00     50.00
