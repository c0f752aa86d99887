# ROPE name trim shortest-offcut
ROPE POLY12 0.05 2.00
ROPE MANILA18 0.10 3.00

# REEL or OFFCUT name rope batch length
REEL   R1 POLY12 B41 60.00
REEL   R2 POLY12 B42 110.00
OFFCUT X1 POLY12 B41 12.00
OFFCUT X2 POLY12 B40 16.00

OFFCUT X3 MANILA18 M7 19.00
OFFCUT X4 MANILA18 M7 18.00
OFFCUT X5 MANILA18 M8 13.00

# RESERVED name rope length
RESERVED Petrel POLY12 40.00
