sell Gull POLY12 30 MANILA18 15
sell Tern POLY12 50 MANILA18 40
