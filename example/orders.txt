sell Gull MANILA18 50
sell Tern POLY12 12
sell Puffin POLY12 2x25
reserve Skua POLY12 15
sell Auk POLY12 44
short R2 20
reserve Shag MANILA18 2x15
collect Petrel
collect Skua
cancel Shag
