take Tern R1
short R1 1
