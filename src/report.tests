import ./comparison { compare }

test "an opening event names the pieces of its own rope" {
  records = "ROPE A 0 0\nREEL R A B 10\nROPE C 0 0\nREEL S C B 10\nRESERVED GULL C 5"
  expect opening(compare(records, ""))
    == "RESERVATIONS TAKEN OVER\n  new  reservation GULL is now on S\n"
}

test "each side's refusals are in their own rows and column" {
  compared = compare(
    "ROPE A 0 0\nOFFCUT X A B 10\nOFFCUT Y A B 10\nOFFCUT Z A B 10\nRESERVED GULL A 15",
    """
      reserve AUK A 11
      reserve TERN A 11
      reserve SHAG A 11
      collect GULL
      sell SKUA A 31
      """,
  )

  rows = summary(compared).lines().map(line => line.words().list().join(" "))
  expect rows[4..8] == [
    "Sales refused 1 1",
    "Reservations refused 2 3",
    "Collections refused 0 1",
    "Reservations let down 1 1",
  ]
}
