// These tests call the real C module, in its sandbox.
import ./length { meters }

const records = """
  # A comment.
  ROPE POLY12 0.05 2

  REEL R1 POLY12 B1 220
  OFFCUT X1 POLY12 B2 12.5
  RESERVED GULL POLY12 10.25
  RESERVED TERN POLY12 2x6 X1 R1
  """

test "the records are read" {
  expect Book.open(records).ropes() == [
    Rope {
      name: "POLY12",
      trim: 5,
      shortest_offcut: 200,
      pieces: [
        Piece { name: "R1", batch: "B1", is_reel: true, length: 22_000 },
        Piece { name: "X1", batch: "B2", is_reel: false, length: 1250 },
      ],
      reservations: [
        Reservation { name: "GULL", demand: Demand { length: 1025, is_pair: false }, pieces: [] },
        Reservation { name: "TERN", demand: Demand { length: 600, is_pair: true }, pieces: [1, 0] },
      ],
    },
  ]

  expect Book.open(records.replace("\n", "\r\n")).ropes() == Book.open(records).ropes()
  expect Book.open("").ropes().is_empty()
}

test "any length is read exactly" (length: Length) {
  expect Book.open("ROPE A {meters(length)} 0").ropes()[0].trim == length
}

fn problem_with(added: Str) -> Text {
  _ = Book.open("{records}\n{added}") catch e { return "{e.line}: {e.problem}" }
  "nothing"
}

test "a bad record is refused with its line" {
  expect problem_with("SPOOL S1") == "8: expected ROPE, REEL, OFFCUT or RESERVED"
  expect problem_with("ROPE A 0") == "8: expected ROPE NAME TRIM SHORTEST-OFFCUT"
  expect problem_with("ROPE POLY12 0 0") == "8: another rope has that name"
  expect problem_with("REEL R2 POLY12 B1 5 6 7 8 9").starts_with("8: expected REEL or OFFCUT")
  expect problem_with("REEL X1 POLY12 B1 5") == "8: another piece has that name"
  expect problem_with("REEL R2 SISAL B1 5") == "8: no ROPE record above has that name"
  expect problem_with("REEL R2\0 POLY12 B1 5") == "8: the line has a control character"
  expect problem_with("RESERVED AUK") == "8: expected RESERVED NAME ROPE LENGTH"
  expect problem_with("RESERVED AUK SISAL 5") == "8: no ROPE record above has that name"
  expect problem_with("RESERVED AUK POLY12 0") == "8: a reserved length can't be zero"
  expect problem_with("RESERVED AUK POLY12 2x5 R1")
    == "8: expected a piece for each length, or none"
  expect problem_with("ROPE SISAL 0 0\nRESERVED AUK SISAL 5 R1")
    == "9: no piece of that rope above has that name"

  length = each("-1", "1.", ".5", "1.234", "1e3", "21474836.48", "99999999999999999999999")
  expect problem_with("REEL R2 POLY12 B1 {length}").starts_with("8: expected a length in meters")
}

test "damaged records don't crash the C module" (position: u16, inserted: Text) {
  at = Int(position) % records.size
  _ = Book.open("{records[..at]}{inserted}{records[at + 1..]}").ropes() catch _ { return }
}

test "cuts, shortfalls and reservations are booked" {
  var book = Book.open(records)
  book.cut(0, Cut { piece: 0, length: 19_000, trim: 5 })
  book.cut(0, Cut { piece: 1, length: 1100, trim: 5, stub: 145 })
  expect book.totals(0) == Totals { sold: 20_100, scrapped: 155, remaining: 2995 }
  expect book.ropes()[0].pieces[0].is_reel

  book.write_down(0, 0, 1000)
  book.reserve(0, "AUK", Demand { length: 300, is_pair: true })
  book.tag(0, "AUK", [0, 0])
  book.release(0, "GULL")

  // R1 is now an offcut. X1 is used up, so TERN's tags go with it.
  expect book.text() == """
    ROPE POLY12 0.05 2.00
    OFFCUT R1 POLY12 B1 19.95
    RESERVED TERN POLY12 2x6.00
    RESERVED AUK POLY12 2x3.00 R1 R1

    """
}

test "a reel becomes an offcut once it's under 20 m" {
  var book = Book.open("ROPE A 0 0\nREEL R A B 21")
  book.cut(0, Cut { piece: 0, length: 100 })
  expect book.ropes()[0].pieces[0].is_reel
  book.cut(0, Cut { piece: 0, length: 1 })
  expect not book.ropes()[0].pieces[0].is_reel
}

test "what's written reads back the same" {
  book = Book.open("{records}\nROPE SISAL 0 0\nREEL S1 SISAL B1 21474836.47")
  expect Book.open(book.text()).ropes() == book.ropes()
}

test "reservations that share a name are numbered by rope, and written back without the numbers" {
  book = Book.open(
    "ROPE A 0 0\nROPE B 0 0\nRESERVED Gull B 1\nRESERVED Gull A 3\nRESERVED Auk A 4\nRESERVED Gull A 2"
  )

  expect book.ropes().map(rope => rope.reservations.map(each => each.name).join(", "))
    == ["Gull item 1, Auk, Gull item 2", "Gull item 3"]
  expect book.text() == """
    ROPE A 0.00 0.00
    RESERVED Gull A 3.00
    RESERVED Auk A 4.00
    RESERVED Gull A 2.00

    ROPE B 0.00 0.00
    RESERVED Gull B 1.00

    """
}

test "the old choice takes the first reel, and passes over an offcut that fits exactly" {
  expect Book.open(records).old_choice(0, Demand { length: 1250, is_pair: false })
    == [[Cut { piece: 0, length: 1250, trim: 5 }]]
}

test "the old choice takes a reel that's just long enough, and keeps an offcut that is" {
  book = Book.open("ROPE A 0.05 2\nREEL R A B 30\nREEL S A B 100")
  (length, trim, stub) = each((3000, 0, 0), (2796, 5, 199), (2795, 5, 0))
  expect book.old_choice(0, Demand { length, is_pair: false })
    == [[Cut { piece: 0, length, trim, stub }]]
}

test "the old choice makes up a length from pieces, until the rope runs out" {
  book = Book.open("ROPE A 0.05 2\nOFFCUT X A B 12\nOFFCUT Y A B 20\nOFFCUT Z A B 19")
  expect book.old_choice(0, Demand { length: 5000, is_pair: false }) == [
    [
      Cut { piece: 1, length: 2000 },
      Cut { piece: 2, length: 1900 },
      Cut { piece: 0, length: 1100, trim: 5, stub: 95 },
    ],
  ]

  expect book.old_choice(0, Demand { length: 2600, is_pair: true }).is_empty()
  expect Book.open("ROPE A 0 0").old_choice(0, Demand { length: 1, is_pair: false }).is_empty()
}

test "the old choice ignores batches" {
  book = Book.open("ROPE A 0 0\nREEL R A B1 30\nREEL S A B2 100")
  expect book.old_choice(0, Demand { length: 2000, is_pair: true })
    == [[Cut { piece: 0, length: 2000 }], [Cut { piece: 1, length: 2000 }]]
}

test "reservations count against the total" {
  expect Book.open(records).unreserved(0) == 22_000 + 1250 - 1025 - 2 * 600
}
