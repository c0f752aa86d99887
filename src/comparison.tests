// The audit of the C module's books. The tests in random_shops/ check whole comparisons.
import ./book { Books, Cut, Demand }
import ./samples { single, try_hold }

test "books that don't add up are refused" {
  book = Book.open("ROPE A 0 0\nREEL R A B 10")
  expect audited_totals(book, book.ropes(), [1000]).size == 1
  expect audited_totals(book, book.ropes(), [999]) fails Unbalanced { rope: "A" }
}

test "records that differ from the rack are noticed" {
  var book = Book.open("ROPE A 0 0\nREEL R A B 10")
  rack = Rack(book.ropes()[0])
  expect agree(rack, book.ropes()[0], book.totals(0))
  if each(true, false) {
    book.write_down(0, 0, 1)
  } else {
    book.reserve(0, "GULL", Demand { length: 1, is_pair: false })
  }

  expect not agree(rack, book.ropes()[0], book.totals(0))
}

test "records with the right lengths are noticed if a cut or a tag was booked wrongly" {
  var book = Book.open("ROPE A 0 0\nREEL R A B 10\nREEL S A B 10"), rack = Rack(book.ropes()[0])
  expect try_hold(edit rack, single(100), :one(0)) and try_hold(edit rack, single(200), :one(0))
  _ = rack.cut(1)

  (trim, tag) = each((0, 0), (1, 0), (0, 1))
  book.cut(0, Cut { piece: 0, length: 200 - trim, trim })
  book.reserve(0, "H0", single(100))
  book.tag(0, "H0", [tag])
  expect agree(rack, book.ropes()[0], book.totals(0)) == (trim == 0 and tag == 0)
}

test "a run stops if the C module's totals add up, but aren't the rack's" {
  Books.totals.answer_next(Totals { sold: 1, scrapped: 0, remaining: 999 })
  expect compare("ROPE A 0 0\nREEL R A B 10", "") fails Unbalanced { rope: "A" }
}
