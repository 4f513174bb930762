import ./samples { hamlet, place }

fn neighbors_of(mark: Str) -> Text {
  drawn = hamlet()
  drawn.neighbors(place(mark)).map(id => drawn.label(id).mark).join("")
}

test "a lane joins the two places at its ends" {
  expect neighbors_of("A") == "BC"
  expect neighbors_of("x") == "BCDE"
  expect neighbors_of("1") == "B2"
  expect neighbors_of("3") == "E"
}

// Makes a legend in which each capital is a house, and each digit is a belfry.
fn legend_of(marks: Str) -> List<Label> {
  marks.char_list().map(mark => {
    Label { mark: "{mark}", name: "{mark}", kind: if mark.is_digit() { :belfry } else { :house } }
  })
}

fn complaint(rows: Rows, legend: [Label]) -> Text {
  _ = Village.draw(rows, legend) catch e { return e.public_message() }
  "none"
}

test "a flaw in a drawing is reported with its row and column" {
  legend = legend_of("ABCD1")
  expect complaint(["A-B-C-D-1"], legend) == "none"
  expect complaint(["A-B-C-D-1-"], legend).starts_with("row 1, column 10: a lane has to")
  expect complaint(["A-B-C-D-1", "|"], legend).starts_with("row 2, column 1: a lane has to")
  expect complaint(["A-B-C-D|1"], legend).starts_with("row 1, column 8: a lane has to")
  expect complaint(["A-B-C-D1"], legend) == "row 1, column 7: two places can't touch"
  expect complaint(["A-B-C-D", "1"], legend) == "row 1, column 1: two places can't touch"
  expect complaint(["A-B-C-D-1 é"], legend).starts_with("row 1, column 11: only letters")
  expect complaint(["A-B-C-D-1-E"], legend) == "row 1, column 11: this mark isn't in the legend"
  expect complaint(["A-B-C-D-1-A"], legend) == "row 1, column 11: this mark is drawn twice"
}

test "a village that can't be played in is refused" {
  expect complaint([], []) == "a village needs 4 to 25 houses"
  expect complaint(["A-B-C-1"], legend_of("ABC1")) == "a village needs 4 to 25 houses"
  expect complaint(["A-B-C-D"], legend_of("ABCD")) == "a village needs a belfry"
  expect complaint(["A-B-C-D 1"], legend_of("ABCD1")) == "lanes have to lead to every place"
  expect complaint(["A-B-C-D-1"], legend_of(each("ABCD12", "ABCD1A"))).starts_with("the legend")

  var twins = legend_of("ABCD1")
  twins[0].name = "B"
  expect complaint(["A-B-C-D-1"], twins) == "each place needs a name of its own"
}

test "two places can't have names that differ only in how they were typed" {
  var twins = legend_of("ABCD1")
  twins[0].name = "the Café"
  twins[1].name = each("the Café ", "The Café", "the Cafe\u{301}")
  expect complaint(["A-B-C-D-1"], twins) == "each place needs a name of its own"
}

test "no drawing causes a panic" (rows: Rows, legend: List<Label>) { _ = complaint(rows, legend) }

test "a line of sight follows a lane, and doesn't cross to one that runs beside it" {
  drawn = Village.draw(["A---B-1", "|", "C---D", "    |", "E---F"], legend_of("AB1CDEF"))
  expect drawn.has_clear_line(Square { x: 1, y: 0 }, Square { x: 6, y: 0 })
  expect drawn.has_clear_line(Square { x: 0, y: 2 }, Square { x: 0, y: 0 })
  expect not drawn.has_clear_line(Square { x: 0, y: 2 }, Square { x: 0, y: 4 })
  expect not drawn.has_clear_line(Square { x: 1, y: 0 }, Square { x: 0, y: 1 })

  // The lane from A to B and the one from C to D are in neighboring rows.
  tight = Village.draw(["A-----B", "| C-D |", "| |   |", "E-1---F"], legend_of("ABCDE1F"))
  expect not tight.has_clear_line(Square { x: 3, y: 0 }, Square { x: 3, y: 1 })
  expect not tight.has_clear_line(Square { x: 2, y: 0 }, Square { x: 2, y: 1 })
}
