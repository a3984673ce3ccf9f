test "rows are numbered as in a spreadsheet, and blank ones are left out" {
  expect split("\u{feff}\"a\",b\r\n\r\n , \r\n\"c\r\nd\",\"\"\"e\"\"\"\r\nf,") == Grid {
    has_tabs: false,
    lines: [
      Line { number: 1, cells: ["a", "b"] },
      Line { number: 4, cells: ["c\nd", `"e"`] },
      Line { number: 5, cells: ["f", ""] },
    ],
  }
}

test "the first row that isn't blank says whether tabs separate the cells" {
  expect split("\n a\tb,c\nd,e").lines.map(line => line.cells) == [[" a", "b,c"], ["d,e"]]
  expect split("a,b\nc\td").lines.map(line => line.cells) == [["a", "b"], ["c\td"]]
}

test "a quote mark that can't be read is named by its line of text, and not by its row" {
  (cell, complaint) = each(
    (`"e`, "a quote isn't closed, on line 3"),
    ("\"e\nf\"g", "there's text after a cell's closing quote, on line 4"),
    (`e"`, "an unquoted cell contains a quote, on line 3"),
  )
  _ = split("a,b\n\"c\nd\",{cell}") catch e {
    expect e.message.starts_with("That can't be read: {complaint}")
    return
  }

  panic("it was read")
}

test "with commas and no ditto mark, the cells and the errors are the csv library's" {
  pieces: List<Text> = [`"`, ",", "\n", " ", "a"]
  var text = "a\n"
  for _ in 0..6 { text.add(each(pieces)) }

  found = split(text) catch unreadable {
    if unreadable.message.contains("has a quote mark") { return }
    _ = csv.rows(text, ',') catch error {
      expect unreadable.message == "That can't be read: {error}."
      return
    }

    panic("the library reads it")
  }

  expect found.lines.map(line => line.cells)
    == csv.rows(text, ',').filter(row => not row.all(cell => cell.is_blank()))
}
