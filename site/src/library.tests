fn library_of(entries: [(Str, Str, Int)]) -> Library {
  Map.of(entries, ((id, name, serial)) => (Text(id), Entry { name, notation: "90-50", serial }))
}

test "the latest changed comes first, and a tie doesn't depend on the order of loading" {
  entries = [("a", "Night bus", 2), ("b", "Song 1", 7), ("c", "Song 2", 2)]
  library = library_of(if each(true, false) { entries[..] } else { entries.reversed() })
  expect latest_first(library) == ["b", "c", "a"] and next_serial(library) == 8
}

test "a new song gets the lowest number that no name uses" {
  expect free_number(library_of([])) == 1
  expect free_number(library_of([("a", "Song 3", 1), ("b", "Song 1", 2), ("c", "Song 20", 3)])) == 2
}

expect Name.of(each("", "   ", "\t\u{a0}\u{3000}")) is none
