test "the first line that covers a file gives its rank" {
  priorities = Priorities.parse("# minutes first\r\n\r\n/atas/\r\n  mapas/*.png\n*.pdf\n")
  expect priorities.rank("atas/2019/junho.pdf", false) == 0
  expect priorities.rank("mapas/rua.png", false) == 2
  expect priorities.rank("velho/atas/junho.pdf", false) == 4
  expect priorities.rank("mapas/velho/rua.png", false) == 6
}

test "a folder is searched as early as what it may hold" {
  priorities = Priorities.parse("docs/atas/*.odt")
  expect priorities.rank("docs", true) == 1
  expect priorities.rank("docs", false) == 2
  expect priorities.rank("fotos", true) == 2
}

test "capitals and the encoding of accents don't matter" {
  priorities = Priorities.parse("\u{feff}São Conrado")
  expect priorities.rank("mapas/SA\u{303}O CONRADO/a.png", false) == 0
}

test "lines that match nothing are named" {
  expect Priorities.parse("atas\nmaps").unmatched(["Atas", "mapas"]) == ["maps"]
}

expect Priorities.parse("a\n!b") fails patterns.BadLine { line_number: 2, .. }
