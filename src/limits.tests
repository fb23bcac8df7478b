test "the first line that covers a file gives its tries, higher or lower than the rest's" {
  limits = Limits.parse("\u{feff}# not now\r\n0 /lixo/\r\n\r\n 1  *.MP4\n8\t/São Conrado\n", 4)
  expect limits.tries_at("lixo/sub/festa.mp4", false) == 0
  expect limits.tries_at("São Conrado/festa.mp4", false) == 1
  expect limits.tries_at("SA\u{303}O CONRADO/jan.txt", false) == 8
  expect limits.tries_at("velho/lixo", false) == 4
}

test "a folder gets the most of its own tries and an earlier line's that could match inside it" {
  limits = Limits.parse("7 /lixo/recibo.pdf\n1 /atas/velhas\n0 /lixo\n9 /lixo/sub", 4)
  expect limits.tries_at("lixo", true) == 7
  expect limits.tries_at("lixo", false) == 0
  expect limits.tries_at("lixo/sub", true) == 0
  expect limits.tries_at("atas", true) == 4
  expect limits.tries_at("atas/velhas", true) == 1
}

test "no line covers the top folder, but any could match inside it" {
  expect Limits.parse("0 {each("*", "**", "/**", "/", "/.")}", 4).most() == 4
  expect Limits.parse("0 *\n8 /atas\n2 *.pdf", 4).most() == 8
}

test "a bad line is named by its number" {
  line = each("-1 a", "+1 a", "1.5 a", "a 1", "/a", "3", "3 ", "3/a", "3 !a", "{"9".repeat(19)} a")
  expect Limits.parse("4 /atas\n\n{line}\n", 4) fails BadLine { line_number: 3, .. }
}

test "lines that match nothing are named" {
  entries = ["", "Atas", "mapas"].map(path => Entry { path, content: :folder(true) })
  expect Limits.parse("0 atas\n2  maps\n0 /", 4).unmatched(entries) == ["2  maps", "0 /"]
}

type Letter = a | b
type Names = List<Letter> where 1 <= it.size <= 3
type Few = Int where 0 <= it <= 3
data Wish { tries: Few, is_from_top: Bool, parts: [Few; 3], size: Few }

fn Wish.line(self) -> Text {
  parts = @parts[..max(@size, 1)].map(part => ["a", "b", "*", "**"][part])
  "{@tries} {if @is_from_top { "/" } else { "" }}{parts.join("/")}"
}

test "the way to a file never has fewer tries than the file" (wishes: List<Wish>, names: Names) {
  limits = Limits.parse(wishes.first_items(4).map(wish => wish.line()).join("\n"), 2)
  parts = names.map(letter => letter.name)
  for depth in 0..parts.size {
    expect limits.tries_at(parts[..depth].join("/"), true)
      >= limits.tries_at(parts.join("/"), false)
  }
}
