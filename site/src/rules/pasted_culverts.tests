const reigerpolder = Grid { columns: 30, rows: 18 }

// The culverts that a list gives a polder that has none, or else why it's refused.
fn answer(text: Str) -> Text {
  listed = read(text, reigerpolder, Culverts()) catch bad { return "{bad.number}: {bad.reason}" }
  listed.culverts.list
    .map(culvert => "{reigerpolder.name_of(culvert.first)}-{reigerpolder.name_of(culvert.second)}")
    .join(" ")
}

test answer {
  "E6 E8\nz9;z11\nG13,K13\nE8 E6" => "E6-E8 Z9-Z11 G13-K13"
  "  aD18   a1  \nA1\tC1\nA1 , D1\nA1\u{a0}E1" => "A1-C1 A1-D1 A1-E1 A1-AD18"
  "\u{feff}from;to;drains_m2\r\nE6;E8;147500,00\r\n;;\r\n\r\nA1 A3 B9 old pipe\r" => "A1-A3 E6-E8"
  ""                              => ""
  "E6 E8\nE6 F7"                  => "2: E6 and F7 touch. A culvert's ends need a cell between them."
  "E6 E8\nE6 e6"                  => "2: Both ends are the same cell, E6."
  "E6 E8\nE6 AE6"                 => "2: AE6 is outside the grid, which ends at AD18."
  "E6 E8\nE6 E19"                 => "2: E19 is outside the grid, which ends at AD18."
  "E6 E8\nE6"                     => "2: It has to begin with two cell names, such as A1 C1."
  "\nfrom,to\r\n\rE0 E6\nE6"      => "4: E0 is outside the grid, which ends at AD18."
  "E6,,E8"                        => "1: It has to begin with two cell names, such as A1 C1."
  "\tE6\tE8"                      => "1: It has to begin with two cell names, such as A1 C1."
  "from E6"                       => "1: “from” isn't a cell's name."
  "E6 8"                          => "1: “8” isn't a cell's name."
  "E6 E-8"                        => "1: “E-8” isn't a cell's name."
  "E6 É8"                         => "1: “É8” isn't a cell's name."
  "A1 A99999999999999999999"      => "1: A9999999999999999999 is outside the grid, which ends at AD18."
}

test "the limit counts the culverts that were there, and not the pairs that are skipped" {
  lines = List.filled_by(201, place => "A1 {reigerpolder.name_of(100 + place)}")
  half = read(lines[..100].join("\n"), reigerpolder, Culverts()).culverts
  full = read((lines[..200] + lines[..3]).join("\n"), reigerpolder, half)
  expect full.culverts.list.size == 200 and full.pair_count == 203
  expect read(lines[100..].join("\n"), reigerpolder, half) fails BadLine { number: 101, .. }
}
