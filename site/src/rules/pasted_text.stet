// What pasted heights and pasted culverts have in common.

// Drops the byte order mark that a spreadsheet may write, and ends each line with a plain newline.
pub fn clean(text: Str) -> Text {
  text.replace("\u{feff}", "").replace("\r\n", "\n").replace("\r", "\n")
}

expect clean("\u{feff}a\r\nb\rc\n\r\n") == "a\nb\nc\n\n"
