// What the two input formats share: lines, comments, and mistakes that name their line.

pub const blanks = ascii_set(" \t")

pub data Line { number: Int, text: Str }
pub data Mistake { line: Int, message: Text }

// A file is read to its end before it's refused, so that one run shows every mistake.
pub data Invalid { mistakes: List<Mistake> }

// Returns a file's text, or fails with each line that isn't UTF-8, numbered as `lines` would.
pub fn decode(contents: [u8]) -> Str {
  if contents.utf8() is some(text) { return text }

  var mistakes = List<Mistake>()
  with_lf = contents.replace("\r\n", "\n").replace("\r", "\n")
  for index, line in with_lf.split('\n').list() {
    if line.utf8() is none {
      mistakes.push(Mistake { line: index + 1, message: "the line isn't UTF-8 text" })
    }
  }

  fail Invalid { mistakes }
}

// Returns the lines that aren't blank or comments. A comment is a whole line, since # is also a
// key.
pub fn lines(text: Str) -> List<Line> {
  // No other line is dropped, and each keeps its own number.
  claim every index, line in split_lines(text) {
    is_ignored(line) or any it in result { it.number == index + 1 and it.text == line.trim() }
  }

  claim every it in result {
    1 <= it.number <= split_lines(text).size
      and it.text == split_lines(text)[it.number - 1].trim()
      and not is_ignored(split_lines(text)[it.number - 1])
  }

  // They stay in order, once each, since a heading applies to the lines below it.
  claim every i in 0..result.size {
    every j in 0..i { result[j].number < result[i].number }
  }

  var kept = List<Line>()
  for index, line in split_lines(text) {
    trimmed = line.trim()
    if trimmed.is_empty() or trimmed.starts_with("#") { continue }
    kept.push(Line { number: index + 1, text: trimmed })
  }

  kept
}

spec fn is_ignored(line: [u8]) -> Bool { line.trim().size == 0 or line.trim()[0] == '#' }

// A CR by itself ends a line too. Otherwise a comment could swallow the rest of a file, unnoticed.
fn split_lines(text: Str) -> List<Str> {
  text.trim_prefix("\u{feff}").lines().flat_map(line => line.split('\r').list())
}

test "comments, blank lines and a byte-order mark are dropped, and the numbers stay" {
  expect lines("\u{feff}# note\r\n\r\n  a # b \r\nc")
    == [Line { number: 3, text: "a # b" }, Line { number: 4, text: "c" }]
}

test "a line ends with LF, CR LF or CR" {
  text = ["# note", "a", "", "b", ""].join(each("\n", "\r\n", "\r"))
  expect lines(text) == [Line { number: 2, text: "a" }, Line { number: 4, text: "b" }]
}
