import ./samples
import ./source { mistakes_in }

fn Layout.way_to_type(self, symbol: Char) -> Text {
  place = @find_symbol(symbol) else return "no way"
  "{@rows[place.row].name} {place.level.name}"
}

test "a symbol is found at its key and level" {
  expect samples.us().way_to_type('?') == "Slash shift"
  expect samples.german().way_to_type('z') == "KeyY plain"
  expect samples.german().way_to_type('[') == "Digit8 alt_gr"
  expect samples.german().way_to_type('`') == "no way"
  expect samples.french().way_to_type('1') == "Digit1 shift"
}

test "the easiest way wins, and then the earliest" {
  layout = parse("A , <\nB <\nC <\nD none none none !")
  expect layout.way_to_type('<') == "B plain"
  expect layout.way_to_type('!') == "D shift_alt_gr"
}

test "only a name that starts with Numpad is on the pad" {
  on_pad = each("Numpad", "Numpad1", "numpad_add", "NUMPADX")
  other = each("Num1", "Numpa", "KeyNumpad", "_Numpad1")
  expect parse("{on_pad} +\n{other} none none none +").way_to_type('+') == "{other} shift_alt_gr"
}

test "among the pad's keys too, the easiest way wins, and then the earliest" {
  layout = parse("NumpadA , <\nKeyA a\nNumpadB <\nNumpadC <")
  expect layout.way_to_type('<') == "NumpadB plain"
}

test "the given layouts type all of ASCII, apart from their dead keys" {
  for (layout, dead) in [(samples.us(), ""), (samples.german(), "^`"), (samples.french(), "`~")] {
    for byte in u8(33)..=126 {
      expect (layout.find_symbol(Char(byte.lower_ascii())) is none) == dead.has(byte)
    }
  }
}

test "a Bengali layout can have the letter YYA" {
  expect parse("KeyW \u{9af} \u{9df}").way_to_type('\u{9df}') == "KeyW shift"
}

test "a key is found by its name in any case, even if it types nothing" {
  expect parse("KeyQ q Q\nNumpadAdd").find_name("numpadadd") == 1
  expect parse("KeyQ q Q").find_name("KeyW") is none
}

test "every mistake is reported with its line" {
  expect mistakes_in("KeyQ q Q\nkeyq a\n; :\nSpace _\nKeyW w W a b c\nKeyE ee", parse) == [
    "2: keyq already has a row",
    "3: a row starts with its key's name, such as KeyQ, and not \";\"",
    "4: Space is the same on every layout, so leave it out",
    "5: a key has at most 4 symbols: plain, Shift, AltGr and Shift+AltGr",
    "6: \"ee\" isn't one visible character, or \"none\"",
  ]
  expect mistakes_in("# nothing", parse) == ["1: the layout has no keys"]
}

table Cells  | text: Str            | is_wrong: Bool {
  no_symbols | ""                   | false
  four       | "a A none #"         | false
  five       | "a A none none none" | true
  word       | "a A none word"      | true
  invisible  | "\u{200b}"           | true
}

type Rows = List<Cells> where it.size > 0

test "just the wrong rows are reported, wherever they are" (rows: Rows) {
  var text = "", wrong = List<Text>()
  for at, cells in rows {
    text.add("# Row {at}\nKey{at} {cells.text}\n")
    if cells.is_wrong { wrong.push("{2 * at + 2}") }
  }

  expect mistakes_in(text, parse).map(mistake => "{mistake.cut(':').0}") == wrong
}

test "any text is read or refused" (text: Text) { _ = mistakes_in(text, parse) }
