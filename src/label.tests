import ./samples

fn label_for(text: Str, platform: Platform, layout: Layout, style: Style = :keys) -> Text {
  of(press.resolve_all(shortcut.parse(text), platform, layout), platform, layout, style)
}

fn labels(text: Str, layout: Layout, style: Style = :keys) -> Text {
  Platform.all.map(platform => label_for(text, platform, layout, style)).join(" | ")
}

// Has keys that repeat another, type nothing, or type what the notation uses for something else.
fn awkward_layout() -> Layout {
  layout.parse("I ı I\nQuote i İ\nLess <\nLessAgain <\nDead none °\nArrow ↑\nLoop ⌘\nPlus +\nMu µ")
}

test "each platform has its own names and order" {
  us = samples.us()
  expect labels("S-C-k", us) == "⌃⇧K | Ctrl+Shift+K | Ctrl+Shift+K"
  expect labels("Shift+Super+Alt+Ctrl+F5", us)
    == "⌃⌥⇧⌘F5 | Win+Ctrl+Alt+Shift+F5 | Super+Ctrl+Alt+Shift+F5"
  expect labels("Mod+k, RET", us) == "⌘K ↩ | Ctrl+K Enter | Ctrl+K Enter"
}

test "a label names the keys to press, and not the symbol" {
  expect labels("Mod+?", samples.us()) == "⇧⌘/ | Ctrl+Shift+/ | Ctrl+Shift+/"
  expect labels("Mod+?", samples.german()) == "⇧⌘ß | Ctrl+Shift+ß | Ctrl+Shift+ß"
  expect labels("Mod+[", samples.german()) == "⌥⌘8 | Ctrl+Alt+8 | Ctrl+AltGr+8"
}

test "a key is named by its position if its symbol would mislead" {
  expect label_for("ı i [LessAgain] ° [Arrow] [Loop] µ", :linux, awkward_layout())
    == "ı i [LessAgain] Shift+[Dead] [Arrow] [Loop] µ"
}

test "a key that types ↵ or − isn't labeled with it, since that means another key" {
  keyboard = layout.parse("Hook ↵\nDash −\nMinus - _")
  expect label_for("[Hook] [Dash] ↵ −", :mac, keyboard) == "[Hook] [Dash] ↩ -"
  expect label_for("S-1 S-2", :mac, layout.parse("One 1 −\nTwo 2 ↵"), :symbols) == "⇧1 ⇧2"
}

test "the Turkish i key isn't labeled I, which is on the ı key" {
  turkish = layout.parse("KeyI ı I\nQuote i İ")
  expect label_for("Ctrl+[Quote] Ctrl+[KeyI]", :linux, turkish) == "Ctrl+i Ctrl+ı"
}

// This looks at the table as a person looks at the keys, without the program's idea of case.
test "a label never shows a character that's only on another key" {
  cells = ["i", "I", "ı", "İ", "σ", "ς", "Σ", "none"]
  (own, other) = ([each(cells), each(cells)], [each(cells), each(cells)])
  rows = ["Own {own.join(" ")}", "Other {other.join(" ")}"]
  for table_text in [rows.join("\n"), rows.reversed().join("\n")] {
    label = label_for("[Own]", :linux, layout.parse(table_text))
    expect own.has(label) or not other.has(label)
  }
}

test "with symbols, the Shift column stands for Shift and the key" {
  help = each("Mod+?", "Mod+Shift+/", "Mod+Shift+[Slash]")
  expect labels(help, samples.us(), :symbols) == "⌘? | Ctrl+? | Ctrl+?"
  expect labels("Shift+Super+Alt+Ctrl+1 /, _", samples.us(), :symbols)
    == "⌃⌥⌘! / _ | Win+Ctrl+Alt+! / _ | Super+Ctrl+Alt+! / _"
  expect labels("Mod+1", samples.french(), :symbols) == "⌘1 | Ctrl+1 | Ctrl+1"
  expect labels("Mod+°", samples.german(), :symbols) == "⌘° | Ctrl+° | Ctrl+°"
}

test "with symbols, the AltGr columns aren't used" {
  expect labels("[ Shift+[ ¿", layout.parse("Digit8 8 ( [ ¿"), :symbols)
    == "⌥8 ⌥( ⌥( | Ctrl+Alt+8 Ctrl+Alt+( Ctrl+Alt+( | AltGr+8 AltGr+( AltGr+("
}

test "with symbols, Shift stays for a letter, an empty column or a named key" {
  keyboard = layout.parse("KeyK k K\nStar * µ\nHindi क ख\nDead ´ none ~\nShort ²")
  expect label_for("S-k µ ख S-´ S-² S-Tab S-F5", :linux, keyboard, :symbols)
    == "Shift+K Shift+* Shift+क Shift+´ Shift+² Shift+Tab Shift+F5"
}

// Has Shift symbols that are typed more easily elsewhere, or that the notation uses for other keys.
fn misleading_shifts() -> Layout {
  layout.parse("Comma , <\nLess <\nOne 1 !\nTwo 2 !\nStar * *\nArrow 3 ↑\nLoop 4 ⌘\nDead none !")
}

test "with symbols, Shift stays if the symbol would mean other keys" {
  expect label_for("S-, < S-1 S-2 S-* S-3 S-4 S-[Dead]", :linux, misleading_shifts(), :symbols)
    == "Shift+, < ! Shift+2 Shift+* Shift+3 Shift+4 Shift+[Dead]"
}

test "with symbols, a pad's key only shows a symbol that no other key types" {
  keyboard = layout.parse("Numpad1 1 !\nNumpad2 2 @\nKeyQ q Q @")
  expect label_for("S-1 S-2", :linux, keyboard, :symbols) == "! Shift+2"
}

test "a symbol is shown as the table has it, even if AltGr types it elsewhere" {
  keyboard = layout.parse("KeyQ q Q @\nDigit2 2 @\nDigit4 4 Ⅳ")
  expect label_for("S-2 S-4", :linux, keyboard, :symbols) == "@ Ⅳ"
}

fn every_key(layout: Layout, platform: Platform) -> List<PhysicalKey> {
  var keys = List<PhysicalKey>()
  for row in 0..layout.rows.size { keys.push(:row(row)) }
  for number in 1..=24 { keys.push(:fixed(:function(number))) }
  for named in shortcut.NamedKey.all {
    if named != :insert or platform != :mac { keys.push(:fixed(:named(named))) }
  }

  keys
}

test "every label reads back as its own presses" {
  platform = each(Platform.all)
  layout =
    each(samples.us(), samples.german(), samples.french(), awkward_layout(), misleading_shifts())
  style = each(Style.all)
  has_alt_gr = platform == :linux and layout.uses_alt_gr()
  for bits in 0..if has_alt_gr { 32 } else { 16 } {
    held = Held {
      ctrl: (bits & 1) != 0,
      alt: (bits & 2) != 0,
      shift: (bits & 4) != 0,
      super: (bits & 8) != 0,
      alt_gr: (bits & 16) != 0,
    }

    for key in every_key(layout, platform) {
      twice = [Press { held, key }, Press { held, key }]
      label = of(twice, platform, layout, style)
      expect press.resolve_all(shortcut.parse(label), platform, layout) == twice
    }
  }
}

// Symbols that the notations also use for something else, or whose capitals are odd.
const awkward_symbols: List<Text> = [
  "none",
  "c",
  "S",
  "C",
  "f",
  "1",
  "+",
  "-",
  ",",
  "[",
  "]",
  "<",
  ">",
  "#",
  "⌘",
  "⇧",
  "↩",
  "↵",
  "−",
  "ı",
  "İ",
  "ß",
  "ς",
  "\u{301}",
]

type DrawnRow { is_on_pad: Bool, picks: [u8; 4] }
type Rows = List<DrawnRow> where 1 <= it.size <= 6
type Written { modifiers: List<shortcut.Modifier>, row: u8 }
type Sequence = List<Written> where 1 <= it.size <= 4

// A label can be "Space / S", which a keymap has to spell "Space /, S".
fn as_in_keymap(label: Str) -> Text {
  var words = label.split(' ').map(word => "{word}")
  for at in 1..words.size - 1 {
    if words[at] is "/" | "|" | "," | "+" | "-" { words[at].add(",") }
  }

  words.join(" ")
}

test "a sequence's label reads back, on a generated layout" (rows: Rows, sequence: Sequence) {
  var table_text = ""
  for at, row in rows {
    cells = row.picks.map(pick => awkward_symbols[Int(pick) % awkward_symbols.size])
    table_text.add("{if row.is_on_pad { "Numpad" } else { "Key" }}{at} {cells.join(" ")}\n")
  }

  keyboard = layout.parse(table_text)
  strokes = sequence.map(it => Stroke {
    modifiers: it.modifiers,
    key: :position(keyboard.rows[Int(it.row) % rows.size].name),
  })

  for platform in Platform.all {
    // A sequence that needs a modifier which this keyboard lacks has no label.
    presses = press.resolve_all(strokes, platform, keyboard) catch _ { continue }
    for style in Style.all {
      written = as_in_keymap(of(presses, platform, keyboard, style))
      expect press.resolve_all(shortcut.parse(written), platform, keyboard) == presses
    }
  }
}
