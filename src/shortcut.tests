fn stroke(modifiers: [Modifier], char: Char) -> Stroke { Stroke { modifiers, key: :symbol(char) } }

test "each notation gives the same stroke" {
  text = each("Ctrl+Shift+K", "C-S-k", "control-shift-k", "CTRL + SHIFT + K", "⌃⇧K", "⌃+⇧+K")
  expect parse(text) == [stroke([:ctrl, :shift], 'k')]
}

test "each of README.md's spellings means its modifier" {
  spellings: List<(Modifier, Str)> = [
    (:ctrl, "Ctrl+ Control+ Ctl+ C- ⌃"),
    (:alt, "Alt+ Option+ Opt+ M- A- ⌥"),
    (:shift, "Shift+ S- ⇧"),
    (:mod, "Mod+ Primary+ CmdOrCtrl+ CommandOrControl+"),
    (:super, "Super+ Meta+ s-"),
    (:cmd, "Cmd+ Command+ ⌘"),
    (:win, "Win+ Windows+"),
    (:alt_gr, "AltGr+ AltGraph+"),
  ]
  for (modifier, prefixes) in spellings {
    for prefix in prefixes.words() { expect parse("{prefix}K") == [stroke([modifier], 'k')] }
  }
}

test "each symbol's name means that symbol" {
  expect parse("Plus Minus Equal Equals Comma Period Slash Backslash Semicolon")
    == `+-==,./\;`.char_list().map(char => stroke([], char))
}

test "each named key's names mean that key" {
  keys = NamedKey.all.map(key => Stroke { modifiers: [], key: :fixed(:named(key)) })
  expect keys == parse(
    each(
      "Enter Esc Tab Space Backspace Delete Insert Home End PageUp PageDown Left Right Up Down",
      "RET Escape TAB SPC BS Del Ins <home> <end> <prior> <next> <left> <right> <up> <down>",
      "↩ ⎋ ⇥ ␣ ⌫ ⌦ Insert ↖ ↘ ⇞ ⇟ ← → ↑ ↓",
      "Return Esc Tab Spacebar Bksp Del Ins Home End PgUp PgDn ArrowLeft ArrowRight ArrowUp ArrowDown",
    )
  )
}

test "Emacs's S is Shift, its s is Super, and its M is Alt" {
  expect parse("S-s-M-s") == [stroke([:shift, :super, :alt], 's')]
  expect parse("Meta+S") == [stroke([:super], 's')]
}

test "a joiner can be the key" {
  prefix = each("Cmd+", "Cmd-", "Cmd + ", "⌘")
  key = each('+', '-', ',', '[', '<')
  expect parse("{prefix}{key}") == [stroke([:cmd], key)]
  expect parse("{prefix}{key} {key}") == [stroke([:cmd], key), stroke([], key)]
}

test "a press with no key doesn't run on into the next press" {
  expect parse(each("Ctrl+ Ctrl+K", "⌘+Shift+ K")) fails :no_key
}

// Returns each press's modifiers, in no order, and its key. Returns none if the text is refused.
fn meaning(text: Str) -> List<(Set<Modifier>, WrittenKey)>? {
  strokes = parse(text) catch _ { return none }
  strokes.map(it => (Set.of(it.modifiers), it.key))
}

test "swapping two modifiers never gives another shortcut, however they're joined" {
  joiners = ["+", "-", " + ", " - ", " +", "+ ", "- "]
  (first, second) = (each(joiners), each(joiners))
  other = each("Ctrl", "⌘")
  key = each("K", "+", "-", "K Alt+C")
  written = meaning("Shift{first}{other}{second}{key}")
  swapped = meaning("{other}{first}Shift{second}{key}")
  expect written is none or swapped is none or written == swapped

  // After ⌘, these two are a key and the end of its press. The others always join.
  if [first, second].all(joiner => joiner is not "+ " | "- ") {
    expect written is not none and swapped is not none
    expect written == meaning("Shift+{other}+{key}")
  }
}

test "presses are separated by spaces or a comma" {
  text = each("Ctrl+K Ctrl+C", "Ctrl+K, Ctrl+C", " C-k \t C-c ", "Ctrl + K, Ctrl + C")
  expect parse(text) == [stroke([:ctrl], 'k'), stroke([:ctrl], 'c')]
  expect parse("Ctrl+,, g") == [stroke([:ctrl], ','), stroke([], 'g')]
}

test "keys have aliases" {
  expect parse_key(each("Enter", "RET", "<return>", "↩", "[Enter]")) == :fixed(:named(:enter))
  expect parse_key(each("Del", "delete", "⌦")) == :fixed(:named(:delete))
  expect parse_key(each("F12", "<f12>")) == :fixed(:function(12))
  expect parse_key(each("Plus", "+")) == :symbol('+')
  expect parse_key(each("ö", "Ö", "o\u{308}")) == :symbol('ö')
  expect parse_key("F") == :symbol('f')
  expect parse_key("[KeyZ]") == :position("KeyZ")
}

// The signs that menus and manuals print for a key, each with that key's word.
const signs = "↩Enter ⏎Enter ↵Enter ⎋Esc ⇥Tab ␣Space ⌫Backspace ⌦Delete ↖Home ↘End ⇞PageUp "
  + "⇟PageDown ←Left →Right ↑Up ↓Down −Minus"

test "a key's sign means what its word does, and joins nothing, wherever it's written" {
  before = each("", "K ", "K, ", "Ctrl", "Ctrl ", "Ctrl+", "Ctrl - ", "C", "C-", "⌘", "⌘+", "⌘ ")
  after = each("", "K", " K", ", K", " Ctrl+K", "+K", "-")
  for entry in signs.words() {
    sign = entry.first_chars(1)
    expect meaning("{before}{sign}{after}") == meaning("{before}{entry[sign.size..]}{after}")
  }
}

test "no two named keys share a name" {
  key = each(NamedKey.all)
  for name in [key.label, key.mac_label] { expect fixed_key(name) == :named(key) }
  for alias in key.aliases.words() { expect fixed_key(alias) == :named(key) }
}

test "what isn't a shortcut is refused" {
  expect parse(each("", "Ctrl+", "C-", "⌘", "⌘ K", "g Shift+")) fails :no_key
  expect parse("M-DEL") fails :ambiguous_del
  expect parse("Ctrl+Shift") fails :unknown_key("Shift")
  expect parse("Ctrl+K+Shift") fails :unknown_key("K+Shift")
  word = each("Crtl+K", "c-k", "F0", "F25", "K,", "[]", "<>", "\u{1b}", "\u{a0}", "\u{200b}")
  expect parse(word) fails :unknown_key(_)
}

test "DEL is refused as Emacs's manual writes it, too" {
  expect parse("M-<DEL>") fails :ambiguous_del
}

fn reading(text: Str) -> Text { "{parse(text) catch e { return e.text() }}" }

test "brackets don't change what a named key's name means, in any case" {
  key = each(NamedKey.all)
  for name in "{key.label} {key.mac_label} {key.aliases}".words() {
    for written in ["{name}", name.lower_ascii(), name.upper_ascii()] {
      expect reading("<{written}>") == reading(written)

      // A glyph such as ↩ can't name a position.
      if written.is_ascii() { expect reading("[{written}]") == reading(written) }
    }
  }
}

test "every printable character but a space is a symbol, which reads back as itself" {
  for code in u32(0)..=0x10ffff {
    char = Char.of(code) else continue
    if char == ' ' or not unicode.is_printable(char) { continue }
    found = symbol("{char}") else panic("U+{Int(code).hex(4)} is refused")
    expect symbol("{found}") == found
  }
}

test "any text is read or refused" (text: Text) {
  _ = parse(text) catch _ { return }
}
