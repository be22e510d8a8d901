// Reads a shortcut in any of the usual notations. The result says what was written, and doesn't yet
// depend on a platform or a layout.
import unicode
import ./source { blanks }

// `mod` is Cmd on a Mac and Ctrl elsewhere. `super` is the key that a Mac calls Cmd and a PC calls
// Win, while `cmd` and `win` only mean it on a keyboard that has a key of that name.
pub type Modifier = ctrl | alt | shift | alt_gr | super | cmd | win | mod

// The keys that are the same on every layout. The aliases are in lower case.
pub table NamedKey | label: Str  | mac_label: Str | aliases: Str {
  enter            | "Enter"     | "↩"            | "return ret cr ⏎ ↵"
  escape           | "Esc"       | "⎋"            | "escape"
  tab              | "Tab"       | "⇥"            | ""
  space            | "Space"     | "Space"        | "spc spacebar ␣"
  backspace        | "Backspace" | "⌫"            | "bs bksp"
  delete           | "Delete"    | "⌦"            | "del"
  insert           | "Insert"    | "Insert"       | "ins"
  home             | "Home"      | "↖"            | ""
  end              | "End"       | "↘"            | ""
  page_up          | "PageUp"    | "⇞"            | "pgup prior"
  page_down        | "PageDown"  | "⇟"            | "pgdn pgdown next"
  left             | "Left"      | "←"            | "arrowleft leftarrow"
  right            | "Right"     | "→"            | "arrowright rightarrow"
  up               | "Up"        | "↑"            | "arrowup uparrow"
  down             | "Down"      | "↓"            | "arrowdown downarrow"
}

pub type FunctionNumber = Int where 1 <= it <= 24
pub type FixedKey = named(NamedKey) | function(FunctionNumber)

pub type WrittenKey =
  | fixed(FixedKey)
  | symbol(Char)    // whichever key types this, which is in lower case if it's a letter
  | position(Text)  // the key that has this name in the layout's table, as in [KeyZ]

// One press, as it was written.
pub data Stroke { modifiers: List<Modifier>, key: WrittenKey }

pub type SyntaxError = no_key | unknown_key(Text) | ambiguous_del | lone_sign

pub SyntaxError is Shown {
  fn text(self) -> Text {
    match self {
      :no_key => "the shortcut is missing a key"
      :unknown_key(word) => "\"{word}\" isn't a key, or modifiers followed by a key"
      :ambiguous_del => "DEL is Backspace in Emacs and Delete elsewhere, so write one of those"
      :lone_sign => "each alternative needs its own line, and a key that's a sign between two "
        + `presses is written by its word, as in "Space Slash S", or with a comma after it, `
        + `as in "Space |, S"`
    }
  }
}

table modifier_word(lower_case: Str) -> Modifier? {
  "ctrl" or "control" or "ctl" => :ctrl
  "alt" or "option" or "opt"   => :alt
  "shift"                      => :shift
  "altgr" or "altgraph"        => :alt_gr
  "super" or "meta"            => :super
  "cmd" or "command"           => :cmd
  "win" or "windows"           => :win
  "mod" or "primary" or "cmdorctrl" or "commandorcontrol" => :mod
  else                         => none
}

table emacs_prefix(prefix: Str) -> Modifier? {
  "C-"         => :ctrl
  "M-" or "A-" => :alt
  "S-"         => :shift
  "s-"         => :super
  else         => none
}

table mac_glyph(glyph: Str) -> Modifier? {
  "⌃"  => :ctrl
  "⌥"  => :alt
  "⇧"  => :shift
  "⌘"  => :cmd
  else => none
}

table symbol_word(lower_case: Str) -> Char? {
  "plus"              => '+'
  "minus" or "−"      => '-'  // That's U+2212, which is only a key, and never a joiner.
  "equal" or "equals" => '='
  "comma"             => ','
  "period"            => '.'
  "slash"             => '/'
  "backslash"         => '\\'
  "semicolon"         => ';'
  else                => none
}

const letters = ascii_set_where(c => c is 'a'..='z' | 'A'..='Z')

// Where a press stands in its shortcut. One that's by itself is the last.
type Order = first | middle | last

// Reads presses that are separated by spaces, or by a comma and spaces.
pub fn parse(text: Str) -> List<Stroke> {
  claim if succeeds { result.size > 0 }

  var strokes = List<Stroke>(), rest = text.trim()
  loop {
    (modifiers, after_modifiers) = leading_modifiers(rest)
    (word, more) = after_modifiers.cut_in(blanks)
    order: Order = if more is none { :last } else if strokes.is_empty() { :first } else { :middle }
    strokes.push(parse_press(modifiers, word, order))
    rest = (more else return strokes).trim_start()
  }
}

// `word` is what follows the modifiers, up to the next blank.
fn parse_press(take modifiers: List<Modifier>, word: Str, order: Order) -> Stroke {
  if is_lone_sign(modifiers, word, order) { fail SyntaxError.lone_sign }
  Stroke { modifiers, key: parse_key(without_trailing_comma(word, order)) }
}

// By themselves between two presses, these are likelier to be punctuation than keys.
fn is_lone_sign(modifiers: [Modifier], word: Str, order: Order) -> Bool {
  order == :middle and modifiers.is_empty() and word is "/" | "|" | "," | "+" | "-"
}

// A comma can separate a press from the next, as in "K, C", unless it's the key itself.
fn without_trailing_comma(word: Str, order: Order) -> Str {
  if order == :last or word == "," { word } else { word.trim_suffix(",") }
}

// Returns all the modifiers that the text starts with, and the text after them.
fn leading_modifiers(text: Str) -> (List<Modifier>, Str) {
  var modifiers = List<Modifier>(), rest = text
  while leading_modifier(rest) is some((modifier, after)) {
    modifiers.push(modifier)
    rest = after
  }

  (modifiers, rest)
}

// Returns the modifier that the text starts with, and the text after it and its joiner.
fn leading_modifier(text: Str) -> (Modifier, Str)? {
  if emacs_prefix(text.first_chars(2)) is some(modifier) { return (modifier, text[2..]) }

  glyph = text.first_chars(1)
  if mac_glyph(glyph) is some(modifier) {
    // A glyph needs no joiner, so the + is a joiner in ⌘+K, and the key in ⌘+.
    rest = text[glyph.size..]
    if after_joiner(rest) is some(more) and more.get(0) is some(next) and not blanks.has(next) {
      return (modifier, more)
    }

    return (modifier, rest)
  }

  word_size = text.bytes.skip(0, letters)
  modifier = try modifier_word(text[..word_size].lower_ascii())
  (modifier, try after_joiner(text[word_size..]))
}

// A joiner is the + or - after a modifier. It may have blanks around it, as in Ctrl + K. A blank
// that's only after it ends the press, so that's left in the text.
fn after_joiner(text: Str) -> Str? {
  trimmed = text.trim_start()
  rest = try (trimmed.strip_prefix("+") else trimmed.strip_prefix("-"))
  if trimmed.size < text.size { rest.trim_start() } else { rest }
}

fn parse_key(word: Str) -> WrittenKey {
  if word.is_empty() { fail SyntaxError.no_key }
  if word is "DEL" | "<DEL>" | "[DEL]" { fail SyntaxError.ambiguous_del }
  if between(word, "[", "]") is some(name) and is_position_name(name) {
    return if fixed_key(name) is some(key) { :fixed(key) } else { :position(name) }
  }

  name = between(word, "<", ">") else word  // Emacs writes <f5> and <return>.
  if fixed_key(name) is some(key) { return :fixed(key) }
  :symbol(symbol_word(name.lower_ascii()) else symbol(name) else fail SyntaxError.unknown_key(word))
}

fn between(word: Str, open: Str, close: Str) -> Str? {
  (try word.strip_prefix(open)).strip_suffix(close)
}

// Says whether this can name a row of a layout's table.
pub fn is_position_name(name: Str) -> Bool {
  not name.is_empty() and name.bytes.all(c => c.is_letter() or c.is_digit() or c == '_')
}

pub fn fixed_key(name: Str) -> FixedKey? {
  lower_case = name.lower_ascii()
  for key in NamedKey.all {
    is_label = name.equals_no_case_ascii(key.label) or name == key.mac_label
    if is_label or key.aliases.words().any(alias => alias == lower_case) { return :named(key) }
  }

  number = try (try lower_case.strip_prefix("f")).parse_digits(10)
  :function(try FunctionNumber.of(number))
}

// Shortcuts and layouts both come through here, so they agree whatever the letter's case.
pub fn symbol(text: Str) -> Char? { unicode.lower_char(try character(text)) }

// Reads one visible character, however its accent is encoded.
pub fn character(text: Str) -> Char? {
  // NFC takes a few letters apart, such as Bengali YYA, so those stay as they were written.
  composed = unicode.nfc(text).char_list()
  chars = if composed.size == 1 { composed } else { text.char_list() }
  [char] = chars else return none
  if char.is_space() or not unicode.is_printable(char) { return none }
  char
}
