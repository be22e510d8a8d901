// Menu labels. Each press's label is itself a shortcut, which reads back as that press.
import unicode
import ./layout { Layout, Place, is_pad_key, is_same_kind }
import ./press { Held, PhysicalKey, Platform, Press }
import ./shortcut { Stroke }

// How to label a press that holds Shift: by its keys, as in Shift+/, or by its symbol, as in ?.
pub type Style = keys | symbols

pub fn of(presses: [Press], platform: Platform, layout: Layout, style: Style) -> Text {
  presses.map(press => press_label(press, platform, layout, style)).join(" ")
}

fn press_label(press: Press, platform: Platform, layout: Layout, style: Style) -> Text {
  if style == :symbols and shifted_symbol(press, layout) is some(symbol) {
    return "{modifiers_label(Held { ..press.held, shift: false }, platform)}{symbol}"
  }

  modifiers_label(press.held, platform) + key_label(press.key, platform, layout)
}

// Returns the symbol that can stand for a press's Shift and its key together. A letter can't, and
// nor can a symbol that would be taken for other keys.
fn shifted_symbol(press: Press, layout: Layout) -> Char? {
  claim every shown: Char {
    (result == shown)
      == (press.held.shift
        and press.key is :row(row)
        and layout.rows[row].cells[1]?.legend == shown
        and not unicode.is_letter(shown)
        and layout.rows[row].cells[1]?.symbol is some(symbol)
        and not is_typed_another_way(symbol, row, layout)
        and reads_as(shown, symbol))
  }

  // Nobody is sent to other keys: as a shortcut, the symbol is this key with Shift and nothing
  // else.
  claim if result is some(shown) {
    any symbol: Char {
      reads_as(shown, symbol)
        and every platform: Platform { is_shift_with(press.key, symbol, platform, layout) }
    }
  }

  if not press.held.shift { return none }
  :row(row) = press.key else return none
  cell = try layout.rows[row].cell_at(:shift)
  if unicode.is_letter(cell.legend) { return none }
  if layout.find_symbol(cell.symbol) != Place { row, level: :shift } { return none }
  if reads_as(cell.legend, cell.symbol) { cell.legend } else { none }
}

// A key of this one's kind types it without Shift, or an earlier one does with Shift. Or this key
// is on the number pad, and one that isn't types it in any way.
spec fn is_typed_another_way(symbol: Char, row: Size, layout: Layout) -> Bool {
  row < layout.rows.size and any at, other in layout.rows {
    if is_same_kind(other, layout.rows[row]) {
      other.cells[0]?.symbol == symbol or (at < row and other.cells[1]?.symbol == symbol)
    } else {
      not is_pad_key(other) and any column in 0..4 { other.cells[column]?.symbol == symbol }
    }
  }
}

spec fn is_shift_with(key: PhysicalKey, symbol: Char, platform: Platform, layout: Layout) -> Bool {
  held = Held { ctrl: false, alt: false, shift: true, super: false, alt_gr: false }
  stroke = Stroke { modifiers: [], key: :symbol(symbol) }
  press.are_presses_for([Press { held, key }], [stroke], platform, layout)
}

// Names the modifiers in the order that the platform's own menus use.
fn modifiers_label(held: Held, platform: Platform) -> Text {
  names: List<(Bool, Str)> = match platform {
    :mac => [(held.ctrl, "⌃"), (held.alt, "⌥"), (held.shift, "⇧"), (held.super, "⌘")]
    :windows | :linux => [
      (held.super, if platform == :windows { "Win+" } else { "Super+" }),
      (held.ctrl, "Ctrl+"),
      (held.alt, "Alt+"),
      (held.alt_gr, "AltGr+"),
      (held.shift, "Shift+"),
    ]
  }

  var label = ""
  for (is_held, name) in names {
    if is_held { label.add(name) }
  }

  label
}

fn key_label(key: PhysicalKey, platform: Platform, layout: Layout) -> Text {
  match key {
    :fixed(:named(named)) => if platform == :mac { named.mac_label } else { named.label }
    :fixed(:function(number)) => "F{number}"
    :row(row) => key_cap(row, layout) else "[{layout.rows[row].name}]"
  }
}

// Returns what a key types by itself, as a capital if it has one. Returns none if that would be
// taken for some other key.
fn key_cap(row: Size, layout: Layout) -> Text? {
  cell = try layout.rows[row].cell_at(:plain)
  if layout.find_symbol(cell.symbol) != Place { row, level: :plain } { return none }

  capital = unicode.upper_char(cell.symbol)
  if not is_only_on_other_keys(capital, row, layout) and reads_as(capital, cell.symbol) {
    return "{capital}"
  }

  if reads_as(cell.legend, cell.symbol) { "{cell.legend}" } else { none }
}

// A person would press the key that shows the legend. So the Turkish i key can't be labeled I,
// which is printed on the ı key.
fn is_only_on_other_keys(legend: Char, row: Size, layout: Layout) -> Bool {
  not layout.rows[row].has_legend(legend) and layout.rows.any(other => other.has_legend(legend))
}

// Says whether a shortcut of just this character means the symbol. ↑ and ⌘ mean other keys, and I
// means i, even though it's the capital of ı too.
fn reads_as(shown: Char, symbol: Char) -> Bool {
  strokes = shortcut.parse("{shown}") catch _ { return false }
  strokes == [Stroke { modifiers: [], key: :symbol(symbol) }]
}
