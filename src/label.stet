// Menu labels. Each is itself a shortcut, which reads back as the presses that it stands for.
import unicode
import ./layout { Layout, Place }
import ./press { Held, PhysicalKey, Platform, Press }
import ./shortcut { Stroke }

pub fn of(presses: [Press], platform: Platform, layout: Layout) -> Text {
  presses
    .map(press => modifiers_label(press.held, platform) + key_label(press.key, platform, layout))
    .join(" ")
}

// Names the modifiers in the order that the platform's own menus use.
fn modifiers_label(held: Held, platform: Platform) -> Text {
  names: List<(Bool, Str)> = match platform {
    :mac => [(held.ctrl, "⌃"), (held.alt, "⌥"), (held.shift, "⇧"), (held.super, "⌘")]
    :windows | :linux => [
      (held.super, if platform == :windows { "Win+" } else { "Super+" }),
      (held.ctrl, "Ctrl+"),
      (held.alt, "Alt+"),
      (held.alt_gr, "AltGr+"),
      (held.shift, "Shift+"),
    ]
  }

  var label = ""
  for (is_held, name) in names {
    if is_held { label.add(name) }
  }

  label
}

fn key_label(key: PhysicalKey, platform: Platform, layout: Layout) -> Text {
  match key {
    :fixed(:named(named)) => if platform == :mac { named.mac_label } else { named.label }
    :fixed(:function(number)) => "F{number}"
    :row(row) => key_cap(row, layout) else "[{layout.rows[row].name}]"
  }
}

// Returns what a key types by itself, as a capital if it has one. Returns none if that would be
// taken for some other key.
fn key_cap(row: Size, layout: Layout) -> Text? {
  symbol = try layout.rows[row].symbol_at(:plain)
  if layout.find_symbol(symbol) != Place { row, level: :plain } { return none }

  // Neither Turkish ı nor i is labeled I, which is on the first key, but is read as the second.
  legends = layout.rows[row].legends
  for cap in [unicode.upper_char(symbol), try legends[0]] {
    if not legends.has(cap) and layout.rows.any(other => other.legends.has(cap)) { continue }
    strokes = shortcut.parse("{cap}") catch _ { continue }
    if strokes == [Stroke { modifiers: [], key: :symbol(symbol) }] { return "{cap}" }
  }

  none
}
