// Turns what was written into the keys that a person presses, on one platform and one layout.
import ./layout { Layout, Level }
import ./shortcut { FixedKey, Modifier, Stroke, WrittenKey }

pub table Platform | title: Str {
  mac              | "Mac"
  windows          | "Windows"
  linux            | "Linux"
}

// `super` is Cmd on a Mac and Win on Windows. Only Linux has an AltGr that's a modifier of its own.
pub data Held { ctrl: Bool, alt: Bool, shift: Bool, super: Bool, alt_gr: Bool }
pub type PhysicalKey = fixed(FixedKey) | row(Size)

// Two shortcuts are the same exactly if their presses are equal.
pub data Press { held: Held, key: PhysicalKey }

// Why a shortcut can't be pressed.
pub type Obstacle =
  | no_symbol(Char)
  | no_position(Text)
  | no_cmd_key
  | no_win_key
  | no_alt_gr_key
  | no_insert_key

pub fn resolve_all(strokes: [Stroke], platform: Platform, layout: Layout) -> List<Press> {
  strokes.map(stroke => resolve(stroke, platform, layout))
}

pub fn resolve(stroke: Stroke, platform: Platform, layout: Layout) -> Press {
  // A symbol gets a key that types it, with Shift and AltGr if the key needs them for that.
  claim if succeeds and stroke.key is :symbol(symbol) {
    result.key is :row(row) and row < layout.rows.size and any level: Level {
      layout.rows[row].symbol_at(level) == symbol
        and result.held == held_for(stroke.modifiers, level, platform)
    }
  }

  // A symbol is only said to be missing if no key types it.
  claim if fails Obstacle.no_symbol(symbol) {
    stroke.key == :symbol(symbol) and every row in layout.rows {
      every level: Level { row.symbol_at(level) != symbol }
    }
  }

  // A symbol that the layout has can only be refused for a modifier that some keyboards lack.
  claim if fails and stroke.key is :symbol(symbol) and layout.find_symbol(symbol) is not none {
    stroke.modifiers.has(:cmd) or stroke.modifiers.has(:win) or stroke.modifiers.has(:alt_gr)
  }

  written = stroke.modifiers
  if written.has(:cmd) and platform != :mac { fail Obstacle.no_cmd_key }
  if written.has(:win) and platform == :mac { fail Obstacle.no_win_key }
  if written.has(:alt_gr) and platform == :linux and not layout.uses_alt_gr() {
    fail Obstacle.no_alt_gr_key
  }

  (key, level) = locate(stroke.key, platform, layout)
  Press { held: held_for(written, level, platform), key }
}

// The order of the modifiers makes no difference, and nor does repeating one.
pub proof fn order_is_ignored(a: Stroke, b: Stroke, platform: Platform, layout: Layout) {
  require a.key == b.key
  require every modifier: Modifier { a.modifiers.has(modifier) == b.modifiers.has(modifier) }

  claim outcome(a, platform, layout) == outcome(b, platform, layout)
}

type Outcome = pressed(Press) | refused(Obstacle)

// Holds a failure as a value, so that the claim above covers shortcuts that can't be pressed too.
fn outcome(stroke: Stroke, platform: Platform, layout: Layout) -> Outcome {
  :pressed(resolve(stroke, platform, layout) catch obstacle { return :refused(obstacle) })
}

fn locate(key: WrittenKey, platform: Platform, layout: Layout) -> (PhysicalKey, Level) {
  match key {
    :fixed(:named(:insert)) if platform == :mac => fail Obstacle.no_insert_key
    :fixed(fixed) => (:fixed(fixed), :plain)
    :position(name) => (:row(layout.find_name(name) else fail Obstacle.no_position(name)), :plain)
    :symbol(symbol) => {
      place = layout.find_symbol(symbol) else fail Obstacle.no_symbol(symbol)
      (:row(place.row), place.level)
    }
  }
}

// Joins the modifiers that were written with those that the symbol needs. AltGr is Option on a Mac,
// and Windows reports it as Ctrl+Alt.
fn held_for(written: [Modifier], level: Level, platform: Platform) -> Held {
  alt_gr = written.has(:alt_gr) or level.needs_alt_gr
  has_mod = written.has(:mod)
  Held {
    ctrl: written.has(:ctrl) or (has_mod and platform != :mac) or (alt_gr and platform == :windows),
    alt: written.has(:alt) or (alt_gr and platform != :linux),
    shift: written.has(:shift) or level.needs_shift,
    super: written.has(:super)
      or written.has(:cmd)
      or written.has(:win)
      or (has_mod and platform == :mac),
    alt_gr: alt_gr and platform == :linux,
  }
}
