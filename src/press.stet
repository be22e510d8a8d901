// Turns what was written into the keys that a person presses, on one platform and one layout.
import ./layout { Layout, Level, Row, is_pad_key, is_same_kind }
import ./shortcut { FixedKey, Modifier, Stroke, WrittenKey }

pub table Platform | title: Str {
  mac              | "Mac"
  windows          | "Windows"
  linux            | "Linux"
}

// `super` is Cmd on a Mac and Win on Windows. Only Linux has an AltGr that's a modifier of its own.
pub data Held { ctrl: Bool, alt: Bool, shift: Bool, super: Bool, alt_gr: Bool }
pub type PhysicalKey = fixed(FixedKey) | row(Size)

// Two shortcuts are the same exactly if their presses are equal.
pub data Press { held: Held, key: PhysicalKey }

// Why a shortcut can't be pressed.
pub type Obstacle =
  | no_symbol(Char)
  | no_position(Text)
  | no_cmd_key
  | no_win_key
  | no_alt_gr_key
  | no_insert_key

pub fn resolve_all(strokes: [Stroke], platform: Platform, layout: Layout) -> List<Press> {
  claim if succeeds { are_presses_for(result, strokes, platform, layout) }
  claim if fails obstacle {
    any stroke in strokes { prevents(obstacle, stroke, platform, layout) }
  }

  strokes.map(stroke => resolve(stroke, platform, layout))
}

pub fn resolve(stroke: Stroke, platform: Platform, layout: Layout) -> Press {
  // It gets the key that was meant, and for a symbol, the Shift and AltGr that its cell brings.
  claim if succeeds { is_press_for(result, stroke, platform, layout) }

  // It's refused exactly if the keyboard lacks something, and the reason that's given is true.
  claim if succeeds {
    every obstacle: Obstacle { not prevents(obstacle, stroke, platform, layout) }
  }

  claim if fails obstacle { prevents(obstacle, stroke, platform, layout) }

  // Nobody is told to hold an AltGr that their keyboard doesn't have.
  claim if succeeds and result.held.alt_gr { platform == :linux and layout.uses_alt_gr() }

  // Nobody holds Shift to copy: if a letter is a capital in its key's Shift column, Shift is only
  // held if it was written.
  claim if succeeds
      and result.key is :row(row)
      and stroke.key is :symbol(letter)
      and layout.rows[row].cells[1]?.symbol == letter
      and layout.rows[row].cells[1]?.legend is some('A'..='Z') {
    result.held.shift == stroke.modifiers.has(:shift)
  }

  written = stroke.modifiers
  if written.has(:cmd) and platform != :mac { fail Obstacle.no_cmd_key }
  if written.has(:win) and platform == :mac { fail Obstacle.no_win_key }
  if written.has(:alt_gr) and platform == :linux and not layout.uses_alt_gr() {
    fail Obstacle.no_alt_gr_key
  }

  (key, implied) = locate(stroke.key, platform, layout)
  Press { held: held_for(written, implied, platform), key }
}

// The order of the modifiers makes no difference, and nor does repeating one.
pub proof fn order_is_ignored(a: Stroke, b: Stroke, platform: Platform, layout: Layout) {
  require a.key == b.key
  require every modifier: Modifier { a.modifiers.has(modifier) == b.modifiers.has(modifier) }

  claim outcome(a, platform, layout) == outcome(b, platform, layout)
}

// Adding a number pad's rows, anywhere in a layout, never changes the keys of a press that had
// keys.
pub proof fn pad_changes_no_keys(stroke: Stroke, platform: Platform, bare: Layout, padded: Layout) {
  require bare.rows == padded.rows.filter(row => not is_pad_key(row))

  claim if outcome(stroke, platform, bare) is :pressed(before) {
    outcome(stroke, platform, padded) is :pressed(after)
      and after.held == before.held
      and match before.key {
        :fixed(_) => after.key == before.key
        :row(row) => after.key is :row(moved) and padded.rows[moved] == bare.rows[row]
      }
  }
}

type Outcome = pressed(Press) | refused(Obstacle)

// Holds a failure as a value, so that the claims above cover shortcuts that can't be pressed too.
fn outcome(stroke: Stroke, platform: Platform, layout: Layout) -> Outcome {
  :pressed(resolve(stroke, platform, layout) catch obstacle { return :refused(obstacle) })
}

// The modifiers that a symbol brings to its press, whether or not they were written.
type Implied { shift: Bool = false, alt_gr: Bool = false }

fn locate(key: WrittenKey, platform: Platform, layout: Layout) -> (PhysicalKey, Implied) {
  match key {
    :fixed(:named(:insert)) if platform == :mac => fail Obstacle.no_insert_key
    :fixed(fixed) => (:fixed(fixed), Implied {})
    :position(name) => {
      row = layout.find_name(name) else fail Obstacle.no_position(name)
      (:row(row), Implied {})
    }
    :symbol(symbol) => {
      place = layout.find_symbol(symbol) else fail Obstacle.no_symbol(symbol)
      (:row(place.row), implied_by(layout.rows[place.row], place.level))
    }
  }
}

// A symbol brings the modifiers of its column, unless it's a capital from A to Z in the Shift
// column. A Hebrew layout types C with Shift, but nobody holds Shift to copy.
fn implied_by(row: Row, level: Level) -> Implied {
  if level == :shift and row.cell_at(level)?.legend is some('A'..='Z') { return Implied {} }
  Implied { shift: level.needs_shift, alt_gr: level.needs_alt_gr }
}

// Joins the modifiers that were written with those that the symbol brings. AltGr is Option on a
// Mac, and Windows reports it as Ctrl+Alt.
fn held_for(written: [Modifier], implied: Implied, platform: Platform) -> Held {
  alt_gr = written.has(:alt_gr) or implied.alt_gr
  has_mod = written.has(:mod)
  Held {
    ctrl: written.has(:ctrl) or (has_mod and platform != :mac) or (alt_gr and platform == :windows),
    alt: written.has(:alt) or (alt_gr and platform != :linux),
    shift: written.has(:shift) or implied.shift,
    super: written.has(:super)
      or written.has(:cmd)
      or written.has(:win)
      or (has_mod and platform == :mac),
    alt_gr: alt_gr and platform == :linux,
  }
}

// The rest of this file says what the claims mean, following README.md's tables. It shares no code
// with `resolve`, and reads the layout's cells directly, so that one slip can't change both.

spec type ModifierKey = ctrl | alt | shift | super | alt_gr

spec fn is_held(held: Held, key: ModifierKey) -> Bool {
  match key {
    :ctrl => held.ctrl
    :alt => held.alt
    :shift => held.shift
    :super => held.super
    :alt_gr => held.alt_gr
  }
}

spec fn stands_for(modifier: Modifier, key: ModifierKey, platform: Platform) -> Bool {
  match modifier {
    :ctrl => key is :ctrl
    :alt => key is :alt
    :shift => key is :shift
    :super | :cmd | :win => key is :super
    :mod => if platform == :mac { key is :super } else { key is :ctrl }
    :alt_gr => match platform {
      :mac => key is :alt
      :windows => key is :ctrl | :alt
      :linux => key is :alt_gr
    }
  }
}

// A layout's columns are plain, Shift, AltGr and both.
spec fn column_needs(column: Int, modifier: Modifier) -> Bool {
  (modifier is :shift and column is 1 | 3) or (modifier is :alt_gr and column is 2 | 3)
}

// A capital from A to Z in the Shift column counts as plain. Every other cell has its own column.
spec fn counts_as(row: Row, column: Int) -> Int {
  if column == 1 and row.cells[1]?.legend is some('A'..='Z') { 0 } else { column }
}

// A key is held if it was written or the column needs it, and not otherwise.
spec fn holds_just(held: Held, written: [Modifier], column: Int, platform: Platform) -> Bool {
  every key: ModifierKey {
    is_held(held, key) == any modifier: Modifier {
      (written.has(modifier) or column_needs(column, modifier))
        and stands_for(modifier, key, platform)
    }
  }
}

// This cell has the symbol. Among keys of its kind, no cell in an earlier column does, or one above
// it. It's only on the number pad if every cell that has the symbol is.
spec fn is_chosen(layout: Layout, row: Int, column: Int, symbol: Char) -> Bool {
  0 <= row < layout.rows.size
    and 0 <= column < 4
    and layout.rows[row].cells[column]?.symbol == symbol
    and every at, other in layout.rows {
      every rival in 0..4 {
        if other.cells[rival]?.symbol == symbol {
          if is_same_kind(other, layout.rows[row]) {
            column < rival or (column == rival and row <= at)
          } else {
            is_pad_key(other)
          }
        }
      }
    }
}

spec fn is_press_for(press: Press, stroke: Stroke, platform: Platform, layout: Layout) -> Bool {
  match stroke.key {
    :fixed(fixed) =>
      press.key == :fixed(fixed) and holds_just(press.held, stroke.modifiers, 0, platform)
    :position(name) => press.key is :row(row)
      and row < layout.rows.size
      and layout.rows[row].name.equals_no_case_ascii(name)
      and holds_just(press.held, stroke.modifiers, 0, platform)
    :symbol(symbol) => press.key is :row(row) and any column in 0..4 {
      is_chosen(layout, row, column, symbol)
        and holds_just(press.held, stroke.modifiers, counts_as(layout.rows[row], column), platform)
    }
  }
}

// Each stroke has its own press, in order, and nothing prevents any of them.
pub spec fn are_presses_for(
  presses: [Press],
  strokes: [Stroke],
  platform: Platform,
  layout: Layout,
) -> Bool {
  presses.size == strokes.size and every at, stroke in strokes {
    is_press_for(presses[at], stroke, platform, layout)
      and every obstacle: Obstacle { not prevents(obstacle, stroke, platform, layout) }
  }
}

pub spec fn prevents(
  obstacle: Obstacle,
  stroke: Stroke,
  platform: Platform,
  layout: Layout,
) -> Bool {
  match obstacle {
    :no_symbol(symbol) => stroke.key == :symbol(symbol) and every row in layout.rows {
      every column in 0..4 { row.cells[column]?.symbol != symbol }
    }
    :no_position(name) => stroke.key == :position(name)
      and every row in layout.rows { not row.name.equals_no_case_ascii(name) }
    :no_cmd_key => stroke.modifiers.has(:cmd) and platform is :windows | :linux
    :no_win_key => stroke.modifiers.has(:win) and platform is :mac
    :no_alt_gr_key => stroke.modifiers.has(:alt_gr)
      and platform is :linux
      and every row in layout.rows { row.cells[2] is none and row.cells[3] is none }
    :no_insert_key => stroke.key is :fixed(:named(:insert)) and platform is :mac
  }
}
