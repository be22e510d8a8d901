// A keyboard layout: a table with a row for each key, and the symbols that the key types.
import ./shortcut
import ./source { Invalid, Mistake }

// The table's columns, from the easiest to press to the hardest.
pub table Level | needs_shift: Bool | needs_alt_gr: Bool {
  plain         | false             | false
  shift         | true              | false
  alt_gr        | false             | true
  shift_alt_gr  | true              | true
}

// What a key types at one level. A letter's `symbol` is in lower case, so that a capital in a
// shortcut doesn't imply Shift. `legend` is what a person sees on the key, in its own case.
pub data Cell { symbol: Char, legend: Char }
pub data Row { name: Text, cells: [Cell?; 4] }
pub data Layout { rows: List<Row> }
pub data Place { row: Size, level: Level }

pub fn Row.cell_at(self, level: Level) -> Cell? { @cells[Int(level)] }
fn Row.symbol_at(self, level: Level) -> Char? { @cell_at(level)?.symbol }
pub fn Row.has_legend(self, legend: Char) -> Bool { @cells.any(cell => cell?.legend == legend) }
fn Row.is_on_pad(self) -> Bool { @name.bytes.starts_with_no_case_ascii("Numpad") }

// Finds the easiest way to type a symbol, and only uses the number pad if no other key types it. Of
// two keys that are as easy, the earlier one wins.
pub fn Layout.find_symbol(self, symbol: Char) -> Place? {
  claim if result is some(place) {
    place.row < @rows.size and @rows[place.row].symbol_at(place.level) == symbol
  }

  // If any key types the symbol, it's found. A key of the same kind is only passed over for a way
  // that's no harder, and only the pad's keys are passed over for the other kind.
  claim every row in @rows {
    every level: Level {
      if row.symbol_at(level) == symbol {
        result is some(place)
          and if is_same_kind(row, @rows[place.row]) {
            Int(place.level) <= Int(level)
          } else {
            is_pad_key(row)
          }
      }
    }
  }

  // No earlier key of its kind types it as easily.
  claim if result is some(place) {
    every row in @rows[..place.row] {
      if is_same_kind(row, @rows[place.row]) { row.symbol_at(place.level) != symbol }
    }
  }

  for on_pad in [false, true] {
    for level in Level.all {
      found = @rows.find_where(row => row.symbol_at(level) == symbol and row.is_on_pad() == on_pad)
      if found is some(row) { return Place { row, level } }
    }
  }

  none
}

pub spec fn is_pad_key(row: Row) -> Bool { row.name.bytes.starts_with_no_case_ascii("Numpad") }
pub spec fn is_same_kind(a: Row, b: Row) -> Bool { is_pad_key(a) == is_pad_key(b) }

pub fn Layout.find_name(self, name: Str) -> Size? {
  @rows.find_where(row => row.name.equals_no_case_ascii(name))
}

pub fn Layout.uses_alt_gr(self) -> Bool {
  @rows.any(row => row.cell_at(:alt_gr) is not none or row.cell_at(:shift_alt_gr) is not none)
}

type BadRow { message: Text }

pub fn parse(text: Str) -> Layout {
  // No line is skipped.
  claim if succeeds { result.rows.size == source.lines(text).size }

  var layout = Layout { rows: [] }, mistakes = List<Mistake>()
  for at, line in source.lines(text) {
    invariant layout.rows.size + mistakes.size == at

    layout.add_row(line.text) catch e {
      mistakes.push(Mistake { line: line.number, message: e.message })
    }
  }

  if layout.rows.is_empty() and mistakes.is_empty() {
    mistakes.push(Mistake { line: 1, message: "the layout has no keys" })
  }

  if not mistakes.is_empty() { fail Invalid { mistakes } }
  layout
}

fn Layout.add_row(edit self, line: Str) {
  claim @rows.size == old @rows.size + if succeeds { 1 } else { 0 }

  words = line.words().list()
  name = words[0]
  columns = words[1..]
  if not shortcut.is_position_name(name) {
    fail BadRow { message: "a row starts with its key's name, such as KeyQ, and not \"{name}\"" }
  }

  // A row for such a key would give it two identities, and clashes between them would be missed.
  if shortcut.fixed_key(name) is not none {
    fail BadRow { message: "{name} is the same on every layout, so leave it out" }
  }

  if @find_name(name) is not none { fail BadRow { message: "{name} already has a row" } }

  var row = Row { name, cells: [none; 4] }
  if columns.size > row.cells.size {
    fail BadRow { message: "a key has at most 4 symbols: plain, Shift, AltGr and Shift+AltGr" }
  }

  for at, word in columns { row.cells[at] = parse_cell(word) }
  @rows.push(row)
}

fn parse_cell(word: Str) -> Cell? {
  if word == "none" { return none }
  (some(symbol), some(legend)) = (shortcut.symbol(word), shortcut.character(word))
    else fail BadRow { message: "\"{word}\" isn't one visible character, or \"none\"" }
  Cell { symbol, legend }
}
