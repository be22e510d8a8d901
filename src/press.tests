import ./samples

fn presses(text: Str, platform: Platform, layout: Layout) -> List<Press> {
  resolve_all(shortcut.parse(text), platform, layout)
}

fn same_on(a: Str, b: Str, layout: Layout) -> List<Platform> {
  Platform.all.filter(platform => presses(a, platform, layout) == presses(b, platform, layout))
}

const everywhere: List<Platform> = [:mac, :windows, :linux]

test "Mod is Cmd on a Mac, and Ctrl elsewhere" {
  expect same_on("Mod+K", "Ctrl+K", samples.us()) == [:windows, :linux]
  expect same_on("Mod+K", "Super+K", samples.us()) == [:mac]
  expect presses("Mod+K", :mac, samples.us()) == presses("Cmd+K", :mac, samples.us())
  expect presses("Win+K", :linux, samples.us()) == presses("s-k", :linux, samples.us())
}

test "a shifted symbol is Shift and its key, on that layout" {
  expect same_on("Mod+?", each("Mod+Shift+/", "Mod+Shift+?"), samples.us()) == everywhere
  expect same_on("Mod+?", "Mod+/", samples.us()) == []
  expect same_on("Mod+?", "Mod+Shift+/", samples.german()) == []
  expect same_on("Mod+/", "Mod+Shift+7", samples.german()) == everywhere
  expect same_on("Ctrl+1", "Ctrl+Shift+1", samples.french()) == everywhere
}

test "a capital letter doesn't mean Shift" {
  expect same_on("Ctrl+Ö", "Ctrl+ö", samples.german()) == everywhere
  expect same_on("G", "Shift+g", samples.us()) == []
}

test "a capital from A to Z in the Shift column brings no Shift" {
  capital = Char(u8(each(65..=90)))
  keyboard = layout.parse("Own {each("ב", "/", "none")} {capital}\nNumpad0 {capital}")
  for letter in [capital, capital.lower_ascii()] {
    expect same_on("Ctrl+{letter}", "Ctrl+[Own]", keyboard) == everywhere
    expect same_on("Ctrl+Shift+{letter}", "Ctrl+Shift+[Own]", keyboard) == everywhere
  }
}

test "every other cell brings its column's modifiers" {
  cell = each("c", "é", "É", "İ", "Ж", "@", "[")
  expect same_on(cell, "Shift+[Own]", layout.parse("Own ב {cell}")) == everywhere

  keyboard = layout.parse("Own ב X C V")
  expect same_on("C", "AltGr+[Own]", keyboard) == everywhere
  expect same_on("V", "AltGr+Shift+[Own]", keyboard) == everywhere
}

test "a capital in the Shift column doesn't change which key is chosen" {
  expect same_on("C", "[Plain]", layout.parse("Hebrew ב C\nPlain c")) == everywhere
  expect same_on("C", "Shift+[Small]", layout.parse("Small ג c\nHebrew ב C")) == everywhere
}

test "AltGr is Option on a Mac, Ctrl+Alt on Windows, and itself on Linux" {
  expect same_on("@", "AltGr+Q", samples.german()) == everywhere
  expect same_on("@", "Alt+Q", samples.german()) == [:mac]
  expect same_on("@", "Ctrl+Alt+Q", samples.german()) == [:windows]
  expect same_on("@", "Ctrl+@", samples.german()) == [:windows]
}

test "a symbol in the fourth column needs both Shift and AltGr" {
  keyboard = layout.parse("KeyQ q Q @ Ω\nKeyW w W")
  expect same_on("Ω", each("AltGr+Shift+Q", "Shift+@"), keyboard) == everywhere
  expect same_on("Ω", each("@", "Shift+Q"), keyboard) == []
}

test "a layout has an AltGr key even if only its fourth column uses it" {
  keyboard = layout.parse("KeyQ q Q none Ω")
  expect same_on("Ω", "AltGr+Shift+Q", keyboard) == everywhere
}

test "a position is the same key whatever it types" {
  expect same_on("Ctrl+[KeyZ]", "Ctrl+Z", samples.us()) == everywhere
  expect same_on("Ctrl+[KeyZ]", "Ctrl+Y", samples.german()) == everywhere
}

test "a press that the keyboard lacks says why, wherever it is in the sequence" {
  us = samples.us()
  expect presses("g Ctrl+ö", each(Platform.all), us) fails Obstacle.no_symbol('ö')
  expect presses("[IntlBackslash]", :linux, us) fails Obstacle.no_position("IntlBackslash")
  expect presses("Cmd+K", each(:windows, :linux), us) fails Obstacle.no_cmd_key
  expect presses("Win+K", :mac, us) fails Obstacle.no_win_key
  expect presses("AltGr+K", :linux, us) fails Obstacle.no_alt_gr_key
  expect presses("Shift+Insert", :mac, us) fails Obstacle.no_insert_key
  expect presses("Shift+Insert", :windows, us).size == 1
}

table Prefix    | text: Str {
  control       | "Ctrl+"
  emacs_control | "C-"
  emacs_meta    | "M-"
  emacs_shift   | "S-"
  emacs_super   | "s-"
  shift_glyph   | "⇧"
  option_glyph  | "⌥+"
  spaced_mod    | "Mod + "
  alt_graph     | "AltGr-"
}

test "modifiers in mixed notations can be written in any order" (
  prefixes: List<Prefix>,
  platform: Platform,
) {
  key = each("s", "?", "+", "-", "F5")
  written = prefixes.map(prefix => prefix.text)
  layout = samples.german()
  expect presses(written.join("") + key, platform, layout)
    == presses(written.sorted().join("") + key, platform, layout)
}
