// A slow, plain model of the command, written from README.md and NOTES.md. It imports none of the
// program, so that one slip can't change both.

pub table Platform | title: Str {
  mac              | "Mac"
  windows          | "Windows"
  linux            | "Linux"
}

const full_rows = "KeyK k K\nKeyC c C\nKeyQ q Q @ ¿\nSlash / ?\nSigns − ↵\nMinus - _\nKeyV ה V\n"

// The number pad only repeats other keys' symbols, so it changes no answer.
pub table Keyboard | rows: Str {
  full             | full_rows
  padded           | "NumpadDivide / ¿\nnumpad0 ? k\n" + full_rows + "NUMPAD_AT @\n"
  small            | "KeyK k K\nKeyQ q Q\nSlash / ?\nMinus - _\nKeyV ה V\n"
}

// Spellings, and the labels of the keys that they mean, worked out by hand.
table Spelling | text: Str    | mac: Str | windows: Str       | linux: Str {
  portable     | "Mod+K"      | "⌘K"     | "Ctrl+K"           | "Ctrl+K"
  emacs        | "C-k"        | "⌃K"     | "Ctrl+K"           | "Ctrl+K"
  glyph        | "⌘K"         | "⌘K"     | ""                 | ""
  win          | "Win+K"      | ""       | "Win+K"            | "Super+K"
  symbol       | "Ctrl+?"     | "⌃⇧/"    | "Ctrl+Shift+/"     | "Ctrl+Shift+/"
  shifted      | "S-C-/"      | "⌃⇧/"    | "Ctrl+Shift+/"     | "Ctrl+Shift+/"
  bare_symbol  | "?"          | "⇧/"     | "Shift+/"          | "Shift+/"
  third_level  | "@"          | "⌥Q"     | "Ctrl+Alt+Q"       | "AltGr+Q"
  alt_gr       | "AltGr+Q"    | "⌥Q"     | "Ctrl+Alt+Q"       | "AltGr+Q"
  control_alt  | "Alt+Ctrl+Q" | "⌃⌥Q"    | "Ctrl+Alt+Q"       | "Ctrl+Alt+Q"
  fourth_level | "¿"          | "⌥⇧Q"    | "Ctrl+Alt+Shift+Q" | "AltGr+Shift+Q"
  position     | "[KeyC]"     | "C"      | "C"                | "C"
  insert       | "Ins"        | ""       | "Insert"           | "Insert"
  enter        | "Enter"      | "↩"      | "Enter"            | "Enter"
  enter_sign   | "↵"          | "↩"      | "Enter"            | "Enter"
  minus        | "Minus"      | "-"      | "-"                | "-"
  minus_sign   | "−"          | "-"      | "-"                | "-"
  latin        | "V"          | "ה"      | "ה"                | "ה"
  hebrew       | "ה"          | "ה"      | "ה"                | "ה"
  shift_latin  | "S-v"        | "⇧ה"     | "Shift+ה"          | "Shift+ה"
}

// What --symbols makes of those labels. The Shift column of Q has a letter, so ¿ isn't here.
table with_symbol(label: Str) -> Str? {
  "⌃⇧/"             => "⌃?"
  "Ctrl+Shift+/"    => "Ctrl+?"
  "⇧/" or "Shift+/" => "?"
  else              => none
}

const no_cmd_key = "there's no Cmd key (Mod is Cmd on a Mac and Ctrl elsewhere)"
const no_win_key = "there's no Win key (Super is Cmd on a Mac and Win elsewhere)"

table why_not(spelling: Spelling, platform: Platform, keyboard: Keyboard) -> Str? {
  :glyph        | :windows or :linux | _      => no_cmd_key
  :win          | :mac               | _      => no_win_key
  :insert       | :mac               | _      => "there's no Insert key"
  :third_level  | _                  | :small => "no key of this layout types @"
  :fourth_level | _                  | :small => "no key of this layout types ¿"
  :position     | _                  | :small => "this layout has no key named KeyC"
  :alt_gr       | :linux             | :small => "this layout has no AltGr key"
  _             | _                  | _      => none
}

table Screen | text: Str {
  a          | "_a"
  b          | "_b"
  c          | "_c"
  d          | "_d"
  global     | "global"
}

// Nothing else in a keymap or an answer has an underscore, so these are easy to rename.
pub const screens: List<Text> = ["_a", "_b", "_c", "_d"]

type Screens = List<Screen> where 1 <= it.size <= 3
pub type Platforms = List<Platform> where it.size <= 3
type Heading { screens: Screens, platforms: Platforms }

// A binding, with the lines around it. `picks` are its presses, as positions in the vocabulary.
type Picks = List<u8> where 1 <= it.size <= 3
type Sample { heading: Heading?, overrides: Screens?, picks: Picks, together_below: Screens }
type Samples = List<Sample> where it.size <= 12

// An app's bindings draw on one vocabulary, so that when that's small, they often conflict.
type Vocabulary = List<Spelling> where 1 <= it.size <= 12
pub type Drawn { vocabulary: Vocabulary, together_first: [Screens; 2], samples: Samples }

// A binding for each screen, with a flag for each screen that it lists. Its keys are the same as
// the others' except perhaps on a Mac, so circles are common here, and rare in a plain Drawn.
pub type Rivals { lists: [[Bool; 5]; 5], uses_mod: [Bool; 5] }

pub fn Rivals.drawn(self) -> Drawn {
  samples = List.filled_by(5, at => {
    listed = Screen.all.filter(screen => @lists[at][Int(screen)])
    Sample {
      heading: Heading { screens: [Screen.all[at]], platforms: [] },
      overrides: Screens.of(listed.filter(screen => Int(screen) != at).last_items(3)),
      picks: [if @uses_mod[at] { 0 } else { 1 }],
      together_below: [:a, :d],
    }
  })

  Drawn { vocabulary: [:portable, :emacs], together_first: [[:a, :b, :c], [:b, :c, :d]], samples }
}

type Binding {
  line: Int,
  spellings: List<Spelling>,
  screens: List<Text>,
  platforms: Platforms,
  overrides: List<Text>,
}

pub type App { pub text: Text, groups: List<List<Text>>, bindings: List<Binding> }

pub fn App.new(drawn: Drawn) -> App {
  var app = App { text: "screens: {screens.join(", ")}\n", groups: [], bindings: [] }
  for group in drawn.together_first { app.groups.push(names_of(group)) }
  for sample in drawn.samples { app.groups.push(names_of(sample.together_below)) }
  for group in drawn.together_first { app.write_together(names_of(group)) }

  var names: List<Text> = ["global"], platforms: Platforms = [], overrides = List<Text>()
  for sample in drawn.samples {
    if sample.heading is some(heading) {
      names = names_of(heading.screens)
      platforms = heading.platforms
      overrides = []
      limit = if platforms.is_empty() {
        ""
      } else {
        " on {platforms.map(it => it.name).join(", ")}"
      }

      app.text.add("[{names.join(", ")}]{limit}\n")
    }

    if sample.overrides is some(wanted) {
      allowed = names_of(wanted).filter(name => app.may_list(names, name))
      if not allowed.is_empty() {
        overrides = allowed
        app.text.add("overrides: {overrides.join(", ")}\n")
      }
    }

    spellings = sample.picks.map(pick => drawn.vocabulary[Int(pick) % drawn.vocabulary.size])
    line = app.text.count("\n") + 1
    binding = Binding { line, spellings, screens: names, platforms, overrides }
    app.text.add("n{binding.line} = {binding.written()}\n")
    app.bindings.push(binding)
    app.write_together(names_of(sample.together_below))
  }

  app
}

fn names_of(drawn: [Screen]) -> List<Text> {
  var names = List<Text>()
  for screen in drawn { names.push_unique(screen.text) }
  names
}

fn App.write_together(edit self, names: [Text]) {
  if names.size >= 2 { @text.add("together: {names.join(", ")}\n") }
}

fn App.are_together(self, x: Text, y: Text) -> Bool {
  x == y or x == "global" or y == "global" or @groups.any(group => group.has(x) and group.has(y))
}

fn App.may_list(self, heading: [Text], name: Text) -> Bool {
  not heading.has("global") and not heading.has(name) and heading.any(it => @are_together(it, name))
}

fn Binding.written(self) -> Text { @spellings.map(it => it.text).join(" ") }
fn Binding.title(self) -> Text { "\"n{@line}\" ({@written()})" }

type Outcome = keys(List<Text>) | refused(Text) | elsewhere

fn Binding.outcome(self, platform: Platform, keyboard: Keyboard) -> Outcome {
  if not @platforms.is_empty() and not @platforms.has(platform) { return :elsewhere }
  for spelling in @spellings {
    if why_not(spelling, platform, keyboard) is some(reason) { return :refused(reason) }
  }

  :keys(@spellings.map(it => match platform {
    :mac => "{it.mac}"
    :windows => "{it.windows}"
    :linux => "{it.linux}"
  }))
}

// Lists the pairs of screens on which two bindings meet.
fn App.meetings(self, a: Binding, b: Binding) -> List<(Text, Text)> {
  a.screens.flat_map(x => b.screens.filter(y => @are_together(x, y)).map(y => (x, y)))
}

// Words each of the examples that take the fewest screens, among the pairs that neither binding
// lists if there are any.
fn App.occasions(self, a: Binding, b: Binding) -> List<Text> {
  all = @meetings(a, b)
  unlisted = all.filter(((x, y)) => not a.overrides.has(y) and not b.overrides.has(x))
  pairs = if unlisted.is_empty() { all } else { unlisted }
  if pairs.any(((x, y)) => x == "global" and y == "global") { return ["on every screen"] }
  single = pairs.filter(((x, y)) => x == y or x == "global" or y == "global")
  if not single.is_empty() {
    return single.map(((x, y)) => "in {if x == "global" { y } else { x }}")
  }

  pairs.map(((x, y)) => "while {x} and {y} are both active")
}

// One run of the command. `platforms` are those that it audits, in the order Mac, Windows, Linux.
pub data Run { app: App, keyboard: Keyboard, platforms: List<Platform>, has_symbols: Bool }

fn Run.label(self, keys: [Text]) -> Text {
  keys
    .map(it => if @has_symbols and with_symbol(it) is some(label) { "{label}" } else { it })
    .join(" ")
}

// The cells of the table of labels.
pub fn Run.cells(self) -> List<List<Text>> {
  var rows: List<List<Text>> = [["Action", "Screens"]]
  for platform in @platforms { rows[0].push(platform.title) }
  for binding in @app.bindings {
    var row: List<Text> = ["n{binding.line}", binding.screens.join(", ")]
    for platform in @platforms {
      row.push(match binding.outcome(platform, @keyboard) {
        :keys(keys) => @label(keys)
        :refused(_) => "(no keys)"
        :elsewhere => "n/a"
      })
    }

    rows.push(row)
  }

  rows
}

// A problem or an override. Its second line can be any of `details`, since a conflict only needs
// one example.
pub data Finding { headline: Text, details: List<Text> }

// Compares every two bindings on every platform.
pub fn Run.problems(self) -> List<Finding> {
  @app.bindings.flat_map(a => @app.bindings.flat_map(b => {
    if a.line == b.line { @unreachable(a) } else { @conflicts(a, b) }
  }))
}

fn Run.unreachable(self, binding: Binding) -> List<Finding> {
  reasons = @platforms_by(platform => {
    if binding.outcome(platform, @keyboard) is :refused(reason) { reason } else { none }
  })

  reasons.map(((reason, platforms)) => Finding {
    headline: "app:{binding.line}: {binding.title()} can never be reached",
    details: ["    on {platforms}: {reason}"],
  })
}

// Labels a's keys, if the two meet and those are b's keys or the start of them.
fn Run.shared_keys(self, a: Binding, b: Binding, platform: Platform) -> Text? {
  :keys(keys) = a.outcome(platform, @keyboard) else return none
  :keys(others) = b.outcome(platform, @keyboard) else return none
  if others.starts_with(keys) and not @app.meetings(a, b).is_empty() { @label(keys) } else { none }
}

fn Run.takes(self, a: Binding, b: Binding, platform: Platform) -> Bool {
  @app.meetings(a, b).all(((_, y)) => a.overrides.has(y))
    and @shared_keys(a, b, platform) is not none
}

// Whether a takes b, and b doesn't take a, directly or through other bindings.
fn Run.wins(self, a: Binding, b: Binding, platform: Platform) -> Bool {
  if not @takes(a, b, platform) { return false }
  var taken: List<Binding> = [b], at = 0
  while at < taken.size {
    for next in @app.bindings {
      if @takes(taken[at], next, platform) { taken.push_unique(next) }
    }

    at += 1
  }

  not taken.has(a)
}

fn Run.conflicts(self, a: Binding, b: Binding) -> List<Finding> {
  is_clash = a.spellings.size == b.spellings.size
  if is_clash and a.line > b.line { return [] }
  verb = if is_clash { "clashes with" } else { "hides" }
  headline = "app:{a.line}: {a.title()} {verb} {b.title()} at line {b.line}"
  @told(a, b, headline, platform => not @wins(a, b, platform) and not @wins(b, a, platform))
}

pub fn Run.overrides(self) -> List<Finding> {
  @app.bindings.flat_map(a => @app.bindings.flat_map(b => {
    headline = if a.spellings.size == b.spellings.size {
      "app:{a.line}: {a.title()} overrides {b.title()} at line {b.line}"
    } else {
      "app:{a.line}: {a.title()} hides {b.title()} at line {b.line}, on purpose"
    }

    @told(a, b, headline, platform => @wins(a, b, platform))
  }))
}

// Words the conflict between two bindings on the platforms that count, if they have one there.
fn Run.told(
  self,
  a: Binding,
  b: Binding,
  headline: Text,
  counts: fn(Platform) -> Bool,
) -> List<Finding> {
  labels =
    @platforms_by(platform => if counts(platform) { @shared_keys(a, b, platform) } else { none })
  if labels.is_empty() { return [] }

  where_pressed = labels.map(((label, platforms)) => "{label} on {platforms}").join("; ")
  details = @app.occasions(a, b).map(occasion => "    {occasion}: {where_pressed}")
  [Finding { headline, details }]
}

// Lists each answer that a platform gives, with the names of all those that give it.
fn Run.platforms_by(self, answer_on: fn(Platform) -> Text?) -> List<(Text, Text)> {
  var answers = List<(Text, Text)>()
  for answer in @platforms.filter_map(answer_on) {
    titles = @platforms.filter(platform => answer_on(platform) == answer).map(it => it.title)
    answers.push_unique(
      (answer, if titles.size == 3 { "Mac, Windows and Linux" } else { titles.join(" and ") })
    )
  }

  answers
}

pub fn summary(problems: [Finding]) -> Text {
  if problems.is_empty() { return "No problems found." }
  total = if problems.size == 1 { "1 problem" } else { "{problems.size} problems" }
  clashing = problems.count(it => it.headline.contains(" clashes with "))
  hiding = problems.count(it => it.headline.contains(" hides "))
  "{total}: {clashing} clashing, {hiding} hiding, {problems.size - clashing - hiding} unreachable."
}
