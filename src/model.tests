// A slow, plain model of the command, written from README.md and NOTES.md. It imports none of the
// program, so that one slip can't change both.

pub table Platform | title: Str {
  mac              | "Mac"
  windows          | "Windows"
  linux            | "Linux"
}

pub table Keyboard | rows: Str {
  full             | "KeyK k K\nKeyC c C\nKeyQ q Q @ ¿\nSlash / ?\n"
  small            | "KeyK k K\nKeyQ q Q\nSlash / ?\n"
}

// Spellings, and the labels of the keys that they mean, worked out by hand.
table Spelling | text: Str    | mac: Str | windows: Str       | linux: Str {
  portable     | "Mod+K"      | "⌘K"     | "Ctrl+K"           | "Ctrl+K"
  emacs        | "C-k"        | "⌃K"     | "Ctrl+K"           | "Ctrl+K"
  glyph        | "⌘K"         | "⌘K"     | ""                 | ""
  win          | "Win+K"      | ""       | "Win+K"            | "Super+K"
  symbol       | "Ctrl+?"     | "⌃⇧/"    | "Ctrl+Shift+/"     | "Ctrl+Shift+/"
  shifted      | "S-C-/"      | "⌃⇧/"    | "Ctrl+Shift+/"     | "Ctrl+Shift+/"
  third_level  | "@"          | "⌥Q"     | "Ctrl+Alt+Q"       | "AltGr+Q"
  alt_gr       | "AltGr+Q"    | "⌥Q"     | "Ctrl+Alt+Q"       | "AltGr+Q"
  control_alt  | "Alt+Ctrl+Q" | "⌃⌥Q"    | "Ctrl+Alt+Q"       | "Ctrl+Alt+Q"
  fourth_level | "¿"          | "⌥⇧Q"    | "Ctrl+Alt+Shift+Q" | "AltGr+Shift+Q"
  position     | "[KeyC]"     | "C"      | "C"                | "C"
  insert       | "Ins"        | ""       | "Insert"           | "Insert"
}

const no_cmd_key = "there's no Cmd key (Mod is Cmd on a Mac and Ctrl elsewhere)"
const no_win_key = "there's no Win key (Super is Cmd on a Mac and Win elsewhere)"

table why_not(spelling: Spelling, platform: Platform, keyboard: Keyboard) -> Str? {
  :glyph        | :windows or :linux | _      => no_cmd_key
  :win          | :mac               | _      => no_win_key
  :insert       | :mac               | _      => "there's no Insert key"
  :third_level  | _                  | :small => "no key of this layout types @"
  :fourth_level | _                  | :small => "no key of this layout types ¿"
  :position     | _                  | :small => "this layout has no key named KeyC"
  :alt_gr       | :linux             | :small => "this layout has no AltGr key"
  _             | _                  | _      => none
}

table Screen | text: Str {
  a          | "_a"
  b          | "_b"
  c          | "_c"
  d          | "_d"
  global     | "global"
}

// Nothing else in a keymap or an answer has an underscore, so these are easy to rename.
pub const screens: List<Text> = ["_a", "_b", "_c", "_d"]

type Screens = List<Screen> where 1 <= it.size <= 3
pub type Platforms = List<Platform> where it.size <= 3
type Heading { screens: Screens, platforms: Platforms }

// A binding, with the lines around it. `picks` are its presses, as positions in the vocabulary.
type Picks = List<u8> where 1 <= it.size <= 3
type Sample { heading: Heading?, picks: Picks, together_below: Screens }
type Samples = List<Sample> where it.size <= 12

// An app's bindings draw on one vocabulary, so that when that's small, they often conflict.
type Vocabulary = List<Spelling> where 1 <= it.size <= 12
pub type Drawn { vocabulary: Vocabulary, together_first: [Screens; 2], samples: Samples }

type Binding { line: Int, spellings: List<Spelling>, screens: List<Text>, platforms: Platforms }
pub type App { pub text: Text, groups: List<List<Text>>, bindings: List<Binding> }

pub fn App.new(drawn: Drawn) -> App {
  var app = App { text: "screens: {screens.join(", ")}\n", groups: [], bindings: [] }
  for group in drawn.together_first { app.put_together(names_of(group)) }

  var names: List<Text> = ["global"], platforms: Platforms = []
  for sample in drawn.samples {
    if sample.heading is some(heading) {
      names = names_of(heading.screens)
      platforms = heading.platforms
      limit = if platforms.is_empty() {
        ""
      } else {
        " on {platforms.map(it => it.name).join(", ")}"
      }

      app.text.add("[{names.join(", ")}]{limit}\n")
    }

    spellings = sample.picks.map(pick => drawn.vocabulary[Int(pick) % drawn.vocabulary.size])
    binding = Binding { line: app.text.count("\n") + 1, spellings, screens: names, platforms }
    app.text.add("n{binding.line} = {binding.written()}\n")
    app.bindings.push(binding)
    app.put_together(names_of(sample.together_below))
  }

  app
}

fn names_of(drawn: [Screen]) -> List<Text> {
  var names = List<Text>()
  for screen in drawn { names.push_unique(screen.text) }
  names
}

fn App.put_together(edit self, names: [Text]) {
  if names.size < 2 { return }
  @text.add("together: {names.join(", ")}\n")
  @groups.push(names)
}

fn Binding.written(self) -> Text { @spellings.map(it => it.text).join(" ") }
fn Binding.title(self) -> Text { "\"n{@line}\" ({@written()})" }

type Outcome = keys(List<Text>) | refused(Text) | elsewhere

fn Binding.outcome(self, platform: Platform, keyboard: Keyboard) -> Outcome {
  if not @platforms.is_empty() and not @platforms.has(platform) { return :elsewhere }
  for spelling in @spellings {
    if why_not(spelling, platform, keyboard) is some(reason) { return :refused(reason) }
  }

  :keys(@spellings.map(it => match platform {
    :mac => "{it.mac}"
    :windows => "{it.windows}"
    :linux => "{it.linux}"
  }))
}

fn Binding.is_live_in(self, screen: Text) -> Bool { @screens.has(screen) or @screens.has("global") }

// Words each of the occasions on which both bindings are live that take the fewest screens.
fn App.occasions(self, a: Binding, b: Binding) -> List<Text> {
  if a.is_live_in("global") and b.is_live_in("global") { return ["on every screen"] }
  shared = screens.filter(screen => a.is_live_in(screen) and b.is_live_in(screen))
  if not shared.is_empty() { return shared.map(screen => "in {screen}") }

  a.screens.flat_map(
    x => b.screens
      .filter(y => @groups.any(group => group.has(x) and group.has(y)))
      .map(y => "while {x} and {y} are both active")
  )
}

// One run of the command. `platforms` are those that it audits, in the order Mac, Windows, Linux.
pub data Run { app: App, keyboard: Keyboard, platforms: List<Platform> }

// The cells of the table of labels.
pub fn Run.cells(self) -> List<List<Text>> {
  var rows: List<List<Text>> = [["Action", "Screens"]]
  for platform in @platforms { rows[0].push(platform.title) }
  for binding in @app.bindings {
    var row: List<Text> = ["n{binding.line}", binding.screens.join(", ")]
    for platform in @platforms {
      row.push(match binding.outcome(platform, @keyboard) {
        :keys(keys) => keys.join(" ")
        :refused(_) => "(no keys)"
        :elsewhere => "n/a"
      })
    }

    rows.push(row)
  }

  rows
}

// The second line of a problem can be any of `details`, since a conflict only needs one example.
pub data Problem { headline: Text, details: List<Text> }

// Compares every two bindings on every platform.
pub fn Run.problems(self) -> List<Problem> {
  @app.bindings.flat_map(a => @app.bindings.flat_map(b => {
    if a.line == b.line { @unreachable(a) } else { @conflicts(a, b) }
  }))
}

fn Run.unreachable(self, binding: Binding) -> List<Problem> {
  reasons = @platforms_by(platform => {
    if binding.outcome(platform, @keyboard) is :refused(reason) { reason } else { none }
  })

  reasons.map(((reason, platforms)) => Problem {
    headline: "app:{binding.line}: {binding.title()} can never be reached",
    details: ["    on {platforms}: {reason}"],
  })
}

fn Run.conflicts(self, a: Binding, b: Binding) -> List<Problem> {
  labels = @platforms_by(platform => {
    :keys(keys) = a.outcome(platform, @keyboard) else return none
    :keys(others) = b.outcome(platform, @keyboard) else return none
    if others.starts_with(keys) and (keys != others or a.line < b.line) {
      keys.join(" ")
    } else {
      none
    }
  })

  occasions = @app.occasions(a, b)
  if labels.is_empty() or occasions.is_empty() { return [] }

  verb = if a.spellings.size == b.spellings.size { "clashes with" } else { "hides" }
  where_pressed = labels.map(((label, platforms)) => "{label} on {platforms}").join("; ")
  [
    Problem {
      headline: "app:{a.line}: {a.title()} {verb} {b.title()} at line {b.line}",
      details: occasions.map(occasion => "    {occasion}: {where_pressed}"),
    },
  ]
}

// Lists each answer that a platform gives, with the names of all those that give it.
fn Run.platforms_by(self, answer_on: fn(Platform) -> Text?) -> List<(Text, Text)> {
  var answers = List<(Text, Text)>()
  for answer in @platforms.filter_map(answer_on) {
    titles = @platforms.filter(platform => answer_on(platform) == answer).map(it => it.title)
    answers.push_unique(
      (answer, if titles.size == 3 { "Mac, Windows and Linux" } else { titles.join(" and ") })
    )
  }

  answers
}

pub fn summary(problems: [Problem]) -> Text {
  if problems.is_empty() { return "No problems found." }
  total = if problems.size == 1 { "1 problem" } else { "{problems.size} problems" }
  clashing = problems.count(it => it.headline.contains(" clashes with "))
  hiding = problems.count(it => it.headline.contains(" hides "))
  "{total}: {clashing} clashing, {hiding} hiding, {problems.size - clashing - hiding} unreachable."
}
