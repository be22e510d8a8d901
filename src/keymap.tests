import ./source { mistakes_in }

test "a binding gets the screens and platforms of the heading above it" {
  keymap = parse("""
    screens: editor, find
    Quit = Mod+Q
    [editor, find] on Windows, linux
    Zoom in = Ctrl+=
    # The next heading ends that limit on platforms.
    [find]
    Tags [beta] = g #
    """)
  expect keymap.bindings.map(it => "{it.line}|{it.action}|{it.written}")
    == ["2|Quit|Mod+Q", "4|Zoom in|Ctrl+=", "7|Tags [beta]|g #"]
  expect keymap.bindings.map(it => it.scope) == [
    Scope { screens: ["global"], platforms: Platform.all },
    Scope { screens: ["editor", "find"], platforms: [:windows, :linux] },
    Scope { screens: ["find"], platforms: Platform.all },
  ]
}

test "screens are apart unless a line puts them together" {
  keymap = parse("screens: a, b\nscreens: c\ntogether: a, c")
  expect keymap.screens.can_be_together("c", "a")
  expect not keymap.screens.can_be_together("b", each("a", "c"))
}

test "a line puts screens together even below their bindings" {
  keymap = parse("screens: a, b\n[a]\nOpen = K\n[b]\nClose = K\ntogether: a, b")
  expect keymap.screens.can_be_together("a", "b")
}

test "platforms are separated by commas or blanks" {
  keymap = parse("[global] on mac{each(",", ", ", " ", "\t", " ,, ")}linux\nQuit = Q")
  expect keymap.bindings[0].scope.platforms == [:mac, :linux]
}

test "a second on isn't a platform" {
  expect mistakes_in("[global] on mac on", parse)
    == [`1: "on" isn't a platform: write mac, windows or linux`]
}

test "a heading ends with nothing, or with on and then only platforms" {
  words = ["", "on", "mac", "linux", "amiga"]
  ending = [each(words), each(words), each(words), each(words)].filter(word => not word.is_empty())
  is_right = ending.is_empty()
    or (ending is ["on", _, ..] and ending[1..].all(word => word is "mac" | "linux"))
  expect mistakes_in("[global] {ending.join(" ")}", parse).is_empty() == is_right
}

test "names are case-sensitive, and empty or repeated ones are dropped" {
  keymap = parse("screens: , to do, To do\n[to do, , To do, to  do,]\nAdd = A")
  expect keymap.bindings[0].scope.screens == ["to do", "To do"]
  expect mistakes_in("screens: to do\n[Global]\n[ , ]\ntogether: to do, to\tdo", parse) == [
    `2: "Global" isn't in a "screens:" line above`,
    `3: the heading names no screen`,
    `4: "together:" needs at least two screens`,
  ]
}

test "a name can have brackets in it" {
  keymap = parse("screens: inbox [unread], find\n[inbox [unread], find] on mac\nOpen = Enter")
  expect keymap.bindings[0].scope
    == Scope { screens: ["inbox [unread]", "find"], platforms: [:mac] }
}

test "every mistake is reported with its line" {
  text = """
    screens: editor
    [edtor]
    [editor
    []
    [editor] mac
    [editor] on
    [editor] on amiga
    together: editor, editor
    together: editor, find
    = Ctrl+K
    Save =
    Save = Crtl+S
    Save = M-DEL
    Save Ctrl+S
    """
  expect mistakes_in(text, parse) == [
    `2: "edtor" isn't in a "screens:" line above`,
    `3: the heading has no ]`,
    `4: the heading names no screen`,
    `5: only platforms can follow a heading, as in "on windows, linux"`,
    `6: only platforms can follow a heading, as in "on windows, linux"`,
    `7: "amiga" isn't a platform: write mac, windows or linux`,
    `8: "together:" needs at least two screens`,
    `9: "find" isn't in a "screens:" line above`,
    `10: the action needs a name before the =`,
    `11: the shortcut is missing a key`,
    `12: "Crtl+S" isn't a key, or modifiers followed by a key`,
    `13: DEL is Backspace in Emacs and Delete elsewhere, so write one of those`,
    `14: expected "ACTION = SHORTCUT", "[SCREEN]", "screens:", "together:" or "overrides:"`,
  ]
}

test "a line that only resembles a known form is a mistake" {
  line = each(
    "editor:",
    "editor",
    "editor]",
    "screens",
    "Screens: a",
    "together a, b",
    "override: a",
    "Overrides: a",
    "Save: K",
    "; note",
  )
  expect mistakes_in("screens: editor, a, b\n{line}\nSave = K", parse)
    == [`2: expected "ACTION = SHORTCUT", "[SCREEN]", "screens:", "together:" or "overrides:"`]
}

test "an overrides: line lasts up to the next one, or the next heading" {
  keymap = parse("""
    screens: editor, find bar, list
    together: editor, find bar
    [find bar] on mac
    Above = A
    overrides: editor, global
    First = B
    screens: other
    together: list, other
    Second = C
    overrides: , editor ,editor,
    Replaced = D
    [find bar]
    Ended = E
    [editor]
    overrides:find \t bar
    Spaced = F
    """)
  expect keymap.bindings.map(it => it.scope.overrides.keys().join("|"))
    == ["", "editor|global", "editor|global", "editor", "", "find bar"]
  expect keymap.bindings[..4].all(it => it.scope.screens == ["find bar"])
  expect keymap.bindings[..4].all(it => it.scope.platforms == [:mac])
}

test "an overrides: line is a list of screens that were declared above" {
  text = """
    screens: find
    [find]
    overrides:
    overrides: , ,
    overrides: global, editor
    overrides: global = K
    overrides:global=K
    overrides: global # for now
    screens: editor
    together: editor, find
    """
  expect mistakes_in(text, parse).map(mistake => "{mistake.cut(',').0}") == [
    `3: "overrides:" names no screen`,
    `4: "overrides:" names no screen`,
    `5: "editor" isn't in a "screens:" line above`,
    `6: a list of screens can't have an = in it`,
    `7: a list of screens can't have an = in it`,
    `8: a comment takes a whole line`,
  ]
}

const needs_heading = `"overrides:" needs a heading above it that doesn't have global, `
  + "or what it overrode could never be reached"

test "an overrides: line has to suit its heading, and the mistakes stay in order" {
  text = """
    screens: editor, find, list, settings
    overrides: editor
    [find, global]
    overrides: editor
    [find, list]
    overrides: global, list
    overrides: editor, settings
    overrides: editor, global
    Save =
    overrides: settings, find
    together: list, editor
    together: editor, settings
    """
  expect mistakes_in(text, parse) == [
    "2: {needs_heading}",
    "4: {needs_heading}",
    `6: "list" is one of this heading's own screens`,
    `7: "settings" can't be active with any of this heading's screens`,
    `9: the shortcut is missing a key`,
    `10: "find" is one of this heading's own screens`,
  ]
}

test "below a heading with a mistake, an overrides: line is only checked by itself" {
  above = each("", "[global]", "[find]", "[list]")
  heading = each("[fnid]", "[find", "[]", "[find] on amiga", "[find] # bar", "[find] = K")
  text = """
    screens: find, list
    {above}
    {heading}
    overrides: find
    overrides: list, global
    overrides: lost
    overrides:
    overrides: find = K
    [find]
    overrides: find
    overrides: list
    """
  expect mistakes_in(text, parse).map(mistake => "{mistake.cut(':').0}")
    == ["3", "6", "7", "8", "10", "11"]
}

test "a together: line with a mistake doesn't let a screen be overridden" {
  expect mistakes_in("screens: a, b\n[a]\noverrides: b\ntogether: a, b, c", parse) == [
    `3: "b" can't be active with any of this heading's screens`,
    `4: "c" isn't in a "screens:" line above`,
  ]
}

// `if_declared` lines are right only below a line that declares the screen find.
type Verdict = right | if_declared | wrong

table Sample       | text: Str                  | verdict: Verdict {
  blank            | " \t"                      | :right
  comment          | " # Save = K"              | :right
  declaration      | "screens: find"            | :right
  binding          | "Save = K"                 | :right
  global_heading   | "[global] on mac"          | :right
  heading          | "[find]"                   | :if_declared
  together         | "together: global, find"   | :if_declared
  label            | "find:"                    | :wrong
  no_equals        | "Save K"                   | :wrong
  no_action        | "= K"                      | :wrong
  no_key           | "Save = K Ctrl+"           | :wrong
  unknown_key      | "Save = K Kay"             | :wrong
  unclosed         | "[global"                  | :wrong
  no_on            | "[global] for mac"         | :wrong
  unknown_platform | "[global] on mac, amiga"   | :wrong
  unknown_screen   | "[global, lost]"           | :wrong
  equals_heading   | "[global] key=F3"          | :wrong
  equals_declared  | "screens: zoom=1"          | :wrong
  equals_together  | "together: global, zoom=1" | :wrong
  equals_overrides | "overrides: global = K"    | :wrong
  no_overrides     | "overrides:"               | :wrong
  alone            | "together: global"         | :wrong
}

test "just the wrong lines are reported, wherever they are" (samples: List<Sample>) {
  var wrong = List<Int>()
  for at, sample in samples {
    is_declared = samples[..at].has(:declaration)
    if sample.verdict == :wrong or (sample.verdict == :if_declared and not is_declared) {
      wrong.push(at + 1)
    }
  }

  text = samples.map(sample => sample.text).join(each("\n", "\r\n", "\r"))
  expect mistakes_in(text, parse).map(mistake => "{mistake.cut(':').0}")
    == wrong.map(line => "{line}")
}

type Word = message | list | global

table Gap | text: Str {
  space   | " "
  tab     | "\t"
  run     | "  \t "
}

// A screen's name, and the blanks that one line puts between its words, and perhaps around them.
type Words = List<Word> where 1 <= it.size <= 3
type Spaced { words: Words, gap: Gap, is_padded: Bool }

fn Spaced.name(self) -> Text { @words.map(word => word.name).join(" ") }

fn Spaced.written(self) -> Text {
  padding = if @is_padded { @gap.text } else { "" }
  "{padding}{@words.map(word => word.name).join(@gap.text)}{padding}"
}

test "a name is accepted if it was declared whole, and only then" (
  declared: List<Spaced>,
  used: Spaced,
) {
  text = """
    screens: other,{declared.map(it => it.written()).join(",")}
    together:{used.written()},other
    [{used.written()}]
    Open = Enter
    """
  name = used.name()
  if name == "global" or declared.any(it => it.words == used.words) {
    keymap = parse(text)
    expect keymap.bindings[0].scope.screens == [name]
    expect keymap.screens.can_be_together(name, "other")
  } else {
    message = "\"{name}\" isn't in a \"screens:\" line above"
    expect mistakes_in(text, parse) == ["2: {message}", "3: {message}"]
  }
}

test "a name can have any ASCII symbol but a comma, an = or a # that stands alone" {
  character = Char(u8(each(33..127)))
  if character is ',' | '=' { return }
  name = each("{character}", "{character}a b", "a {character} b", "a b{character}")
  text = "screens: {name}, find me\ntogether: {name}, find me\n[{name}] on mac\nOpen = K"
  if name == "a # b" {
    expect mistakes_in(text, parse).map(mistake => "{mistake.cut(',').0}")
      == [1, 2, 3].map(line => "{line}: a comment takes a whole line")
    return
  }

  keymap = parse(text)
  expect keymap.bindings.map(it => it.scope) == [Scope { screens: [name], platforms: [:mac] }]
  expect keymap.screens.can_be_together(name, "find me")
}

// Most of these read as keys, platforms or screens, so a remark made of them could go unnoticed.
table Piece | text: Str {
  key       | "next"
  press     | "Ctrl+K"
  platform  | "mac"
  screen    | "find"
  comma     | ","
  hash      | "#"
  equals    | "="
  open      | "["
  close     | "]"
  space     | " "
  tab       | "\t"
}

fn spelled(pieces: [Piece]) -> Text { pieces.map(piece => piece.text).join("") }

test "a line with a remark is reported, whatever the words are" (
  gaps: [Gap; 2],
  remark: List<Piece>,
) {
  words = spelled(remark)
  if words.is_blank() { return }
  for sample in Sample.all {
    if sample is :blank | :comment { continue }
    mistakes =
      mistakes_in("screens: find\n{sample.text}{gaps[0].text}#{gaps[1].text}{words}", parse)
    expect mistakes is [only] and only.starts_with("2: a comment takes a whole line")
  }
}

test "a line that starts with [ sets the screens below it, or is reported" (
  indent: Gap?,
  ending: List<Piece>,
) {
  for start in ["[", "[find]", "[find] on mac"] {
    text = "screens: find\n{indent?.text else ""}{start}{spelled(ending)}\nClear = K"
    keymap = parse(text) catch e {
      expect e.mistakes.map(mistake => mistake.line) == [2]
      continue
    }

    expect keymap.bindings is [only] and only.scope.screens == ["find"]
  }
}

test "an action gets its whole name and its own keys, or is reported" (
  gaps: [Gap; 2],
  ending: List<Piece>,
) {
  name = "Insert{spelled(ending)}"
  keymap = parse("{name}{gaps[0].text}={gaps[1].text}Ctrl+K") catch e {
    expect ending.has(:equals) or ending.has(:hash)
    expect e.mistakes.map(mistake => mistake.line) == [1]
    return
  }

  expect keymap.bindings is [only] and only.action == name.trim() and only.written == "Ctrl+K"
}

// A press by itself, and whether a reader would take it for a separator between two others.
table Spelling | text: Str  | is_separator: Bool {
  slash        | "/"        | true
  bar          | "|"        | true
  comma        | ","        | true
  plus         | "+"        | true
  minus        | "-"        | true
  letter       | "C"        | false
  other_sign   | ";"        | false
  word         | "Slash"    | false
  bracketed    | "<|>"      | false
  joined       | "Ctrl+,"   | false
  spaced       | "Ctrl + /" | false
  spaced_twice | "Ctrl - +" | false
  emacs        | "C--"      | false
  glyph        | "⌘|"       | false
}

type Step { spelling: Spelling, has_comma: Bool, gap: Gap }
type Steps = List<Step> where it.size <= 4

test "a sequence gets its own presses, unless one in the middle looks like a separator" (
  steps: Steps,
  last: Spelling,
) {
  start = steps.map(it => "{it.spelling.text}{if it.has_comma { "," } else { "" }}{it.gap.text}")
  text = "Fine = K\nAction = {start.join("")}{last.text}"
  if steps.size > 1 and steps[1..].any(it => it.spelling.is_separator and not it.has_comma) {
    expect mistakes_in(text, parse) is [only]
      and only.starts_with("2: each alternative needs its own")
  } else {
    spellings = steps.map(it => it.spelling) + [last]
    expect parse(text).bindings[1].strokes == spellings.flat_map(it => shortcut.parse(it.text))
  }
}

// Parts of shortcuts. Some could take a sign that follows them for their own key or separator.
const fragments: List<Text> = [
  "K", "C", "Ctrl+", "Ctrl + ", "C-", "⌘", "+", "-", ",", "/", "|", " ",
]

type Picks = List<u8> where 1 <= it.size <= 4

fn shortcut_of(picks: Picks) -> Text? {
  text = picks.map(pick => fragments[Int(pick) % fragments.size]).join("")
  _ = shortcut.parse(text) catch _ { return none }
  text
}

test "any two shortcuts that are joined as alternatives are reported" (
  drawn: [Picks; 8],
  gaps: [Gap; 2],
) {
  separator = "{gaps[0].text}{each("/", "|")}{gaps[1].text}"
  shortcuts = drawn.filter_map(shortcut_of)
  for first in shortcuts {
    for second in shortcuts {
      mistakes = mistakes_in("Fine = K\nAction = {first}{separator}{second}", parse)
      expect mistakes is [only] and only.starts_with("2: each alternative needs its own")
    }
  }
}

test "any text is read or refused" (text: Text) { _ = mistakes_in(text, parse) }
