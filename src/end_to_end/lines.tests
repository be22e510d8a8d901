// What a keymap's line means when it has a #, a [, an = or a sign between two presses.
import server/scenarios
import ../main { answer, mistakes, no_problems, problems }

with scenarios

const lone_hash =
  `a comment takes a whole line, and the # key can be written with a comma after it, as in "#, K"`

const equals_in_heading = "a line that starts with [ is a heading, and can't have an = in it"
const equals_in_list = "a list of screens can't have an = in it"
const lone_equals = "a name can't have an = in it, and the = key can be written Equal"

const lone_sign = "each alternative needs its own line, and a key that's a sign between two "
  + `presses is written by its word, as in "Space Slash S", or with a comma after it, `
  + `as in "Space |, S"`

test "a comment doesn't swallow a file whose lines end with CR" {
  expect answer("# Shortcuts\rSave = K\rQuit Q\r") == mistakes([
    `app:3: expected "ACTION = SHORTCUT", "[SCREEN]", "screens:", "together:" or "overrides:"`,
  ])
}

test "a remark after a binding isn't read as more presses" {
  expect answer("Down = Ctrl+N # next\nTop = Ctrl+N # home\n")
    == mistakes(["app:1: {lone_hash}", "app:2: {lone_hash}"])
}

test "a remark doesn't turn a heading into a binding" {
  keymap = """
    screens: find, settings
    [find]
    Keep = Ctrl+K
    [settings]
    [find] # key = F3
    Clear = Ctrl+K
    """
  expect answer(keymap) == mistakes(["app:5: {lone_hash}"])
}

test "a screens: line with a remark is refused, and declares nothing" {
  expect answer("screens: editor, find\t#\tthe bar\n[editor]\nKeep = Ctrl+K\n")
    == mistakes(["app:1: {lone_hash}", `app:2: "editor" isn't in a "screens:" line above`])
}

test "a # can't stand alone in an action's name, or on a together: line" {
  expect answer("screens: a, b\ntogether: a, b  # b = Ctrl+E\nGo to # 1 = F1")
    == mistakes(["app:2: {lone_hash}", "app:3: {lone_hash}"])
}

test "a # that doesn't stand alone is a key, or part of a name" {
  keymap = "  # a # b = c = d\nTrash = # \nDone = C-x #\nMark = Ctrl+# K\n"
    + "Go to tab #1 = F1\nC# build = F5\n"
  expect answer(keymap, "--platform linux") == no_problems("""
    Action        Screens  Linux
    Trash         global   Shift+3
    Done          global   Ctrl+X Shift+3
    Mark          global   Ctrl+Shift+3 K
    Go to tab #1  global   F1
    C# build      global   F5

    No problems found.
    """)
}

test "a comma lets # start a sequence, and a layout or a label needs none" {
  keymap = "Trash = #\nTag = #, K\n"
  layout = "KeyK k K\nBackslash # '\n"
  expect answer(keymap, "--platform linux", layout) == problems("""
    Action  Screens  Linux
    Trash   global   #
    Tag     global   # K

    app:1: "Trash" (#) hides "Tag" (#, K) at line 2
        on every screen: # on Linux
    1 problem: 0 clashing, 1 hiding, 0 unreachable.
    """)
}

test "a heading with an = in it isn't taken for a binding" {
  keymap = "screens: find\n  [find] #key=F3\nClear = Ctrl+K\n"
  expect answer(keymap) == mistakes(["app:2: {equals_in_heading}"])
}

test "an action's name can't start with [" {
  expect answer("[beta] Tags = g #") == mistakes(["app:1: {equals_in_heading}"])
}

test "a together: line with an = in it isn't taken for a binding" {
  keymap = "screens: a, b\ntogether: a, b  #b = Ctrl+E\n[a]\nOpen = K\n[b]\nClose = K"
  expect answer(keymap) == mistakes(["app:2: {equals_in_list}"])
}

test "an = in an action's name doesn't add a press" {
  expect answer("Insert <= = Ctrl+K\nKeep = Ctrl+K\n") == mistakes(["app:1: {lone_equals}"])
}

test "the = key can't stand alone, even as the first press" {
  line = each("Reindent = = K", "Reindent=\t=\tK", "Zoom = Ctrl + = K", "== = K")
  expect answer(line) == mistakes(["app:1: {lone_equals}"])
}

test "a later = that doesn't stand alone is a key" {
  keymap = "Zoom = Ctrl + =\nReindent = =, K\nLine = Equal =\nEven=C-x =\nExport [beta] = [KeyN]\n"
  expect answer(keymap, "--platform linux") == no_problems("""
    Action         Screens  Linux
    Zoom           global   Ctrl+=
    Reindent       global   = K
    Line           global   = =
    Even           global   Ctrl+X =
    Export [beta]  global   N

    No problems found.
    """)
}

test "a line that breaks several rules gets the first one's message" {
  expect answer("[a] = = K # b\nA = = K # b\n[a] = = K\nscreens: a = = K") == mistakes([
    "app:1: {lone_hash}",
    "app:2: {lone_hash}",
    "app:3: {equals_in_heading}",
    "app:4: {equals_in_list}",
  ])
}

test "alternatives aren't read as a sequence" {
  keymap = "Redo = Ctrl+Y / Ctrl+Shift+Z\nZen = Ctrl+Shift+Z\n"
  expect answer(keymap) == mistakes(["app:1: {lone_sign}"])
}

test "a sign that separates or joins two presses isn't read as a third" {
  written = each("Ctrl+K , Ctrl+C", "Ctrl + K + C", "C - x", "F1\t|\tF2", "K, / S")
  keymap = "Comment = Ctrl+K Ctrl+C\nCopy path = {written}\n"
  expect answer(keymap) == mistakes(["app:2: {lone_sign}"])
}

test "such a sign is a key if it's first or last, or has a modifier or a comma" {
  keymap = """
    Save = , W
    Search = Space Slash S
    Find = Space /, S
    Pipe = Space |, S
    Comment = Ctrl + / K
    Settings = Ctrl+K ,
    """
  layout = "KeyK k K\nKeyS s S\nKeyW w W\nSlash / ?\nComma , <\nBackslash \\ |\n"
  expect answer(keymap, "--platform windows", layout) == problems("""
    Action    Screens  Windows
    Save      global   , W
    Search    global   Space / S
    Find      global   Space / S
    Pipe      global   Space Shift+\\ S
    Comment   global   Ctrl+/ K
    Settings  global   Ctrl+K ,

    app:2: "Search" (Space Slash S) clashes with "Find" (Space /, S) at line 3
        on every screen: Space / S on Windows
    1 problem: 1 clashing, 0 hiding, 0 unreachable.
    """)
}

test "only # starts a comment, A- is always Alt, and a comma after ⌘- is the key" {
  keymap = """
    #general = Ctrl+Alt+Z
    // Old = Ctrl+Alt+Z
    Jump = Ctrl+A-Z
    Fold = ⌘-, K
    Settings = ⌘,
    Zoom out = ⌘-
    """
  layout = "KeyK k K\nKeyZ z Z\nComma , <\nMinus - _\n"
  expect answer(keymap, "--platform mac", layout) == problems("""
    Action    Screens  Mac
    // Old    global   ⌃⌥Z
    Jump      global   ⌃⌥Z
    Fold      global   ⌘, K
    Settings  global   ⌘,
    Zoom out  global   ⌘-

    app:2: "// Old" (Ctrl+Alt+Z) clashes with "Jump" (Ctrl+A-Z) at line 3
        on every screen: ⌃⌥Z on Mac
    app:5: "Settings" (⌘,) hides "Fold" (⌘-, K) at line 4
        on every screen: ⌘, on Mac
    2 problems: 1 clashing, 1 hiding, 0 unreachable.
    """)
}
