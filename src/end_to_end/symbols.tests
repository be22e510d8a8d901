// The labels that --symbols gives.
import server/scenarios
import ../main { answer, no_problems, problems }

with scenarios

test "--symbols labels a press with its shifted symbol, however it was spelled" {
  keymap = """
    screens: a, b, c
    [a]
    Help = Mod+?
    [b]
    Help = Mod+Shift+/
    [c]
    Help = Mod+Shift+[Slash]
    Comment = Mod+/
    Zoom in = Mod+Plus
    Fold = Ctrl+Alt+Shift+[
    """
  expect answer(keymap, "--symbols") == no_problems("""
    Action   Screens  Mac  Windows     Linux
    Help     a        ⌘?   Ctrl+?      Ctrl+?
    Help     b        ⌘?   Ctrl+?      Ctrl+?
    Help     c        ⌘?   Ctrl+?      Ctrl+?
    Comment  c        ⌘/   Ctrl+/      Ctrl+/
    Zoom in  c        ⌘+   Ctrl++      Ctrl++
    Fold     c        ⌃⌥\{  Ctrl+Alt+\{  Ctrl+Alt+\{

    No problems found.
    """)

  expect answer(keymap) == no_problems("""
    Action   Screens  Mac   Windows           Linux
    Help     a        ⇧⌘/   Ctrl+Shift+/      Ctrl+Shift+/
    Help     b        ⇧⌘/   Ctrl+Shift+/      Ctrl+Shift+/
    Help     c        ⇧⌘/   Ctrl+Shift+/      Ctrl+Shift+/
    Comment  c        ⌘/    Ctrl+/            Ctrl+/
    Zoom in  c        ⇧⌘=   Ctrl+Shift+=      Ctrl+Shift+=
    Fold     c        ⌃⌥⇧[  Ctrl+Alt+Shift+[  Ctrl+Alt+Shift+[

    No problems found.
    """)
}

test "--symbols keeps Shift for letters and named keys, in each press of a sequence" {
  keymap = """
    Delete line = C-S-k
    Outdent = Shift+Tab
    Stop = Shift+F5
    Star = Shift+8
    Sort = Mod+K Mod+! Shift+S _
    """
  expect answer(keymap, "--symbols") == no_problems("""
    Action       Screens  Mac         Windows                  Linux
    Delete line  global   ⌃⇧K         Ctrl+Shift+K             Ctrl+Shift+K
    Outdent      global   ⇧⇥          Shift+Tab                Shift+Tab
    Stop         global   ⇧F5         Shift+F5                 Shift+F5
    Star         global   *           *                        *
    Sort         global   ⌘K ⌘! ⇧S _  Ctrl+K Ctrl+! Shift+S _  Ctrl+K Ctrl+! Shift+S _

    No problems found.
    """)
}

test "--symbols shows the digits of a French layout" {
  keymap = """
    Tab 1 = Mod+1
    Join = Mod+&
    Tab 2 = Mod+Shift+é
    Stop = Mod+.
    Console = Mod+Shift+²
    Micro = Mod+µ
    """
  layout = """
    Backquote ²
    Digit1 & 1
    Digit2 é 2
    Digit0 à 0 @
    Backslash * µ
    Comma ; .
    KeyQ a A
    """
  expect answer(keymap, "--platform windows --symbols", layout) == no_problems("""
    Action   Screens  Windows
    Tab 1    global   Ctrl+1
    Join     global   Ctrl+&
    Tab 2    global   Ctrl+2
    Stop     global   Ctrl+.
    Console  global   Ctrl+Shift+²
    Micro    global   Ctrl+Shift+*

    No problems found.
    """)
}

test "--symbols shows a dead key's symbol, and none from the AltGr columns" {
  keymap = """
    Comment = Mod+/
    Outdent = Mod+[
    Fold = Mod+Shift+[
    Degrees = Mod+°
    Accent = Mod+Shift+[Equal]
    """
  layout = """
    Backquote none °
    Digit7 7 / \{
    Digit8 8 ( [
    Minus ß ? \\
    Equal none none
    """
  expect answer(keymap, "--symbols", layout) == no_problems("""
    Action   Screens  Mac        Windows             Linux
    Comment  global   ⌘/         Ctrl+/              Ctrl+/
    Outdent  global   ⌥⌘8        Ctrl+Alt+8          Ctrl+AltGr+8
    Fold     global   ⌥⌘(        Ctrl+Alt+(          Ctrl+AltGr+(
    Degrees  global   ⌘°         Ctrl+°              Ctrl+°
    Accent   global   ⇧⌘[Equal]  Ctrl+Shift+[Equal]  Ctrl+Shift+[Equal]

    No problems found.
    """)
}

test "--symbols applies to overrides and problems, but not to what was written" {
  keymap = """
    screens: editor, find
    Help = Mod+?
    Notes = Mod+! K
    [editor]
    Block comment = Shift+Mod+/
    Price = Mod+€
    [find]
    overrides: global
    Negate = Mod+Shift+1
    """
  expect answer(keymap, "--symbols") == problems("""
    Action         Screens  Mac        Windows    Linux
    Help           global   ⌘?         Ctrl+?     Ctrl+?
    Notes          global   ⌘! K       Ctrl+! K   Ctrl+! K
    Block comment  editor   ⌘?         Ctrl+?     Ctrl+?
    Price          editor   (no keys)  (no keys)  (no keys)
    Negate         find     ⌘!         Ctrl+!     Ctrl+!

    app:9: "Negate" (Mod+Shift+1) hides "Notes" (Mod+! K) at line 3, on purpose
        in find: ⌘! on Mac; Ctrl+! on Windows and Linux
    1 override.

    app:2: "Help" (Mod+?) clashes with "Block comment" (Shift+Mod+/) at line 5
        in editor: ⌘? on Mac; Ctrl+? on Windows and Linux
    app:6: "Price" (Mod+€) can never be reached
        on Mac, Windows and Linux: no key of this layout types €
    2 problems: 1 clashing, 0 hiding, 1 unreachable.
    """)
}

test "--symbols doesn't give two different shortcuts the same label" {
  keymap = "Back = Ctrl+<\nOutdent = Ctrl+Shift+[Comma]"
  layout = "Comma , <\nLess <"
  expect answer(keymap, "-p linux --symbols", layout) == no_problems("""
    Action   Screens  Linux
    Back     global   Ctrl+<
    Outdent  global   Ctrl+Shift+,

    No problems found.
    """)
}

test "platforms are named together if --symbols gives them the same label" {
  keymap = "Help = ?\nSearch = S-/"
  expect answer(keymap).stdout
    .contains("on every screen: ⇧/ on Mac; Shift+/ on Windows and Linux\n")
  expect answer(keymap, "--symbols").stdout
    .contains("on every screen: ? on Mac, Windows and Linux\n")
}
