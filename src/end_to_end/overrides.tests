// What an "overrides:" line settles, what it leaves as a problem, and when it's a mistake.
import server/scenarios
import ../main { answer, mistakes, no_problems, problems }

with scenarios

test "overrides are listed, and aren't problems" {
  keymap = """
    screens: editor, suggest, terminal
    together: editor, suggest
    [editor]
    New line = Enter
    [suggest]
    overrides: editor, global
    Accept = Enter
    [terminal]
    overrides: global
    Clear = Mod+K
    [global]
    Save all = Mod+K S
    """
  expect answer(keymap) == no_problems("""
    Action    Screens   Mac   Windows   Linux
    New line  editor    ↩     Enter     Enter
    Accept    suggest   ↩     Enter     Enter
    Clear     terminal  ⌘K    Ctrl+K    Ctrl+K
    Save all  global    ⌘K S  Ctrl+K S  Ctrl+K S

    app:7: "Accept" (Enter) overrides "New line" (Enter) at line 4
        while suggest and editor are both active: ↩ on Mac; Enter on Windows and Linux
    app:10: "Clear" (Mod+K) hides "Save all" (Mod+K S) at line 12, on purpose
        in terminal: ⌘K on Mac; Ctrl+K on Windows and Linux
    2 overrides.

    No problems found.
    """)
}

test "a list only settles the bindings below it, and the screens that it names" {
  keymap = """
    screens: editor, find bar
    Help = Mod+?
    Dismiss = Esc
    Save = Mod+S
    Keep = Mod+K
    [find bar]
    Syntax = C-S-/
    overrides: global
    Close = Esc
    overrides:  editor ,
    Select = Ctrl+S
    overrides: global
    [find bar]
    Clear = Ctrl+K
    together: editor, find bar
    """
  expect answer(keymap, "--platform linux") == problems("""
    Action   Screens   Linux
    Help     global    Ctrl+Shift+/
    Dismiss  global    Esc
    Save     global    Ctrl+S
    Keep     global    Ctrl+K
    Syntax   find bar  Ctrl+Shift+/
    Close    find bar  Esc
    Select   find bar  Ctrl+S
    Clear    find bar  Ctrl+K

    app:9: "Close" (Esc) overrides "Dismiss" (Esc) at line 3
        in find bar: Esc on Linux
    1 override.

    app:2: "Help" (Mod+?) clashes with "Syntax" (C-S-/) at line 7
        in find bar: Ctrl+Shift+/ on Linux
    app:4: "Save" (Mod+S) clashes with "Select" (Ctrl+S) at line 11
        in find bar: Ctrl+S on Linux
    app:5: "Keep" (Mod+K) clashes with "Clear" (Ctrl+K) at line 14
        in find bar: Ctrl+K on Linux
    3 problems: 3 clashing, 0 hiding, 0 unreachable.
    """)
}

test "a longer sequence takes nothing, and two that take each other clash" {
  keymap = """
    screens: editor, find
    together: editor, find
    Keep = Ctrl+K
    [editor]
    overrides: global, find
    Comment = Ctrl+K Ctrl+C
    Cancel = Esc
    [find]
    overrides: editor
    Close = Esc
    Search = Cmd+S
    """
  expect answer(keymap, "--platform linux") == problems("""
    Action   Screens  Linux
    Keep     global   Ctrl+K
    Comment  editor   Ctrl+K Ctrl+C
    Cancel   editor   Esc
    Close    find     Esc
    Search   find     (no keys)

    app:3: "Keep" (Ctrl+K) hides "Comment" (Ctrl+K Ctrl+C) at line 6
        in editor: Ctrl+K on Linux
    app:7: "Cancel" (Esc) clashes with "Close" (Esc) at line 10
        while editor and find are both active: Esc on Linux
    app:11: "Search" (Cmd+S) can never be reached
        on Linux: there's no Cmd key (Mod is Cmd on a Mac and Ctrl elsewhere)
    3 problems: 1 clashing, 1 hiding, 1 unreachable.
    """)
}

test "a circle on one platform leaves the overrides on another" {
  keymap = """
    screens: list, preview, search
    together: list, preview, search
    Keep = Ctrl+K
    [list]
    overrides: preview, global
    Next = Ctrl+K
    [preview]
    overrides: search, global
    Scroll = Ctrl+K
    [search]
    overrides: list, global
    Clear = Mod+K
    """
  expect answer(keymap, "--platform mac --platform windows") == problems("""
    Action  Screens  Mac  Windows
    Keep    global   ⌃K   Ctrl+K
    Next    list     ⌃K   Ctrl+K
    Scroll  preview  ⌃K   Ctrl+K
    Clear   search   ⌘K   Ctrl+K

    app:6: "Next" (Ctrl+K) overrides "Keep" (Ctrl+K) at line 3
        in list: ⌃K on Mac; Ctrl+K on Windows
    app:6: "Next" (Ctrl+K) overrides "Scroll" (Ctrl+K) at line 9
        while list and preview are both active: ⌃K on Mac
    app:9: "Scroll" (Ctrl+K) overrides "Keep" (Ctrl+K) at line 3
        in preview: ⌃K on Mac; Ctrl+K on Windows
    app:12: "Clear" (Mod+K) overrides "Keep" (Ctrl+K) at line 3
        in search: Ctrl+K on Windows
    4 overrides.

    app:6: "Next" (Ctrl+K) clashes with "Scroll" (Ctrl+K) at line 9
        while list and preview are both active: Ctrl+K on Windows
    app:6: "Next" (Ctrl+K) clashes with "Clear" (Mod+K) at line 12
        while list and search are both active: Ctrl+K on Windows
    app:9: "Scroll" (Ctrl+K) clashes with "Clear" (Mod+K) at line 12
        while preview and search are both active: Ctrl+K on Windows
    3 problems: 3 clashing, 0 hiding, 0 unreachable.
    """)
}

test "a problem's example is a pair of screens that nobody lists" {
  keymap = """
    screens: editor, find, settings, suggest
    together: editor, find, suggest
    [editor, find]
    Cancel = Esc
    [editor, settings]
    Indent = Tab
    [suggest]
    overrides: editor
    Hide = Esc
    Accept = Tab
    Details = F1
    Docs = F1
    """
  expect answer(keymap, "--platform linux") == problems("""
    Action   Screens           Linux
    Cancel   editor, find      Esc
    Indent   editor, settings  Tab
    Hide     suggest           Esc
    Accept   suggest           Tab
    Details  suggest           F1
    Docs     suggest           F1

    app:10: "Accept" (Tab) overrides "Indent" (Tab) at line 6
        while suggest and editor are both active: Tab on Linux
    1 override.

    app:4: "Cancel" (Esc) clashes with "Hide" (Esc) at line 9
        while find and suggest are both active: Esc on Linux
    app:11: "Details" (F1) clashes with "Docs" (F1) at line 12
        in suggest: F1 on Linux
    2 problems: 2 clashing, 0 hiding, 0 unreachable.
    """)
}

test "an example passes over a screen that either binding lists, even global" {
  keymap = """
    screens: a, b, c
    together: a, b, c
    [global, a]
    Keep = K
    [b]
    overrides: global, c
    Kill = K
    Cut = C
    [c, a]
    Copy = C X
    """
  expect answer(keymap) == problems("""
    Action  Screens    Mac  Windows  Linux
    Keep    global, a  K    K        K
    Kill    b          K    K        K
    Cut     b          C    C        C
    Copy    c, a       C X  C X      C X

    app:4: "Keep" (K) clashes with "Kill" (K) at line 7
        while a and b are both active: K on Mac, Windows and Linux
    app:8: "Cut" (C) hides "Copy" (C X) at line 10
        while b and a are both active: C on Mac, Windows and Linux
    2 problems: 1 clashing, 1 hiding, 0 unreachable.
    """)
}

test "control characters in an override don't reach the terminal" {
  keymap = "screens: a\u{1b}\nA\u{1b} = K\n[a\u{1b}]\noverrides: global\nB\u{1b} = K"
  stdout = answer(keymap).stdout
  expect stdout.contains("\n1 override.\n") and not stdout.contains("\u{1b}")
}

test "a screen can't override one that it's never active with" {
  keymap = """
    screens: editor, suggest
    [editor]
    New line = Enter
    [suggest]
    overrides: global, editor
    Accept = Enter
    """
  expect answer(keymap)
    == mistakes([`app:5: "editor" can't be active with any of this heading's screens`])
}

test "a heading that has global can't override" {
  keymap = "screens: editor, find\ntogether: editor, find\n[find, global]\noverrides: editor\n"
  expect answer(keymap + "Close = Esc\n") == mistakes([
    `app:4: "overrides:" needs a heading above it that doesn't have global, `
      + "or what it overrode could never be reached",
  ])
}

test "a heading can't override one of its own screens" {
  keymap = """
    screens: editor, find
    together: editor, find
    [editor, find]
    Cancel = Esc

    overrides: editor
    Close = Esc
    """
  expect answer(keymap) == mistakes([`app:6: "editor" is one of this heading's own screens`])
}
