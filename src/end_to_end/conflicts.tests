// How clashes and hidden sequences are reported, and on which screens.
import server/scenarios
import ../main { answer, mistakes, no_problems, problems }

with scenarios

test "a keymap with no bindings has no problems" {
  expect answer(each("", "# None yet\nscreens: find\n[find]")) == no_problems("""
    Action  Screens  Mac  Windows  Linux

    No problems found.
    """)
}

test "a clash is reported once, with the platforms that have it" {
  expect answer("Help = Mod+?\nSearch = S-C-/\nAbout = Shift+Mod+/") == problems("""
    Action  Screens  Mac  Windows       Linux
    Help    global   ⇧⌘/  Ctrl+Shift+/  Ctrl+Shift+/
    Search  global   ⌃⇧/  Ctrl+Shift+/  Ctrl+Shift+/
    About   global   ⇧⌘/  Ctrl+Shift+/  Ctrl+Shift+/

    app:1: "Help" (Mod+?) clashes with "Search" (S-C-/) at line 2
        on every screen: Ctrl+Shift+/ on Windows and Linux
    app:1: "Help" (Mod+?) clashes with "About" (Shift+Mod+/) at line 3
        on every screen: ⇧⌘/ on Mac; Ctrl+Shift+/ on Windows and Linux
    app:2: "Search" (S-C-/) clashes with "About" (Shift+Mod+/) at line 3
        on every screen: Ctrl+Shift+/ on Windows and Linux
    3 problems: 3 clashing, 0 hiding, 0 unreachable.
    """)
}

test "a start hides its sequence, on screens that can be together" {
  keymap = """
    screens: editor, find, settings
    together: editor, find
    [settings, editor] on linux
    Comment = C-k C-c
    [find]
    Clear = C-k
    [find, settings]
    Undo = C-k C-c Q
    [global]
    Quit = C-k C-c Q Q
    """
  expect answer(keymap) == problems("""
    Action   Screens           Mac        Windows            Linux
    Comment  settings, editor  n/a        n/a                Ctrl+K Ctrl+C
    Clear    find              ⌃K         Ctrl+K             Ctrl+K
    Undo     find, settings    ⌃K ⌃C Q    Ctrl+K Ctrl+C Q    Ctrl+K Ctrl+C Q
    Quit     global            ⌃K ⌃C Q Q  Ctrl+K Ctrl+C Q Q  Ctrl+K Ctrl+C Q Q

    app:4: "Comment" (C-k C-c) hides "Undo" (C-k C-c Q) at line 8
        in settings: Ctrl+K Ctrl+C on Linux
    app:4: "Comment" (C-k C-c) hides "Quit" (C-k C-c Q Q) at line 10
        in settings: Ctrl+K Ctrl+C on Linux
    app:6: "Clear" (C-k) hides "Comment" (C-k C-c) at line 4
        while find and editor are both active: Ctrl+K on Linux
    app:6: "Clear" (C-k) hides "Undo" (C-k C-c Q) at line 8
        in find: ⌃K on Mac; Ctrl+K on Windows and Linux
    app:6: "Clear" (C-k) hides "Quit" (C-k C-c Q Q) at line 10
        in find: ⌃K on Mac; Ctrl+K on Windows and Linux
    app:8: "Undo" (C-k C-c Q) hides "Quit" (C-k C-c Q Q) at line 10
        in find: ⌃K ⌃C Q on Mac; Ctrl+K Ctrl+C Q on Windows and Linux
    6 problems: 0 clashing, 6 hiding, 0 unreachable.
    """)
}

test "control characters in a keymap don't reach the terminal" {
  expect not answer("A\u{1b}[2J = K\nB = K").stdout.contains("\u{1b}")
  expect not answer("A = \u{1b}[2J").stderr.contains("\u{1b}")
}

test "a quoted tab is replaced, in files with a byte-order mark and mixed line endings" {
  keymap = "\u{feff}# Shortcuts\r\nSave all = Mod+S\tK\rSave = C-s\r\n"
  layout = "KeyK k K\r\nKeyS s S\r\n"
  expect answer(keymap, "--platform linux", layout) == problems("""
    Action    Screens  Linux
    Save all  global   Ctrl+S K
    Save      global   Ctrl+S

    app:3: "Save" (C-s) hides "Save all" (Mod+S\u{fffd}K) at line 2
        on every screen: Ctrl+S on Linux
    1 problem: 0 clashing, 1 hiding, 0 unreachable.
    """)
}

test "screens whose names share a word are different screens" {
  keymap = """
    screens: message list, message view, global search
    [message list]
    Open = Enter
    [message view]
    Reply = Enter
    [global search]
    Search = Enter
    """
  expect answer(keymap) == no_problems("""
    Action  Screens        Mac  Windows  Linux
    Open    message list   ↩    Enter    Enter
    Reply   message view   ↩    Enter    Enter
    Search  global search  ↩    Enter    Enter

    No problems found.
    """)
}

test "screens are put together by their whole names" {
  keymap = """
    screens: message list, message view, folder list
    together: message list, folder list
    [message list]
    Archive = E
    [message view]
    Expand = E
    [folder list]
    Empty = e
    """
  expect answer(keymap, "--platform linux") == problems("""
    Action   Screens       Linux
    Archive  message list  E
    Expand   message view  E
    Empty    folder list   E

    app:4: "Archive" (E) clashes with "Empty" (e) at line 8
        while message list and folder list are both active: E on Linux
    1 problem: 1 clashing, 0 hiding, 0 unreachable.
    """)
}

test "only the exact name global is always active" {
  keymap = """
    screens: global search, search
    [global search]
    Clear = Mod+K
    [search]
    Keep = Mod+K
    [global]
    Comment = Mod+K Mod+C
    """
  expect answer(keymap, "--platform mac") == problems("""
    Action   Screens        Mac
    Clear    global search  ⌘K
    Keep     search         ⌘K
    Comment  global         ⌘K ⌘C

    app:3: "Clear" (Mod+K) hides "Comment" (Mod+K Mod+C) at line 7
        in global search: ⌘K on Mac
    app:5: "Keep" (Mod+K) hides "Comment" (Mod+K Mod+C) at line 7
        in search: ⌘K on Mac
    2 problems: 0 clashing, 2 hiding, 0 unreachable.
    """)
}

test "a name is the same however it's spaced" {
  keymap = """
    screens:  save   dialog ,print dialog,
    [ save\tdialog, print  dialog, save dialog ] on windows linux
    Help = Mod+?
    [save dialog]
    Search = C-S-/
    """
  expect answer(keymap) == problems("""
    Action  Screens                    Mac  Windows       Linux
    Help    save dialog, print dialog  n/a  Ctrl+Shift+/  Ctrl+Shift+/
    Search  save dialog                ⌃⇧/  Ctrl+Shift+/  Ctrl+Shift+/

    app:3: "Help" (Mod+?) clashes with "Search" (C-S-/) at line 5
        in save dialog: Ctrl+Shift+/ on Windows and Linux
    1 problem: 1 clashing, 0 hiding, 0 unreachable.
    """)
}

test "a name that wasn't declared whole is a mistake" {
  expect answer("screens: message list\n[message]\nOpen = Enter\n")
    == mistakes([`app:2: "message" isn't in a "screens:" line above`])
  expect answer("screens: editor, find\n\ntogether: editor find\n[editor]\nOpen = Enter\n")
    == mistakes([`app:3: "editor find" isn't in a "screens:" line above`])
}
