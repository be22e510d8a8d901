// Which keys a shortcut gets on each platform and layout, and why it may get none.
import server/scenarios
import ../main { answer, no_problems, problems }

with scenarios

test "each binding gets a label for each platform" {
  keymap = """
    screens: editor, find
    Help = Mod+?
    [editor, find] on windows, linux
    Comment = C-k C-c
    """
  expect answer(keymap) == no_problems("""
    Action   Screens       Mac  Windows        Linux
    Help     global        ⇧⌘/  Ctrl+Shift+/   Ctrl+Shift+/
    Comment  editor, find  n/a  Ctrl+K Ctrl+C  Ctrl+K Ctrl+C

    No problems found.
    """)
}

test "a binding for several platforms gets each one's own keys" {
  keymap = "[global] on {each("mac, windows", "windows, mac")}\nCopy = Mod+C"
  expect answer(keymap) == no_problems("""
    Action  Screens  Mac  Windows  Linux
    Copy    global   ⌘C   Ctrl+C   n/a

    No problems found.
    """)
}

test "a binding that can't be pressed is reported with the reason" {
  expect answer("A = Cmd+ö\nB = Win+K\nC = Ins\nD = K [KeyZ]") == problems("""
    Action  Screens  Mac        Windows    Linux
    A       global   (no keys)  (no keys)  (no keys)
    B       global   (no keys)  Win+K      Super+K
    C       global   (no keys)  Insert     Insert
    D       global   (no keys)  (no keys)  (no keys)

    app:1: "A" (Cmd+ö) can never be reached
        on Mac: no key of this layout types ö
    app:1: "A" (Cmd+ö) can never be reached
        on Windows and Linux: there's no Cmd key (Mod is Cmd on a Mac and Ctrl elsewhere)
    app:2: "B" (Win+K) can never be reached
        on Mac: there's no Win key (Super is Cmd on a Mac and Win elsewhere)
    app:3: "C" (Ins) can never be reached
        on Mac: there's no Insert key
    app:4: "D" (K [KeyZ]) can never be reached
        on Mac, Windows and Linux: this layout has no key named KeyZ
    5 problems: 0 clashing, 0 hiding, 5 unreachable.
    """)
}

test "a binding that needs a missing AltGr key is a problem on Linux" {
  expect answer("Mention = AltGr+K", layout: "KeyK k K") == problems("""
    Action   Screens  Mac  Windows     Linux
    Mention  global   ⌥K   Ctrl+Alt+K  (no keys)

    app:1: "Mention" (AltGr+K) can never be reached
        on Linux: this layout has no AltGr key
    1 problem: 0 clashing, 0 hiding, 1 unreachable.
    """)
}

test "a binding keeps its labels on the platforms that can press it" {
  keymap = """
    Start = Win+K
    Paste = Shift+Insert
    Mention = AltGr+K
    Undo = Mod+K [KeyZ]
    """
  layout = "KeyK k K\n"
  expect answer(keymap, layout: layout) == problems("""
    Action   Screens  Mac        Windows       Linux
    Start    global   (no keys)  Win+K         Super+K
    Paste    global   (no keys)  Shift+Insert  Shift+Insert
    Mention  global   ⌥K         Ctrl+Alt+K    (no keys)
    Undo     global   (no keys)  (no keys)     (no keys)

    app:1: "Start" (Win+K) can never be reached
        on Mac: there's no Win key (Super is Cmd on a Mac and Win elsewhere)
    app:2: "Paste" (Shift+Insert) can never be reached
        on Mac: there's no Insert key
    app:3: "Mention" (AltGr+K) can never be reached
        on Linux: this layout has no AltGr key
    app:4: "Undo" (Mod+K [KeyZ]) can never be reached
        on Mac, Windows and Linux: this layout has no key named KeyZ
    4 problems: 0 clashing, 0 hiding, 4 unreachable.
    """)
}

test "a symbol on AltGr clashes with other shortcuts on each platform" {
  keymap = """
    Mention = @
    Quit = Alt+Ctrl+Q
    Fill = M-q
    Ohm = Ω
    """
  layout = "KeyQ q Q @ Ω\n"
  expect answer(keymap, layout: layout) == problems("""
    Action   Screens  Mac  Windows           Linux
    Mention  global   ⌥Q   Ctrl+Alt+Q        AltGr+Q
    Quit     global   ⌃⌥Q  Ctrl+Alt+Q        Ctrl+Alt+Q
    Fill     global   ⌥Q   Alt+Q             Alt+Q
    Ohm      global   ⌥⇧Q  Ctrl+Alt+Shift+Q  AltGr+Shift+Q

    app:1: "Mention" (@) clashes with "Quit" (Alt+Ctrl+Q) at line 2
        on every screen: Ctrl+Alt+Q on Windows
    app:1: "Mention" (@) clashes with "Fill" (M-q) at line 3
        on every screen: ⌥Q on Mac
    2 problems: 2 clashing, 0 hiding, 0 unreachable.
    """)
}

test "only the easiest of two keys that type a symbol is checked" {
  layout = "Comma , <\nLess <"
  expect answer("Back = Ctrl+<\nOutdent = Ctrl+Shift+[Comma]", layout: layout).exit_code == 0
  expect answer("Back = Ctrl+<\nOutdent = Ctrl+[Less]", layout: layout).stdout
    .contains("1 problem: 1 clashing")
}

test "a number pad doesn't hide a clash, and its keys can be bound by position" {
  keymap = """
    Zoom in = Mod+Plus
    Superscript = Mod+Shift+=
    Expand = Mod+[NumpadAdd]
    Expand all = Mod+*
    """
  layout = "NumpadAdd +\nEqual = +\nNumpadMultiply *\n"
  expect answer(keymap, "--platform windows --symbols", layout) == problems("""
    Action       Screens  Windows
    Zoom in      global   Ctrl++
    Superscript  global   Ctrl++
    Expand       global   Ctrl+[NumpadAdd]
    Expand all   global   Ctrl+*

    app:1: "Zoom in" (Mod+Plus) clashes with "Superscript" (Mod+Shift+=) at line 2
        on every screen: Ctrl++ on Windows
    1 problem: 1 clashing, 0 hiding, 0 unreachable.
    """)
}

test "a number pad in any case comes after every column of the other keys" {
  keymap = """
    Tab 1 = Mod+1
    Heading = Mod+Shift+[Digit1]
    Bookmark = Mod+[Numpad1]
    Tag = Mod+#
    """
  layout = "Digit1 & 1\nDigit3 \" 3 #\nnumpad1 1\nNUMPADHASH #\n"
  expect answer(keymap, "--platform linux", layout) == problems("""
    Action    Screens  Linux
    Tab 1     global   Ctrl+Shift+&
    Heading   global   Ctrl+Shift+&
    Bookmark  global   Ctrl+[numpad1]
    Tag       global   Ctrl+AltGr+"

    app:1: "Tab 1" (Mod+1) clashes with "Heading" (Mod+Shift+[Digit1]) at line 2
        on every screen: Ctrl+Shift+& on Linux
    1 problem: 1 clashing, 0 hiding, 0 unreachable.
    """)
}

test "the easiest of the number pad's keys gets a symbol" {
  keymap = "Zoom in = Mod+Plus\nExpand = Mod+[NumpadAdd]\nGrow = Mod+Shift+[NumpadA]\n"
  layout = "NumpadA x +\nNumpadAdd +\n"
  expect answer(keymap, "--platform windows --symbols", layout) == problems("""
    Action   Screens  Windows
    Zoom in  global   Ctrl++
    Expand   global   Ctrl++
    Grow     global   Ctrl+Shift+X

    app:1: "Zoom in" (Mod+Plus) clashes with "Expand" (Mod+[NumpadAdd]) at line 2
        on every screen: Ctrl++ on Windows
    1 problem: 1 clashing, 0 hiding, 0 unreachable.
    """)
}

test "↵ is Enter and − is Minus, even if a key types them" {
  keymap = "Send = ⌘↵\nRun = Mod+Enter\nZoom out = ⌘−\nFold = Mod+Minus\n"
  layout = each("Minus - _\n", "Hook ↵\nDash −\nMinus - _\n")
  expect answer(keymap, "--platform mac", layout) == problems("""
    Action    Screens  Mac
    Send      global   ⌘↩
    Run       global   ⌘↩
    Zoom out  global   ⌘-
    Fold      global   ⌘-

    app:1: "Send" (⌘↵) clashes with "Run" (Mod+Enter) at line 2
        on every screen: ⌘↩ on Mac
    app:3: "Zoom out" (⌘−) clashes with "Fold" (Mod+Minus) at line 4
        on every screen: ⌘- on Mac
    2 problems: 2 clashing, 0 hiding, 0 unreachable.
    """)
}

test "Ctrl+C holds no Shift on a Hebrew layout, though é does on a Swiss one" {
  keymap = """
    Copy = Ctrl+C
    Inspect = Ctrl+Shift+C
    Cancel = Ctrl+[KeyC]
    Edit = Ctrl+é
    """
  layout = "KeyC ב C\nSemicolon ö é\n"
  expect answer(keymap, "--platform windows", layout) == problems("""
    Action   Screens  Windows
    Copy     global   Ctrl+ב
    Inspect  global   Ctrl+Shift+ב
    Cancel   global   Ctrl+ב
    Edit     global   Ctrl+Shift+Ö

    app:1: "Copy" (Ctrl+C) clashes with "Cancel" (Ctrl+[KeyC]) at line 3
        on every screen: Ctrl+ב on Windows
    1 problem: 1 clashing, 0 hiding, 0 unreachable.
    """)
}

test "I and İ mean the i key, on a Turkish layout or any other" {
  keymap = "Italic = {each("I", "İ")}\nInfo = [Dotted]"
  layout = each("Dotless ı I\nDotted i İ", "Dotted i I")
  expect answer(keymap, layout: layout).stdout.contains("1 problem: 1 clashing")
}

test "Turkish i and ı are different keys, and two tabs leave no column empty" {
  keymap = """
    Italic = Ctrl+I
    Info = Ctrl+ı
    Upper = Ctrl+Ö
    Console = Ctrl+[Backquote]
    Degrees = Ctrl+°
    """
  layout = "KeyI ı I\nQuote i İ\nComma ö Ö\nBackquote\t\t°\n"
  expect answer(keymap, "--platform linux", layout) == problems("""
    Action   Screens  Linux
    Italic   global   Ctrl+i
    Info     global   Ctrl+ı
    Upper    global   Ctrl+Ö
    Console  global   Ctrl+°
    Degrees  global   Ctrl+°

    app:4: "Console" (Ctrl+[Backquote]) clashes with "Degrees" (Ctrl+°) at line 5
        on every screen: Ctrl+° on Linux
    1 problem: 1 clashing, 0 hiding, 0 unreachable.
    """)
}
