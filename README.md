# Keyboard Shortcut Auditor

Reads an application's shortcuts, however they were spelled, and works out which keys each one means on a given keyboard layout. It prints menu labels for Mac, Windows and Linux, and lists the bindings that clash, hide one another or can never be reached.

Build it with `stet build`, and then run:

    tmp/main examples/editor.keymap --layout layouts/us.layout

```text
Action         Screens   Mac    Windows        Linux
Help           global    ⇧⌘/    Ctrl+Shift+/   Ctrl+Shift+/
Console        global    ⌃`     Ctrl+`         Ctrl+`
Delete line    editor    ⌃⇧K    Ctrl+Shift+K   Ctrl+Shift+K
Block comment  editor    ⇧⌘/    Ctrl+Shift+/   Ctrl+Shift+/
Format         editor    ⌘K ⌘F  Ctrl+K Ctrl+F  Ctrl+K Ctrl+F
Clear history  find      ⌃⇧K    Ctrl+Shift+K   Ctrl+Shift+K
Clear field    find      ⌘K     n/a            n/a
Reset          settings  ⌃⇧K    Ctrl+Shift+K   Ctrl+Shift+K

examples/editor.keymap:5: "Help" (Mod+?) clashes with "Block comment" (Shift+Mod+/) at line 10
    in editor: ⇧⌘/ on Mac; Ctrl+Shift+/ on Windows and Linux
examples/editor.keymap:9: "Delete line" (Ctrl+Shift+K) clashes with "Clear history" (C-S-k) at line 14
    while editor and find are both active: ⌃⇧K on Mac; Ctrl+Shift+K on Windows and Linux
examples/editor.keymap:17: "Clear field" (⌘K) hides "Format" (Mod+K Mod+F) at line 11
    while find and editor are both active: ⌘K on Mac
3 problems: 2 clashing, 1 hiding, 0 unreachable.
```

To audit only some platforms, name each with `--platform`:

    tmp/main examples/editor.keymap --layout layouts/de.layout --platform windows

The exit code is 0 if there are no problems, 1 if there are some, 2 for a bad option or file, and 3 if the output couldn't be written. If a pipe closes early, as with `| head`, it's the usual 141.

## The keymap

```text
# A comment takes a whole line.
screens: editor, find, settings
together: editor, find

[global]
Quit = Mod+Q

[editor, find] on windows, linux
Comment = C-k C-c
```

- `screens:` declares screens, before they're used. `global` is built in, and is always active.
- A screen's name may have several words, as in `message list`, so only commas separate names. It's case-sensitive, and can have any character but `,` and `=`. Blanks around it don't count, and a run of spaces or tabs inside it counts as one space. Only the whole name counts, so `global search` is an ordinary screen.
- `together:` lists screens that can all be active at once. Two screens are apart unless one such line names both.
- A heading gives the screens of the bindings below it, and after `on`, their platforms, separated by commas or spaces. Bindings above the first heading are global.
- `ACTION = SHORTCUT` is a binding. To check against shortcuts that the system keeps, such as Alt+Tab, list them under `[global]`.

## Shortcuts

| Part | Spellings |
|-|-|
| Ctrl | `Ctrl`, `Control`, `Ctl`, `C-`, `⌃` |
| Alt | `Alt`, `Option`, `Opt`, `M-`, `A-`, `⌥` |
| Shift | `Shift`, `S-`, `⇧` |
| Cmd on a Mac, Ctrl elsewhere | `Mod`, `Primary`, `CmdOrCtrl`, `CommandOrControl` |
| Cmd on a Mac, Win elsewhere | `Super`, `Meta`, `s-` |
| Cmd, only on a Mac | `Cmd`, `Command`, `⌘` |
| Win, only on Windows and Linux | `Win`, `Windows` |
| AltGr, which is Option on a Mac and Ctrl+Alt on Windows | `AltGr`, `AltGraph` |
| A symbol | Itself, such as `K`, `?` or `ö`, or `Plus`, `Minus`, `Equal`, `Comma`, `Period`, `Slash`, `Backslash`, `Semicolon` |
| A named key | `Enter`, `Esc`, `Tab`, `Space`, `Backspace`, `Delete`, `Insert`, `Home`, `End`, `PageUp`, `PageDown`, `Left`, `Right`, `Up`, `Down`, `F1` to `F24`, and aliases such as `RET`, `PgUp`, `<f5>` or `⌫` |
| A key by its position | Its name in the layout, in brackets, such as `[KeyZ]` |

Modifiers come before the key in any order, joined by `+` or `-`. Only the one-letter modifiers are case-sensitive. The presses of a sequence are separated by a space, or a comma and a space. A symbol brings the Shift or AltGr that it needs, so on a US layout `Mod+?` and `Mod+Shift+/` are the same.

## The layout

Each row has a key's name, and then what it types plain, with Shift, with AltGr and with both. Write `none` for a dead key or a gap, and leave out the named keys above. A row with only a name, such as `NumpadAdd`, can be bound by position. layouts/ has US, German and French tables.

```text
KeyQ       q     Q  @
Digit7     7     /  {
Backquote  none  °
```

## What's proved and what's tested

Proved, for every input, once the files have been read:
- Reordering or repeating the modifiers of a press doesn't change its keys, or the reason that it has none.
- A symbol resolves to a key that types it, and is only said to be missing if no key does.
- Given the bindings' presses, the conflicts found are exactly the pairs that are equal, or where one is the start of the other, on screens that can be active together. None involves a binding that's meant for another platform.
- Putting some screens together makes every two of them compatible, and affects no other pair.

Only tested:
- Reading the two files and each notation, and which modifiers are held on each platform.
- That each label reads back as its own presses. This is tried for every key and combination of modifiers on four layouts.
- That renaming a screen changes only its name, and that an answer names no screen but `global` and those that were declared. These are tried on generated keymaps, with names of up to four words.
- Merging the platforms' problems and printing them. The command is compared with a simple model on generated keymaps, and is run on 100,000 bindings.
