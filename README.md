# Keyboard Shortcut Auditor

Reads an application's shortcuts, however they were spelled, and works out which keys each one means on a given keyboard layout. It prints menu labels for Mac, Windows and Linux, and lists the bindings that clash, hide one another or can never be reached.

Build it with `stet build`, and then run:

    tmp/main examples/editor.keymap --layout layouts/us.layout

```text
Action         Screens   Mac    Windows        Linux
Help           global    ⇧⌘/    Ctrl+Shift+/   Ctrl+Shift+/
Console        global    ⌃`     Ctrl+`         Ctrl+`
Delete line    editor    ⌃⇧K    Ctrl+Shift+K   Ctrl+Shift+K
Block comment  editor    ⇧⌘/    Ctrl+Shift+/   Ctrl+Shift+/
Format         editor    ⌘K ⌘F  Ctrl+K Ctrl+F  Ctrl+K Ctrl+F
Clear history  find      ⌃⇧K    Ctrl+Shift+K   Ctrl+Shift+K
Clear field    find      ⌘K     n/a            n/a
Reset          settings  ⌃⇧K    Ctrl+Shift+K   Ctrl+Shift+K

examples/editor.keymap:5: "Help" (Mod+?) clashes with "Block comment" (Shift+Mod+/) at line 10
    in editor: ⇧⌘/ on Mac; Ctrl+Shift+/ on Windows and Linux
examples/editor.keymap:9: "Delete line" (Ctrl+Shift+K) clashes with "Clear history" (C-S-k) at line 14
    while editor and find are both active: ⌃⇧K on Mac; Ctrl+Shift+K on Windows and Linux
examples/editor.keymap:17: "Clear field" (⌘K) hides "Format" (Mod+K Mod+F) at line 11
    while find and editor are both active: ⌘K on Mac
3 problems: 2 clashing, 1 hiding, 0 unreachable.
```

To audit only some platforms, name each with `--platform`:

    tmp/main examples/editor.keymap --layout layouts/de.layout --platform windows

A run audits one layout, so giving `--layout` more than once is refused, even with the same file. For several layouts, run it once for each.

To label `Mod+?` as Ctrl+? and not Ctrl+Shift+/, add `--symbols` (see [Labels](#labels)).

The exit code is 0 if there are no problems, 1 if there are some, 2 for a bad option or file, and 3 if the output couldn't be written. If a pipe closes early, as with `| head`, it's the usual 141.

## The keymap

```text
# A comment takes a whole line.
screens: editor, find, settings
together: editor, find

[global]
Quit = Mod+Q

[editor, find] on windows, linux
Comment = C-k C-c
```

- `screens:` declares screens, before they're used. `global` is built in, and is always active.
- A screen's name may have several words, as in `message list`, so only commas separate names. It's case-sensitive, and can have any character but `,`, `=` and a `#` that stands alone (see below). Blanks around it don't count, and a run of spaces or tabs inside it counts as one space. Only the whole name counts, so `global search` is an ordinary screen.
- `together:` lists screens that can all be active at once. Two screens are apart unless one such line names both.
- A heading gives the screens of the bindings below it, and after `on`, their platforms, separated by commas or spaces. Bindings above the first heading are global.
- `overrides:` lists the screens whose keys the bindings below it take on purpose (see below).
- `ACTION = SHORTCUT` is a binding. To check against shortcuts that the system keeps, such as Alt+Tab, list them under `[global]`.

### Taking keys on purpose

A suggestion list is meant to take Enter from the editor. Say so with `overrides:`, and that's no longer a problem:

```text
screens: editor, suggest, terminal
together: editor, suggest
[editor]
New line = Enter
[suggest]
overrides: editor, global
Accept = Enter
[terminal]
overrides: global
Clear = Mod+K
[global]
Save all = Mod+K S
```

Overrides are listed between the table and the problems, with the winner first. They don't count in the problems' summary or the exit code.

```text
app:7: "Accept" (Enter) overrides "New line" (Enter) at line 4
    while suggest and editor are both active: ↩ on Mac; Enter on Windows and Linux
app:10: "Clear" (Mod+K) hides "Save all" (Mod+K S) at line 12, on purpose
    in terminal: ⌘K on Mac; Ctrl+K on Windows and Linux
2 overrides.

No problems found.
```

The list is written as in `together:`, and applies to the bindings below it, up to the next heading or `overrides:` line. A binding that overrides nothing is fine.

- Two bindings *meet* on each pair of screens, one from each, that can be active together. On a platform, A *takes* B if they meet, A's keys are B's or the start of them, and A's list has B's screen in every pair on which they meet. So a longer sequence never takes a shorter one, and bindings that share a screen never take each other.
- If A takes B, their conflict is an override, unless B also takes A on that platform, directly or through other bindings. Nothing wins in such a circle, so A and B clash. A pair can be an override on one platform and a clash on another.
- Every other conflict is still a problem. Its example is a pair of screens in which neither binding lists the other's, if there is one, so that you can see what's missing.

An `overrides:` line is a mistake if it:
- has an `=`, or a `#` that stands alone;
- names no screen, or one that isn't `global` or declared above;
- names one of its heading's own screens;
- names a screen that can't be active with any of its heading's screens, counting `together:` lines anywhere in the file;
- is above the first heading, or under one that has `global`, since what it overrode could never be reached.

Below a heading that has a mistake, the last three aren't checked.

### Remarks, brackets and equals signs

`#`, `[` and `=` are keys too, so three rules settle what a line means. A sign *stands alone* if it has a space or a tab on each side, and something other than blanks follows it on its line.

1. A comment takes a whole line. On any other line, a `#` that stands alone is a mistake, even in the name of an action or a screen. For the key, write a comma after it, as in `Tag = #, K`.
2. A line that starts with `[`, after any blanks, is never a binding. If it has an `=`, it's a mistake, as a `screens:`, `together:` or `overrides:` line with one is. So an action's name can't start with any of those four.
3. A binding's first `=` ends the action's name, and a later `=` that stands alone is a mistake. For the key, write `Equal`, as in `Reindent = Equal K`.

A line that breaks several of these gets the first one's message. A menu label can still be `# K` or `= K`, which a keymap has to spell as above.

The rules have limits:
- A `#` or a second `=` that doesn't stand alone may still be read as a key. That's what you want in `Done = C-x #` and `Zoom = Ctrl + =`. But `Down = Ctrl+N #, next` is three presses, and `Equal == Ctrl+K` is two.
- A layout's row can't have a comment, since a `#` after a key's name is always a symbol.

## Shortcuts

| Part | Spellings |
|-|-|
| Ctrl | `Ctrl`, `Control`, `Ctl`, `C-`, `⌃` |
| Alt | `Alt`, `Option`, `Opt`, `M-`, `A-`, `⌥` |
| Shift | `Shift`, `S-`, `⇧` |
| Cmd on a Mac, Ctrl elsewhere | `Mod`, `Primary`, `CmdOrCtrl`, `CommandOrControl` |
| Cmd on a Mac, Win elsewhere | `Super`, `Meta`, `s-` |
| Cmd, only on a Mac | `Cmd`, `Command`, `⌘` |
| Win, only on Windows and Linux | `Win`, `Windows` |
| AltGr, which is Option on a Mac and Ctrl+Alt on Windows | `AltGr`, `AltGraph` |
| A symbol | Itself, such as `K`, `?` or `ö`, or `Plus`, `Minus`, `Equal`, `Comma`, `Period`, `Slash`, `Backslash`, `Semicolon` |
| A named key | `Enter`, `Esc`, `Tab`, `Space`, `Backspace`, `Delete`, `Insert`, `Home`, `End`, `PageUp`, `PageDown`, `Left`, `Right`, `Up`, `Down`, `F1` to `F24`, and aliases such as `RET`, `PgUp`, `<f5>` or `⌫` |
| A key by its position | Its name in the layout, in brackets, such as `[KeyZ]` |

Modifiers come before the key in any order, joined by `+` or `-`. Only the one-letter modifiers are case-sensitive. The presses of a sequence are separated by a space, or a comma and a space. A symbol brings the Shift or AltGr that it needs, so on a US layout `Mod+?` and `Mod+Shift+/` are the same. The exception is a capital from A to Z in a layout's Shift column (see [The layout](#the-layout)).

As a key, `↵` is another spelling of `Enter`, and `−` (U+2212) of `Minus`. As with `↑`, that holds even on a layout with a key that types one, so bind such a key by its position. `−` never joins a modifier to its key. Labels keep `↩` and `-`.

### Alternatives

Each alternative needs its own line. So it's a mistake if a `/`, `|`, `,`, `+` or `-` has a blank on each side, and is a whole press, with no modifier, between two other presses. That refuses `Ctrl+Y / Ctrl+Shift+Z`, `Ctrl+K , Ctrl+C`, `Ctrl + K + C` and `C - x`.

For the key, write its word, as in `Space Slash S`, or a comma after it, as in `Space |, S`. A menu label can still be `Space / S`. A first or last press needs neither, as in `, W` and `Ctrl+K ,`, and nor does one with a modifier, as in `Ctrl + / K`.

The rule has limits. Other signs are still keys, so `Ctrl+Y ; Ctrl+Z` is three presses. And `Ctrl+Y, Ctrl+Z` is still a sequence.

## The layout

Each row has a key's name, and then what it types plain, with Shift, with AltGr and with both. Write `none` for a dead key or a gap, and leave out the named keys above. A row with only a name, such as `NumpadAdd`, can be bound by position. layouts/ has US, German and French tables.

```text
KeyQ       q     Q  @
Digit7     7     /  {
Backquote  none  °
```

If two keys type a symbol, only the easiest is checked: plain, then Shift, then AltGr, then both, and among equals the earliest row. The other can be bound by its position. So on a US layout with an extra `<` key, `Ctrl+<` means that key, and doesn't clash with `Ctrl+Shift+[Comma]`.

The number pad comes last. A row whose name starts with `Numpad`, in any case, is only chosen for a symbol if no other kind of row has that symbol in any column. Among such rows too, the easiest is chosen. So with the rows `Equal = +` and `NumpadAdd +`, `Mod+Plus` is `Mod+Shift+=`. The pad's key is bound and labeled by its position, as `Mod+[NumpadAdd]`.

A Hebrew layout has rows such as `KeyC ב C`, but nobody holds Shift to copy. So if the cell that's chosen for a letter is a capital from A to Z in the Shift column, the shortcut gets that key with no added Shift, and `Ctrl+C` is Ctrl+ב. Every other cell brings its modifiers, such as the `é` of the Swiss row `Semicolon ö é`.

## Labels

A label names the keys to press. With `--symbols`, a press that holds Shift is labeled with the symbol in its key's Shift column, and without Shift. Here are some labels for Windows:

| Layout | Shortcut | Usual label | With `--symbols` |
|-|-|-|-|
| US | `Mod+?`, `Mod+Shift+/` or `Mod+Shift+[Slash]` | Ctrl+Shift+/ | Ctrl+? |
| French | `Mod+1` | Ctrl+Shift+& | Ctrl+1 |
| German | `Mod+°` | Ctrl+Shift+[Backquote] | Ctrl+° |
| German | `Mod+[` | Ctrl+Alt+8 | Ctrl+Alt+8, since the AltGr columns aren't used |

A press keeps its usual label if:
- it's on a named key, as in Shift+Tab;
- its key's Shift column has a letter, as in Ctrl+Shift+K, or is `none` or missing;
- the symbol would mean other keys, because [another way to type it is chosen](#the-layout), or it's a sign such as `↑` or `⌘`. So with the extra `<` key above, `Ctrl+Shift+[Comma]` is labeled `Ctrl+Shift+,` and not `Ctrl+<`.

This applies to each press of a sequence, in the table, the overrides and the problems. The shortcut in parentheses after an action's name stays as you wrote it. You get the same problems and overrides, in the same order, and the same exit code.

## What's proved and what's tested

The proofs cover the middle of the job: from shortcuts and layout rows that have been read, to the lists of problems and overrides. Two parts are only tested, and every rule below depends on them:
- **Reading the text.** That's splitting a file into lines and a list into names, and understanding a shortcut's spelling, a heading's platforms and a layout's cells. It's also only tested that a file with no mistakes is accepted.
- **Giving the answer.** That's obeying the options, writing the labels and messages, putting the lists in order, naming each entry's platforms, and the exit code.

Proved, for every input:
- **Lines.** Only blank lines and comments are skipped. In files that are accepted, every other keymap line with an `=` has become a binding, in order, and every other layout line a row.
- **Mistakes.** A keymap's line is reported with its number if it breaks one of the three rules under [Remarks, brackets and equals signs](#remarks-brackets-and-equals-signs). So is a line with no `=` that doesn't start with `[`, `screens:`, `together:` or `overrides:`. Reporting other mistakes, such as a screen that wasn't declared, is only tested.
- **Screens.** Two screens can be active together exactly if they're the same, one is `global`, or a `together:` line anywhere in the file names both. A binding has the screens of the last heading above it, or `global` if there's none. Only a heading changes which screens and platforms the next bindings get.
- **`overrides:` lines.** A binding has the list of the last `overrides:` line above it, unless a heading comes between them. In a keymap that's accepted, no global binding has a list, no list has one of its binding's own screens, and each screen in a list can be active with one of the binding's.
- **Modifiers.** Reordering or repeating the modifiers of a press doesn't change its keys, or the reason that it has none.
- **Keys.** On each platform that it's meant for, a binding gets the keys of its own presses, in order. A symbol gets the easiest key that types it, and one on the number pad only if no other key does. A press holds just the modifiers that were written and those that its symbol needs, with the meanings given under [Shortcuts](#shortcuts). But a letter that's a capital from A to Z in its key's Shift column holds Shift only if that was written. A binding has no keys exactly if the keyboard lacks one that it needs, and the reason for that is true.
- **The number pad.** If a press has keys on a layout with no `Numpad` rows, it has the same keys after any such rows are added, anywhere.
- **Conflicts.** On a platform, two bindings conflict exactly if their screens can be active together, and their keys are the same or one's are the start of the other's.
- **Examples.** Both bindings are live on the screens that are chosen as a conflict's example. If they meet on a pair of screens in which neither lists the other's, the example is such a pair.
- **Overrides.** On each platform, an override is always a conflict in which the winner takes the loser, and overrides never go round in a circle. If no conflict there is a problem, then among bindings that have the same keys and can all be live together, exactly one overrides all the others. It's only tested that you get every override that you should, and that every pair in a circle is left as a clash.
- **Problems.** For the platforms that are audited, the list of problems has each conflict that isn't an override once, each unreachable binding once for each reason, and nothing else. The list of overrides has each override once, and nothing else.
- **Shifted symbols.** A press that holds Shift has a symbol for `--symbols` to show, unless one of the exceptions under [Labels](#labels) applies, and no other press has one. It's the symbol in the key's Shift column, and as a shortcut it means that key with Shift. Signs for other keys, such as `↑`, are ruled out by a check on every call, and it's only tested that this check rules out the right ones.

The proofs don't rule out a crash. Some things are checked as the program runs, and stop it if they fail: indexes and arithmetic that the compiler can't prove safe, that a conflict has screens to give as an example, and that the search for circles gets no more than 2^30 bindings or pairs.

How the rest is tested:
- Reading each notation, a heading's screens and platforms, and a layout's cells. On generated files, just the wrong lines have to be reported, and an action's name before ` = ` has to be read whole or reported.
- That two shortcuts joined by ` / ` or ` | ` are reported, and that a sequence otherwise gets its own presses, as under [Alternatives](#alternatives). These are tried on generated shortcuts.
- That each label reads back as its own presses, once a sign between two presses is given its comma. This is tried with and without `--symbols`, for every key and combination of modifiers on five layouts, and for generated sequences on generated layouts. That a label never shows another key's character is tried on Turkish and Greek letters.
- That renaming a screen changes only its name, and that an answer names no screen but `global` and those that were declared. These are tried on generated keymaps, with names of up to four words.
- That on each platform, the same pairs are printed with and without a keymap's `overrides:` lines, and the table is the same. This is tried on generated keymaps.
- That `--symbols` changes only the labels, and that the same keys get the same label however they were spelled. These are tried on generated keymaps.
- What the command prints, and its exit code. The whole answer is compared with a simple model's (src/model.tests) on generated keymaps of up to 12 bindings, with three layouts, any choice of platforms and with or without `--symbols`, and on screens that list one another at random. The built program is also run on 100,000 bindings, on 100,000 screens that share their keys, and on a list and a circle of 100,000 screens.
