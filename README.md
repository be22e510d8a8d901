# Keyboard Shortcut Auditor

Over the years, different people write an application's shortcuts as `Ctrl+Shift+K`, `C-S-k` and `Mod+?`, and it gets hard to see which of them are the same keys. This command reads those shortcuts, however they were spelled, and works out which keys each one means on a given keyboard layout. It prints menu labels for Mac, Windows and Linux, and lists three kinds of problem:

- Two bindings *clash* if they have the same keys.
- A binding *hides* a longer sequence if its keys are the start of that sequence.
- A binding *can never be reached* if the keyboard lacks a key that it needs.

Bindings only clash or hide one another if their screens can be active together.

## Running an audit

An audit reads two files. The *keymap* lists your application's screens and bindings, and the *layout* says what each key of the keyboard types. The folder layouts/ has US, German and French layouts, and examples/editor.keymap has this keymap:

```text
screens: editor, find, settings
together: editor, find

[global]
Help = Mod+?
Console = Ctrl+`

[editor]
Delete line = Ctrl+Shift+K
Block comment = Shift+Mod+/
Format = Mod+K Mod+F

[find]
Clear history = C-S-k

[find] on mac
Clear field = ⌘K

[settings]
Reset = Ctrl+Shift+K
```

From the top of this project, build the program and audit that keymap:

    stet build
    tmp/main examples/editor.keymap --layout layouts/us.layout

It prints a table of labels, and then each problem, with the screens and platforms on which it happens:

```text
Action         Screens   Mac    Windows        Linux
Help           global    ⇧⌘/    Ctrl+Shift+/   Ctrl+Shift+/
Console        global    ⌃`     Ctrl+`         Ctrl+`
Delete line    editor    ⌃⇧K    Ctrl+Shift+K   Ctrl+Shift+K
Block comment  editor    ⇧⌘/    Ctrl+Shift+/   Ctrl+Shift+/
Format         editor    ⌘K ⌘F  Ctrl+K Ctrl+F  Ctrl+K Ctrl+F
Clear history  find      ⌃⇧K    Ctrl+Shift+K   Ctrl+Shift+K
Clear field    find      ⌘K     n/a            n/a
Reset          settings  ⌃⇧K    Ctrl+Shift+K   Ctrl+Shift+K

examples/editor.keymap:5: "Help" (Mod+?) clashes with "Block comment" (Shift+Mod+/) at line 10
    in editor: ⇧⌘/ on Mac; Ctrl+Shift+/ on Windows and Linux
examples/editor.keymap:9: "Delete line" (Ctrl+Shift+K) clashes with "Clear history" (C-S-k) at line 14
    while editor and find are both active: ⌃⇧K on Mac; Ctrl+Shift+K on Windows and Linux
examples/editor.keymap:17: "Clear field" (⌘K) hides "Format" (Mod+K Mod+F) at line 11
    while find and editor are both active: ⌘K on Mac
3 problems: 2 clashing, 1 hiding, 0 unreachable.
```

To audit only some platforms, name each with `--platform`:

    tmp/main examples/editor.keymap --layout layouts/de.layout --platform windows

A run audits one layout, so giving `--layout` more than once is refused, even with the same file. For several layouts, run it once for each.

To label `Mod+?` as Ctrl+? and not Ctrl+Shift+/, add `--symbols` (see [Labels](#labels)).

The exit code is 0 if there are no problems, 1 if there are some, 2 for a bad option or file, and 3 if the output couldn't be written. If a pipe closes early, as with `| head`, it's the usual 141.

## Writing a keymap

- A line of the form `ACTION = SHORTCUT` is a binding.
- A `screens:` line declares screens, separated by commas. It's a mistake to use a name that wasn't declared above. The screen `global` is built in, and is always active.
- A `together:` line lists screens that can all be active at once. Two screens are apart unless one such line names both.
- A heading, such as `[editor, find] on windows, linux`, gives the screens of the bindings below it. After `on` it may give their platforms, separated by commas or spaces. Bindings above the first heading are global.
- An `overrides:` line lists the screens whose keys the bindings below it [take on purpose](#taking-keys-on-purpose).
- A line that starts with `#`, after any blanks, is a comment.

To check against shortcuts that the system keeps, such as Alt+Tab, list them under `[global]`.

### Shortcuts

A press is its modifiers, in any order, and then its key, joined by `+` or `-`. The presses of a sequence are separated by a space, or by a comma and a space. Each part has several spellings:

| Part | Spellings |
|-|-|
| Ctrl | `Ctrl`, `Control`, `Ctl`, `C-`, `⌃` |
| Alt | `Alt`, `Option`, `Opt`, `M-`, `A-`, `⌥` |
| Shift | `Shift`, `S-`, `⇧` |
| Cmd on a Mac, Ctrl elsewhere | `Mod`, `Primary`, `CmdOrCtrl`, `CommandOrControl` |
| Cmd on a Mac, Win elsewhere | `Super`, `Meta`, `s-` |
| Cmd, only on a Mac | `Cmd`, `Command`, `⌘` |
| Win, only on Windows and Linux | `Win`, `Windows` |
| AltGr, which is Option on a Mac and Ctrl+Alt on Windows | `AltGr`, `AltGraph` |
| A symbol | Itself, such as `K`, `?` or `ö`, or `Plus`, `Minus`, `Equal`, `Comma`, `Period`, `Slash`, `Backslash`, `Semicolon` |
| A named key | `Enter`, `Esc`, `Tab`, `Space`, `Backspace`, `Delete`, `Insert`, `Home`, `End`, `PageUp`, `PageDown`, `Left`, `Right`, `Up`, `Down`, `F1` to `F24`, and aliases such as `RET`, `PgUp`, `<f5>` or `⌫` |
| A key by its position | Its name in the layout, in brackets, such as `[KeyZ]` |

Only the one-letter modifiers are case-sensitive. A capital letter doesn't mean Shift, so `Ctrl+K` and `Ctrl+k` are the same. A symbol brings the Shift or AltGr that its key needs, so on a US layout `Mod+?` and `Mod+Shift+/` are the same. The one exception is for [layouts such as Hebrew](#which-key-a-symbol-gets). A binding that says `Cmd` can't be reached on Windows or Linux, and one that says `Win` can't be reached on a Mac.

### What to watch for

Most slips are reported with their line's number, but these may not be:

- An action's name can't start with `#`, since that line is a comment. So `#general = Mod+1` is skipped.
- `//` and `;` don't start comments. So `// Old = Mod+1` is a binding, whose action is named `// Old`.
- If you join several keymaps into one file, each should begin with `[global]`, or its first bindings fall under the last heading of the one before. None after the first should have a byte-order mark, which would be read as part of its first line.
- `Ctrl+A-Z` is Ctrl+Alt+Z, and not a range, since `A-`, `C-`, `M-` and `S-` are modifiers even after a modifier's word. Likewise, `Ctrl-C-V` is Ctrl+V.
- `⌘-, K` starts with ⌘ and Comma, since the `-` joins the two. For the other key, write `⌘Minus, K`.

The other [fine points](#fine-points) of spelling are at the end of this page.

## Taking keys on purpose

No screen has priority by itself, so a screen's binding clashes even with a global one. But a suggestion list is meant to take Enter from the editor. Say so with `overrides:`, and that's no longer a problem:

```text
screens: editor, suggest, terminal
together: editor, suggest
[editor]
New line = Enter
[suggest]
overrides: editor, global
Accept = Enter
[terminal]
overrides: global
Clear = Mod+K
[global]
Save all = Mod+K S
```

Overrides are listed between the table and the problems, with the winner first. They don't count in the problems' summary or the exit code. If that keymap is saved as `app`, then `tmp/main app --layout layouts/us.layout` prints this below its table:

```text
app:7: "Accept" (Enter) overrides "New line" (Enter) at line 4
    while suggest and editor are both active: ↩ on Mac; Enter on Windows and Linux
app:10: "Clear" (Mod+K) hides "Save all" (Mod+K S) at line 12, on purpose
    in terminal: ⌘K on Mac; Ctrl+K on Windows and Linux
2 overrides.

No problems found.
```

The list is written as in `together:`, and applies to the bindings below it, up to the next heading or `overrides:` line. A binding that overrides nothing is fine. [The fine points](#when-a-conflict-is-an-override) give the exact rule.

## Writing a layout

Each row has a key's name, and then what it types plain, with Shift, with AltGr and with both. Leave out the [named keys](#shortcuts), such as Enter. A row with only a name, such as `NumpadAdd`, can be bound by position.

```text
KeyQ       q     Q  @
Digit7     7     /  {
Backquote  none  °
```

Write `none` for a dead key or a gap. Any run of blanks separates two cells, so two tabs don't leave a column empty.

## Labels

A label names the keys to press. With `--symbols`, a press that holds Shift is labeled with the symbol in its key's Shift column, and without Shift. Here are some labels for Windows:

| Layout | Shortcut | Usual label | With `--symbols` |
|-|-|-|-|
| US | `Mod+?`, `Mod+Shift+/` or `Mod+Shift+[Slash]` | Ctrl+Shift+/ | Ctrl+? |
| French | `Mod+1` | Ctrl+Shift+& | Ctrl+1 |
| German | `Mod+°` | Ctrl+Shift+[Backquote] | Ctrl+° |
| German | `Mod+[` | Ctrl+Alt+8 | Ctrl+Alt+8, since the AltGr columns aren't used |

A press keeps its usual label if:
- it's on a named key, as in Shift+Tab;
- its key's Shift column has a letter, as in Ctrl+Shift+K, or is `none` or missing;
- the symbol would mean other keys, because [another way to type it is chosen](#which-key-a-symbol-gets), or it's a sign such as `↑` or `⌘`. So on a US layout with an extra `<` key, `Ctrl+Shift+[Comma]` is labeled `Ctrl+Shift+,` and not `Ctrl+<`.

This applies to each press of a sequence, in the table, the overrides and the problems. The shortcut in parentheses after an action's name keeps your spelling. You get the same problems and overrides, in the same order, and the same exit code.

In a problem or an override, with or without `--symbols`, a tab or a right-to-left mark that's quoted from the keymap is printed as `�`.

## What's proved and what's tested

The proofs cover the middle of the job: from shortcuts and layout rows that have been read, to the lists of problems and overrides. Two parts are only tested, and every rule below depends on them:
- **Reading the text.** That's splitting a file into lines and a list into names, and understanding a shortcut's spelling, a heading's platforms and a layout's cells. It's also only tested that a file with no mistakes is accepted.
- **Giving the answer.** That's obeying the options, writing the labels and messages, putting the lists in order, naming each entry's platforms, and the exit code.

These rules are proved for every input:
- **Lines.** Only blank lines and comments are skipped. In files that are accepted, every other keymap line with an `=` has become a binding, in order, and every other layout line a row.
- **Mistakes.** A keymap's line is reported with its number if it breaks one of the three rules under [Remarks, brackets and equals signs](#remarks-brackets-and-equals-signs). So is a line with no `=` that doesn't start with `[`, `screens:`, `together:` or `overrides:`. Reporting other mistakes, such as a screen that wasn't declared, is only tested.
- **Screens.** Two screens can be active together exactly if they're the same, one is `global`, or a `together:` line anywhere in the file names both. A binding has the screens of the last heading above it, or `global` if there's none. Only a heading changes which screens and platforms the next bindings get.
- **`overrides:` lines.** A binding has the list of the last `overrides:` line above it, unless a heading comes between them. In a keymap that's accepted, no global binding has a list, no list has one of its binding's own screens, and each screen in a list can be active with one of the binding's.
- **Modifiers.** Reordering or repeating the modifiers of a press doesn't change its keys, or the reason that it has none.
- **Keys.** On each platform that it's meant for, a binding gets the keys of its own presses, in order. A symbol gets the easiest key that types it, and one on the number pad only if no other key does. A press holds just the modifiers that were written and those that its symbol needs, with the meanings given under [Shortcuts](#shortcuts). But a letter that's a capital from A to Z in its key's Shift column holds Shift only if that was written. A binding has no keys exactly if the keyboard lacks one that it needs, and the reason for that is true.
- **The number pad.** If a press has keys on a layout with no `Numpad` rows, it has the same keys after any such rows are added, anywhere.
- **Conflicts.** On a platform, two bindings conflict exactly if their screens can be active together, and their keys are the same or one's are the start of the other's.
- **Examples.** Both bindings are live on the screens that are chosen as a conflict's example. If they meet on a pair of screens in which neither lists the other's, the example is such a pair.
- **Overrides.** On each platform, an override is always a conflict in which the winner [takes](#when-a-conflict-is-an-override) the loser, and overrides never go round in a circle. If no conflict there is a problem, then among bindings that have the same keys and can all be live together, exactly one overrides all the others. It's only tested that you get every override that you should, and that every pair in a circle is left as a clash.
- **Problems.** For the platforms that are audited, the list of problems has each conflict that isn't an override once, each unreachable binding once for each reason, and nothing else. The list of overrides has each override once, and nothing else.
- **Shifted symbols.** A press that holds Shift has a symbol for `--symbols` to show, unless one of the exceptions under [Labels](#labels) applies, and no other press has one. It's the symbol in the key's Shift column, and as a shortcut it means that key with Shift. Signs for other keys, such as `↑`, are ruled out by a check on every call, and it's only tested that this check rules out the right ones.

The proofs don't rule out a crash. Some things are checked as the program runs, and stop it if they fail: indexes and arithmetic that the compiler can't prove safe, that a conflict has screens to give as an example, and that the search for circles gets no more than 2^30 bindings or pairs.

The rest is tested in these ways:
- **Reading.** Tests read each notation, a heading's screens and platforms, and a layout's cells. On generated files, just the wrong lines have to be reported, and an action's name before ` = ` has to be read whole or reported.
- **Alternatives.** Two generated shortcuts that are joined by ` / ` or ` | ` have to be reported, and a generated sequence otherwise has to get its own presses, as under [Alternatives](#alternatives).
- **Labels.** Each label has to read back as its own presses, once a sign between two presses is given its comma. This is tried with and without `--symbols`, for every key and combination of modifiers on five layouts, and for generated sequences on generated layouts. With Turkish and Greek letters, a label must never show another key's character.
- **Screens' names.** On generated keymaps, with names of up to four words, renaming a screen has to change only its name, and an answer can name no screen but `global` and those that were declared.
- **`overrides:` lines.** On each platform, a generated keymap has to get the same pairs and the same table with and without those lines.
- **`--symbols`.** On generated keymaps, it has to change only the labels, and the same keys have to get the same label however they were spelled.
- **The whole answer.** What the command prints and its exit code are compared with a simple model's (src/model.tests). That's done on generated keymaps of up to 12 bindings, with three layouts, any choice of platforms and with or without `--symbols`, and on screens that list one another at random.
- **Size.** The built program is run on 100,000 bindings, on 100,000 screens that share their keys, and on a list and a circle of 100,000 screens.

To check all of this, run `stet prove --thorough`, and then `stet test --thorough --scripts`.

## Fine points

### The names of screens

A screen's name may have several words, as in `message list`, so only commas separate names. It's case-sensitive, and can have any character but `,`, `=` and a `#` that stands alone (see the next section). Blanks around it don't count, and a run of spaces or tabs inside it counts as one space. Only the whole name counts, so `global search` is an ordinary screen.

### Remarks, brackets and equals signs

`#`, `[` and `=` are keys too, so three rules settle what a line means. A sign *stands alone* if it has a space or a tab on each side, and something other than blanks follows it on its line.

1. A comment takes a whole line. On any other line, a `#` that stands alone is a mistake, even in the name of an action or a screen. For the key, write a comma after it, as in `Tag = #, K`.
2. A line that starts with `[`, after any blanks, is never a binding. If it has an `=`, it's a mistake, as a `screens:`, `together:` or `overrides:` line with one is. So an action's name can't start with any of those four.
3. A binding's first `=` ends the action's name, and a later `=` that stands alone is a mistake. For the key, write `Equal`, as in `Reindent = Equal K`.

A line that breaks several of these gets the first one's message. A menu label can still be `# K` or `= K`, which a keymap has to spell as above.

The rules have limits:
- A `#` or a second `=` that doesn't stand alone may still be read as a key. That's what you want in `Done = C-x #` and `Zoom = Ctrl + =`. But `Down = Ctrl+N #, next` is three presses, and `Equal == Ctrl+K` is two.
- A layout's row can't have a comment, since a `#` after a key's name is always a symbol.

### Alternatives

Each alternative needs its own line. So it's a mistake if a `/`, `|`, `,`, `+` or `-` has a blank on each side, and is a whole press, with no modifier, between two other presses. That refuses `Ctrl+Y / Ctrl+Shift+Z`, `Ctrl+K , Ctrl+C`, `Ctrl + K + C` and `C - x`.

For the key, write its word, as in `Space Slash S`, or a comma after it, as in `Space |, S`. A menu label can still be `Space / S`. A first or last press needs neither, as in `, W` and `Ctrl+K ,`, and nor does one with a modifier, as in `Ctrl + / K`.

The rule has limits. Other signs are still keys, so `Ctrl+Y ; Ctrl+Z` is three presses. And `Ctrl+Y, Ctrl+Z` is still a sequence.

### Signs that name a key

As a key, `↵` is another spelling of `Enter`, and `−` (U+2212) of `Minus`. As with `↑`, that holds even on a layout with a key that types one, so bind such a key by its position. `−` never joins a modifier to its key. Labels keep `↩` and `-`.

### Which key a symbol gets

If two keys type a symbol, only the easiest is checked: plain, then Shift, then AltGr, then both, and among equals the earliest row. The other can be bound by its position. So on a US layout with an extra `<` key, `Ctrl+<` means that key, and doesn't clash with `Ctrl+Shift+[Comma]`.

The number pad comes last. A row whose name starts with `Numpad`, in any case, is only chosen for a symbol if no other kind of row has that symbol in any column. Among such rows too, the easiest is chosen. So with the rows `Equal = +` and `NumpadAdd +`, `Mod+Plus` is `Mod+Shift+=`. The pad's key is bound and labeled by its position, as `Mod+[NumpadAdd]`.

A Hebrew layout has rows such as `KeyC ב C`, but nobody holds Shift to copy. So if the cell that's chosen for a letter is a capital from A to Z in the Shift column, the shortcut gets that key with no added Shift, and `Ctrl+C` is Ctrl+ב. Every other cell brings its modifiers, such as the `é` of the Swiss row `Semicolon ö é`.

### When a conflict is an override

- Two bindings *meet* on each pair of screens, one from each, that can be active together. On a platform, A *takes* B if they meet, A's keys are B's or the start of them, and A's list has B's screen in every pair on which they meet. So a longer sequence never takes a shorter one, and bindings that share a screen never take each other.
- If A takes B, their conflict is an override, unless B also takes A on that platform, directly or through other bindings. Nothing wins in such a circle, so A and B clash. A pair can be an override on one platform and a clash on another.
- Every other conflict is still a problem. Its example is a pair of screens in which neither binding lists the other's, if there is one, so that you can see what's missing.

An `overrides:` line is a mistake if it:
- has an `=`, or a `#` that stands alone;
- names no screen, or one that isn't `global` or declared above;
- names one of its heading's own screens;
- names a screen that can't be active with any of its heading's screens, counting `together:` lines anywhere in the file;
- is above the first heading, or under one that has `global`, since what it overrode could never be reached.

Below a heading that has a mistake, the last three aren't checked.
