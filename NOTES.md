# Notes

## Rules that must always hold
1. The order in which I write the modifiers never changes what a shortcut is.
2. A shortcut becomes the keys that really type it on my layout, and I'm told if there are none. The one exception is a letter from A to Z that's a capital in the Shift column of the key that's chosen for it. Its press holds Shift only if I wrote Shift.
3. If my layout has no `Numpad` rows, adding some, anywhere, never changes the keys of a shortcut that had keys.
4. I'm told of every two bindings that have the same keys, and of every binding that is the start of a longer one, if their screens can be active together. I'm never told of a conflict between screens that can't be, or between keys that differ.
5. On each platform, every conflict that I'd be told of without my `overrides:` lines is told exactly once with them, as a problem or as an override, and nothing else is.
6. If there are no problems, then whichever screens are active together, among the live bindings with the same keys exactly one overrides all the others.
7. Pressing what a menu label says gives the keys of its binding, so `--symbols` never shows a symbol that would mean other keys.
8. Two bindings with the same keys on a platform have the same label there, however they were spelled.
9. `--symbols` changes nothing but the labels and the table's padding. I'm told of the same problems and overrides, in the same order, with the same exit code.
10. A line that can't be understood is reported with its number, and never skipped. So is each of these:
    - a binding, a heading, or a `screens:`, `together:` or `overrides:` line with ` # ` and any words added to its end, whatever the words are;
    - a line that starts with `[`, unless it sets the screens of the bindings below it;
    - a line on which I join two shortcuts with ` / ` or ` | `.
11. Renaming a screen all through my keymap, to any allowed name that no other screen has, changes nothing in the answer but that name and the table's padding, however many words the name has.
12. I'm never told about a screen that I didn't declare, other than `global`, except to be told that it's a mistake.

## Other rules

### Reading the files
- A line in either file ends with LF, CR LF or a CR by itself. Unicode's other line separators don't end one.
- The names of keys and platforms in the files aren't case-sensitive.
- A heading's list of screens ends at its last `]`, so a name may have brackets. A no-break space is part of a word.
- Empty and repeated names in a list are dropped.

### Mistakes
- If either file has a mistake, all the mistakes are listed and nothing is audited. But a file that isn't UTF-8 only gets the number of each line that isn't, and its other mistakes aren't looked for.
- A `screens:` line with a mistake declares nothing, and a `together:` line with one puts nothing together. So the lines that need them are reported too.
- Any line that starts with `[` and is reported counts as a heading with a mistake, up to the next heading.
- A shortcut with several mistakes gets the message of the leftmost.

### Shortcuts and keys
- The `+` or `-` after a modifier's word or glyph may have blanks around it, as in `⌘ + K`. A blank that's only after it ends the press, so `Ctrl+ K` is missing a key, and `⌘+ K` is ⌘ with Plus, and then K.
- `DEL` in capitals is refused, with or without brackets, since it's Backspace in Emacs and Delete elsewhere. `Del` is Delete.
- A modifier counts once, with no warning, however many times it's written or needed by the symbol. So `Shift+/` is the same as `/` on a German layout. On Windows, so are `Ctrl+@` and `@`, and `Mod+Ctrl+F` is Ctrl+F.
- `I` and `İ` mean the `i` key on every layout, even a Turkish one, whose key marked I types `ı`. Write `ı` for that one.
- A Latin letter is unreachable on a layout without it, such as Russian. Bind the position, as in `Ctrl+[KeyC]`.
- A Mac has no Insert key. On Linux, a layout with no AltGr symbols has no AltGr key.
- One layout serves every platform in a run. Apple's non-US layouts put some symbols elsewhere, so audit those with their own table and `--platform mac`.

### Labels
- A key that types nothing by itself, or whose symbol would mean another key, is labeled by position. A letter is shown as a capital unless that could be taken for another key, as with Turkish `i` and `ı`.
- For `--symbols`, a letter is whatever Unicode calls one, in any script. So `µ` and `º` are letters, and a vowel sign or an accent by itself isn't.

### Problems and overrides
- Two bindings with the same name and the same keys clash, since two screens can each have a "Close" that does something different.
- A sequence that's hidden is reported as hidden, and not also as unreachable. A binding that has no keys conflicts with nothing.
- A keymap with no bindings has no problems.
- A conflict is reported for each pair of bindings, once for all its platforms, with one example of the screens on which it happens. If it's an override on some platforms and a clash on others, it's in both lists, each time with its own platforms.
- An unreachable binding is reported once for each reason, and on each platform that's a reason for its first press that has no keys.
- Platforms that have the same label are named together. So with `--symbols`, `⇧8 on Mac; Shift+8 on Windows and Linux` becomes `* on Mac, Windows and Linux`.
- Problems are in the order of their first binding's line, and overrides in that of the winner's, and then both go by the other's line. The count of each list has commas from 1,000 up.
- A screen's name is printed with one space between its words, in the table, in problems and in mistakes.
