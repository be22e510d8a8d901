# Reviews

## 2027-01-07, at 12d7993

**No bug found.**

### What I tried
- 3,600 random keymaps against a separate model written from README.md, with mixed spellings, sequences, platforms, `together:` and `overrides:` lines, on the three layouts and on random ones. The problems, overrides and exit codes all matched. `--symbols` kept them and their order, and two bindings shared a label exactly if they had the same keys.
- Every sequence of two presses of a layout's keys, plain or with Shift, Mod or both, on the three layouts, for Mac and Windows. Each label read back as its own keys, with and without `--symbols`.
- About 70 odd shortcuts; Hebrew, Turkish, Greek, Georgian and Devanagari keys; control characters, Unicode spaces, byte-order marks and mixed line endings.
- Bad and repeated options, swapped files, a folder, a link, pipes as files, and a closed output.
- Size. 100,000 bindings with `--symbols` took 1 s, and 1,000 copies of one binding (499,500 clashes) under 1 s. The slowest was two headings of 1,000 screens each, apart but with the same 1,000 shortcuts: 14 s, against 0.4 s for 300 of each. I don't think that a real keymap is like that.

### For the owner to decide
Each of these follows README.md or NOTES.md, or isn't settled by them, but could mislead a user. The likeliest come first.

1. **A layout with a number pad hides clashes, and undoes `--symbols`.** With the rows `Equal = +` and `NumpadAdd +`, `Mod+Plus` means only the pad's key. So it doesn't clash with `Mod+Shift+=`, which `--symbols` labels Ctrl+Shift+= and not Ctrl++. On a French layout with `Numpad1 1`, `Mod+Shift+[Digit1]` stays Ctrl+Shift+&. This is NOTES.md's open question, but it takes only an ordinary full-size keyboard. Should every key that types a symbol be checked, or should README.md say to list the pad's keys by name only?
2. **Punctuation between blanks is read as a press.** `Redo = Ctrl+Y / Ctrl+Shift+Z` is three presses, so beside `Zen = Ctrl+Shift+Z` the answer is "No problems found". `Ctrl+K , Ctrl+C`, `Ctrl + K + C` and `C - x` are three presses too, and README.md's own `Equal == Ctrl+K` doesn't clash with `Kill = Ctrl+K`. Only the labels show it. Should these be refused, as a `#` that stands alone is?
3. **After a glyph, `-,` and `+,` mean the comma key.** `⌘- K` starts with ⌘ and Minus, but `⌘-, K` starts with ⌘ and Comma. So it's reported as hidden by `⌘,`, and not by `⌘-`. README.md allows both readings. Should it be refused, as `DEL` is?
4. **A letter that's only in the Shift column brings Shift.** A Hebrew layout has rows such as `KeyC ב C`. There `Ctrl+C` is labeled Ctrl+Shift+ב, and clashes with `Ctrl+Shift+C`. Should it be unreachable, as on a Russian layout, or mean the key without Shift?
5. **A modifier that's needed twice counts once, with no warning.** On Windows, `Mod+Ctrl+F` is Ctrl+F. On a German layout `Ctrl+Shift+/` is `Ctrl+/`, and on Windows `Ctrl+Alt+Q` is how `@` is typed, yet binding it is no problem. Should any of these be reported?
6. **A slip in a layout's row can go unnoticed.** In a table pasted from a spreadsheet, `Backquote`, two tabs and `°` puts `°` in the plain column. A remark of one-character words, as in `Digit3 3 # x`, is read as symbols.
7. **A second `--layout` silently replaces the first,** though a second `--platform` adds to the first. Someone who names two layouts may think that both were audited.
8. **A comment can become a binding.** If two keymaps with byte-order marks are joined, and the second starts with `# Old = a`, that's an action named "# Old". `// Old = a` and `; Old = a` are bindings too.
