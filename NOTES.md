# Notes

## Open questions
SPEC.md is silent on these. Each says what the program does today.

- **Does a capital letter mean Shift?** No. `Ctrl+K` and `Ctrl+k` are the same, and so are `G` and `g`.
- **Is `Cmd` the Windows key on a PC?** No. A binding that says `Cmd` can't be reached on Windows or Linux, nor one that says `Win` on a Mac. `Super` and `Meta` mean that key everywhere.
- **Does an inner screen's binding override a global one?** No. Screens have no priority, so that's a clash.
- **Do two bindings with the same name and the same keys clash?** Yes, since two screens can each have a "Close" that does something different.
- **What if two keys type the same symbol?** The shortcut gets the easiest one, and isn't checked against the other.

## Rules that must always hold
1. The order in which I write the modifiers never changes what a shortcut is.
2. A shortcut becomes the keys that really type it on my layout, and I'm told if there are none.
3. I'm told of every two bindings that have the same keys, and of every binding that is the start of a longer one, if their screens can be active together.
4. I'm never told of a conflict between screens that can't be active together, or between keys that differ.
5. Pressing what a menu label says gives the keys of its binding.
6. A line that can't be understood is reported with its number, and never skipped.
