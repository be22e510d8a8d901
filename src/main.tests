// These tests run the real main on a simulated machine.
import server/scenarios { CommandResult, run_command, write_file }

const layout_table = "KeyK k K\nKeyC c C\nKeyQ q Q @\nSlash / ?\n"

fn with_keymap(text: Str, scene: fn()) {
  scenarios.run(main, autostart: false, files: [("app", text), ("keys", layout_table)], scene)
}

test "each binding gets a label for each platform" with scenarios {
  text = """
    screens: editor, find
    Help = Mod+?
    [editor, find] on windows, linux
    Comment = C-k C-c
    """
  with_keymap(text, () => {
    expect run_command("app --layout keys") == CommandResult {
      stdout: """
        Action   Screens       Mac  Windows        Linux
        Help     global        ⇧⌘/  Ctrl+Shift+/   Ctrl+Shift+/
        Comment  editor, find  n/a  Ctrl+K Ctrl+C  Ctrl+K Ctrl+C

        """,
    }
  })
}

test "platforms can be chosen" with scenarios {
  with_keymap("Mention = @", () => {
    expect run_command("app -l keys -p linux -p mac -p mac").stdout
      .starts_with("Action   Screens  Mac  Linux\nMention  global   ⌥Q   AltGr+Q\n")
    expect run_command("app -l keys -p amiga").exit_code == 2
  })
}

test "the mistakes in both files are reported, and nothing is audited" with scenarios {
  with_keymap("Fine = K\nSave =\n[edtor]", () => {
    write_file("bad", "KeyK k\nKeyK K")
    expect run_command("app -l bad") == CommandResult {
      exit_code: 2,
      stderr: """
        app:2: the shortcut is missing a key
        app:3: "edtor" isn't in a "screens:" line above
        bad:2: KeyK already has a row

        """,
    }
  })
}

test "a file that's missing or isn't text is refused" with scenarios {
  with_keymap("", () => {
    expect run_command("app -l lost")
      == CommandResult { exit_code: 2, stderr: "shortcuts: \"lost\": no such file or folder\n" }
    write_file("binary", [0xff, 0xfe])
    expect run_command("binary -l keys").exit_code == 2
    expect run_command("app").exit_code == 2
  })
}
