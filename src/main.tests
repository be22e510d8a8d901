// Runs the real main on a simulated machine. The helpers come first, and then the tests of the
// command's options and files. src/end_to_end has the other subjects, one to a file.
import server/scenarios { CommandResult, run_command }

// Part of a US layout, with @ on AltGr+Q as a German one has it.
const usual_layout = """
  KeyC c C
  KeyE e E
  KeyK k K
  KeyN n N
  KeyQ q Q @
  KeyS s S
  KeyX x X
  Digit1 1 !
  Digit3 3 #
  Digit8 8 *
  Minus - _
  Equal = +
  BracketLeft [ \{
  Comma , <
  Slash / ?
  """

fn with_files(files: [(Str, [u8])], scene: fn()) {
  scenarios.run(main, autostart: false, files: files, scene)
}

// Runs the command once, on a machine that has just these files.
fn run(arguments: Str, files: [(Str, [u8])] = []) -> CommandResult {
  var result = CommandResult {}
  with_files(files, () => { result = run_command(arguments) })
  result
}

// Audits a keymap, in a file named app, on a layout in a file named keys.
pub fn answer(keymap: [u8], options: Str = "", layout: [u8] = usual_layout) -> CommandResult {
  run("app --layout keys {options}", [("app", keymap), ("keys", layout)])
}

// These are the three kinds of answer. Each takes all that's printed, without the last line break.
pub fn no_problems(printed: Str) -> CommandResult { CommandResult { stdout: "{printed}\n" } }

pub fn problems(printed: Str) -> CommandResult {
  CommandResult { exit_code: 1, stdout: "{printed}\n" }
}

pub fn mistakes(lines: [Text]) -> CommandResult {
  CommandResult { exit_code: 2, stderr: "{lines.join("\n")}\n" }
}

test "platforms can be chosen" with scenarios {
  expect answer("Mention = @", "-p linux -p mac -p mac") == no_problems("""
    Action   Screens  Mac  Linux
    Mention  global   ⌥Q   AltGr+Q

    No problems found.
    """)
  expect answer("Mention = @", "-p amiga").exit_code == 2
}

test "a problem on a platform that wasn't chosen doesn't count" with scenarios {
  keymap = "Copy = Mod+C\nCancel = Ctrl+C"
  expect answer(keymap, "-p mac").exit_code == 0
  expect answer(keymap, "-p linux").exit_code == 1
}

test "a second layout is refused, however it's given" with scenarios {
  spellings = ["--layout ", "--layout=", "-l ", "-l"]
  options = "{each(spellings)}keys {each(spellings)}{each("us", "keys")}"
  expect run("app {options}", [
    ("app", "Comment = Mod+/\nList = Mod+Shift+7\n"),
    ("keys", "Digit7 7 /\n"),
    ("us", "Digit7 7 &\nSlash / ?\n"),
  ]) == mistakes(["shortcuts: --layout was given twice (see --help)"])
}

test "the other options can be repeated" with scenarios {
  expect answer("Help = ?", "--symbols -p mac --symbols -p mac") == no_problems("""
    Action  Screens  Mac
    Help    global   ?

    No problems found.
    """)
}

test "an option can come before the keymap" with scenarios {
  expect run("--symbols app -l keys", [("app", "Help = ?"), ("keys", usual_layout)])
    == answer("Help = ?", "--symbols")
}

test "--symbols is in the help, and takes no value" with scenarios {
  expect run("--help").stdout.contains("--symbols  ")
  expect answer("Help = ?", "--symbols=yes").exit_code == 2
}

test "a file that's missing or isn't text is refused" with scenarios {
  expect run("app -l lost", [("app", "")])
    == mistakes([`shortcuts: "lost": no such file or folder`])
  expect answer([0xff, 0xfe]).exit_code == 2
  expect run("app", [("app", "")]).exit_code == 2
}

test "the mistakes in both files are reported, and nothing is audited" with scenarios {
  expect answer("Fine = K\nSave =\n[edtor]", layout: "KeyK k\nKeyK K") == mistakes([
    "app:2: the shortcut is missing a key",
    `app:3: "edtor" isn't in a "screens:" line above`,
    "keys:2: KeyK already has a row",
  ])
}

test "both files are reported for DEL and a row that's repeated in another case" with scenarios {
  expect answer("Kill word = M-DEL\n", layout: "KeyK k K\nkeyk x X\n") == mistakes([
    "app:1: DEL is Backspace in Emacs and Delete elsewhere, so write one of those",
    "keys:2: keyk already has a row",
  ])
}

test "a line that isn't UTF-8 is reported with its number" with scenarios {
  expect answer(concat(["Save = K\n", [0xd6], "ffnen = Q\n"]))
    == mistakes(["app:2: the line isn't UTF-8 text"])
}

type Encoded = empty | utf8 | latin1 | cut_short

test "just the lines that aren't UTF-8 are reported, in either file" (lines: List<Encoded>)
    with scenarios {
  file = each("app", "keys")
  ending = each("\n", "\r\n", "\r")
  var contents = concat(["\u{feff}#", [0xff]]), wrong: List<Int> = [1]
  for at, line in lines {
    contents.extend(ending)
    match line {
      :empty => {}
      :utf8 => contents.extend("# é \u{fffd}")
      :latin1 => contents.extend([0xe9, ' ', 0xe9])
      :cut_short => contents.extend([0xe2, 0x8c])
    }

    if line is :latin1 | :cut_short { wrong.push(at + 2) }
  }

  result = if file == "app" { answer(contents) } else { answer("", layout: contents) }
  expect result == mistakes(wrong.map(number => "{file}:{number}: the line isn't UTF-8 text"))
}

test "a closed pipe ends the command quietly, and not with 0" with scenarios {
  with_files([("app", "Save = K"), ("keys", usual_layout)], () => {
    command = scenarios.start_command("app -l keys", has_piped_output: true)
    command.close_output()
    expect command.wait_for_exit(5s) == 141
    expect command.stderr() == ""
  })
}
