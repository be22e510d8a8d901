// Runs the real main on a simulated machine. The helpers come first, and then the tests of the
// command's options and files. src/end_to_end has the other subjects, one to a file.
import server/scenarios { CommandResult, run_command, write_file }
import ./model

// Part of a US layout, with @ on AltGr+Q as a German one has it.
const usual_layout = """
  KeyC c C
  KeyE e E
  KeyK k K
  KeyN n N
  KeyQ q Q @
  KeyS s S
  KeyX x X
  Digit1 1 !
  Digit3 3 #
  Digit8 8 *
  Minus - _
  Equal = +
  BracketLeft [ \{
  Comma , <
  Slash / ?
  """

fn with_files(files: [(Str, [u8])], scene: fn()) {
  scenarios.run(main, autostart: false, files: files, scene)
}

// Runs the command once, on a machine that has just these files.
fn run(arguments: Str, files: [(Str, [u8])] = []) -> CommandResult {
  var result = CommandResult {}
  with_files(files, () => { result = run_command(arguments) })
  result
}

// Audits a keymap, in a file named app, on a layout in a file named keys.
pub fn answer(keymap: [u8], options: Str = "", layout: [u8] = usual_layout) -> CommandResult {
  run("app --layout keys {options}", [("app", keymap), ("keys", layout)])
}

// These are the three kinds of answer. Each takes all that's printed, without the last line break.
pub fn no_problems(printed: Str) -> CommandResult { CommandResult { stdout: "{printed}\n" } }

pub fn problems(printed: Str) -> CommandResult {
  CommandResult { exit_code: 1, stdout: "{printed}\n" }
}

pub fn mistakes(lines: [Text]) -> CommandResult {
  CommandResult { exit_code: 2, stderr: "{lines.join("\n")}\n" }
}

test "platforms can be chosen" with scenarios {
  expect answer("Mention = @", "-p linux -p mac -p mac") == no_problems("""
    Action   Screens  Mac  Linux
    Mention  global   ⌥Q   AltGr+Q

    No problems found.
    """)
  expect answer("Mention = @", "-p amiga").exit_code == 2
}

test "a problem on a platform that wasn't chosen doesn't count" with scenarios {
  keymap = "Copy = Mod+C\nCancel = Ctrl+C"
  expect answer(keymap, "-p mac").exit_code == 0
  expect answer(keymap, "-p linux").exit_code == 1
}

test "a second layout is refused, however it's given" with scenarios {
  spellings = ["--layout ", "--layout=", "-l ", "-l"]
  options = "{each(spellings)}keys {each(spellings)}{each("us", "keys")}"
  expect run("app {options}", [
    ("app", "Comment = Mod+/\nList = Mod+Shift+7\n"),
    ("keys", "Digit7 7 /\n"),
    ("us", "Digit7 7 &\nSlash / ?\n"),
  ]) == mistakes(["shortcuts: --layout was given twice (see --help)"])
}

test "the other options can be repeated" with scenarios {
  expect answer("Help = ?", "--symbols -p mac --symbols -p mac") == no_problems("""
    Action  Screens  Mac
    Help    global   ?

    No problems found.
    """)
}

test "an option can come before the keymap" with scenarios {
  expect run("--symbols app -l keys", [("app", "Help = ?"), ("keys", usual_layout)])
    == answer("Help = ?", "--symbols")
}

test "--symbols is in the help, and takes no value" with scenarios {
  expect run("--help").stdout.contains("--symbols  ")
  expect answer("Help = ?", "--symbols=yes").exit_code == 2
}

test "a file that's missing or isn't text is refused" with scenarios {
  expect run("app -l lost", [("app", "")])
    == mistakes([`shortcuts: "lost": no such file or folder`])
  expect answer([0xff, 0xfe]).exit_code == 2
  expect run("app", [("app", "")]).exit_code == 2
}

test "the mistakes in both files are reported, and nothing is audited" with scenarios {
  expect answer("Fine = K\nSave =\n[edtor]", layout: "KeyK k\nKeyK K") == mistakes([
    "app:2: the shortcut is missing a key",
    `app:3: "edtor" isn't in a "screens:" line above`,
    "keys:2: KeyK already has a row",
  ])
}

test "a line that isn't UTF-8 is reported with its number" with scenarios {
  expect answer(concat(["Save = K\n", [0xd6], "ffnen = Q\n"]))
    == mistakes(["app:2: the line isn't UTF-8 text"])
}

type Encoded = empty | utf8 | latin1 | cut_short

test "just the lines that aren't UTF-8 are reported, in either file" (lines: List<Encoded>)
    with scenarios {
  file = each("app", "keys")
  ending = each("\n", "\r\n", "\r")
  var contents = concat(["\u{feff}#", [0xff]]), wrong: List<Int> = [1]
  for at, line in lines {
    contents.extend(ending)
    match line {
      :empty => {}
      :utf8 => contents.extend("# é \u{fffd}")
      :latin1 => contents.extend([0xe9, ' ', 0xe9])
      :cut_short => contents.extend([0xe2, 0x8c])
    }

    if line is :latin1 | :cut_short { wrong.push(at + 2) }
  }

  result = if file == "app" { answer(contents) } else { answer("", layout: contents) }
  expect result == mistakes(wrong.map(number => "{file}:{number}: the line isn't UTF-8 text"))
}

test "a closed pipe ends the command quietly, and not with 0" with scenarios {
  with_files([("app", "Save = K"), ("keys", usual_layout)], () => {
    command = scenarios.start_command("app -l keys", has_piped_output: true)
    command.close_output()
    expect command.wait_for_exit(5s) == 141
    expect command.stderr() == ""
  })
}

fn with_keymap(text: Str, scene: fn()) {
  with_files([("app", text), ("keys", usual_layout)], scene)
}

fn expect_list(lines: [Str], findings: [model.Finding], last_line: Str) {
  expect lines.size == 2 * findings.size + 1
  for at, finding in findings {
    expect lines[2 * at] == finding.headline
    expect finding.details.has(lines[2 * at + 1])
  }

  expect lines[2 * findings.size] == last_line
}

fn expect_models_answer(
  app: model.App,
  keyboard: model.Keyboard,
  named: [model.Platform],
  has_symbols: Bool = false,
) {
  var options = named.map(platform => " -p {platform.name}").join("")
  if has_symbols { options.add(" --symbols") }
  result = run_command("app -l keys{options}")
  (cells, printed) = cells_and_problems(result.stdout)
  var lines = printed.lines()

  platforms = model.Platform.all.filter(platform => named.is_empty() or named.has(platform))
  expected = model.Run { app, keyboard, platforms, has_symbols }
  problems = expected.problems()
  overrides = expected.overrides()
  expect cells == expected.cells()
  if not overrides.is_empty() {
    count = if overrides.size == 1 { "1 override." } else { "{overrides.size} overrides." }
    (listed, some(rest)) = printed.cut_text("\n\n") else panic("a blank line ends the overrides")
    expect_list(listed.lines(), overrides, count)
    lines = rest.lines()
  }

  expect_list(lines, problems, model.summary(problems))
  expect result.exit_code == if problems.is_empty() { 0 } else { 1 }
  expect result.stderr == ""
}

test "the whole answer matches a simple model's" (
  drawn: model.Drawn,
  keyboard: model.Keyboard,
  named: model.Platforms,
) with scenarios {
  app = model.App(drawn)
  with_keymap(app.text, () => {
    write_file("keys", keyboard.rows)
    expect_models_answer(app, keyboard, [])
    expect_models_answer(app, keyboard, named)
    expect_models_answer(app, keyboard, named, has_symbols: true)
    for platform in model.Platform.all { expect_models_answer(app, keyboard, [platform]) }
  })
}

test "screens that list one another get the model's answer" (rivals: model.Rivals) with scenarios {
  app = model.App(rivals.drawn())
  with_keymap(app.text, () => {
    write_file("keys", model.Keyboard.full.rows)
    expect_models_answer(app, :full, [])
  })
}

// Lists the two line numbers of each conflict in an answer, whether it's a problem or an override.
fn pairs_told_in(stdout: Str) -> List<List<Text>> {
  stdout.lines()
    .filter_map(line => {
      (headline, other) = line.trim_suffix(", on purpose").cut_text(" at line ")
      pair: List<Text> = [headline.trim_prefix("app:").cut(':').0, try other]
      pair.sorted()
    })
    .sorted()
}

test "overrides: lines neither lose a conflict nor add one" (
  drawn: model.Drawn,
  rivals: model.Rivals,
) with scenarios {
  with_keymap("", () => {
    write_file("keys", model.Keyboard.full.rows)
    for text in [model.App(drawn).text, model.App(rivals.drawn()).text] {
      write_file("app", text)
      write_file("plain", text.replace("overrides:", "#"))
      for platform in model.Platform.all {
        told = run_command("app -l keys -p {platform.name}").stdout
        plain = run_command("plain -l keys -p {platform.name}").stdout.replace("plain:", "app:")
        expect pairs_told_in(told) == pairs_told_in(plain)
        expect cells_and_problems(told).0 == cells_and_problems(plain).0
      }
    }
  })
}

// Takes the labels out of an answer. Each conflict is left with its screens and its platforms.
fn without_labels(stdout: Str) -> List<Text> {
  (rows, findings) = cells_and_problems(stdout)
  var kept = rows.map(row => row[..2].join("  ")), has_labels = false
  for line in findings.lines() {
    if has_labels {
      platforms = model.Platform.all.filter(platform => line.contains(platform.title))
      kept.push("{line.cut(':').0}: {platforms}")
    } else {
      kept.push(line)
    }

    has_labels = line.contains(" at line ")
  }

  kept
}

test "--symbols changes only the labels" (drawn: model.Drawn, keyboard: model.Keyboard)
    with scenarios {
  with_keymap(model.App(drawn).text, () => {
    write_file("keys", keyboard.rows)
    before = run_command("app -l keys")
    after = run_command("app -l keys --symbols")
    expect after.exit_code == before.exit_code and after.stderr == ""
    expect without_labels(after.stdout) == without_labels(before.stdout)
  })
}

// There are few words, so that names often share one, and some mean something else in a keymap.
table Word | text: Str {
  message  | "message"
  capital  | "Message"
  global   | "global"
  on       | "on"
  mac      | "mac"
  keyword  | "together:"
  comment  | "#é"
}

type Name = List<Word> where 1 <= it.size <= 4

// Spells out a new name for each of the model's screens. One keeps its name if the new one is
// taken.
fn new_names(drawn: [Name; 4]) -> List<Text> {
  var names = List<Text>()
  for at, words in drawn {
    name = words.map(word => word.text).join(" ")
    names.push(if name == "global" or names.has(name) { model.screens[at] } else { name })
  }

  names
}

fn renamed(text: Str, names: [Text]) -> Text {
  var changed: Text = text
  for at, name in names { changed = changed.replace(model.screens[at], name) }
  changed
}

// Takes an answer apart into the cells of its table, without their padding, and the lines below it.
fn cells_and_problems(stdout: Str) -> (List<List<Text>>, Text) {
  (labels, some(problems)) = stdout.cut_text("\n\n") else panic("an answer starts with a table")
  cells = labels.lines().map(row => {
    row.split_text("  ").filter(cell => not cell.is_empty()).map(cell => "{cell.trim()}")
  })

  (cells, problems)
}

test "renaming screens changes only their names" (app: model.Drawn, drawn: [Name; 4])
    with scenarios {
  names = new_names(drawn)
  text = model.App(app).text
  with_keymap(text, () => {
    before = run_command("app -l keys")
    write_file("app", renamed(text, names))
    after = run_command("app -l keys")
    expect after.exit_code == before.exit_code and after.stderr == ""
    expect cells_and_problems(after.stdout) == cells_and_problems(renamed(before.stdout, names))
  })
}

// Lists the screens that an answer names, in its table and in its problems.
fn screens_named_in(stdout: Str) -> List<Text> {
  (rows, problems) = cells_and_problems(stdout)
  var named = rows[1..].flat_map(row => row[1].split_text(", ").map(name => "{name}"))
  for line in problems.lines() {
    (occasion, _) = line.cut_last(':')
    if occasion.strip_prefix("    in ") is some(name) { named.push(name) }
    if occasion.strip_prefix("    while ") is some(pair) {
      for name in pair.trim_suffix(" are both active").split_text(" and ") { named.push(name) }
    }
  }

  named
}

test "an answer only names declared screens" (app: model.Drawn, drawn: [Name; 4]) with scenarios {
  names = new_names(drawn)
  text = model.App(app).text
  with_keymap(renamed(text, names), () => {
    for name in screens_named_in(run_command("app -l keys").stdout) {
      expect name == "global" or names.has(name)
    }
  })
}
