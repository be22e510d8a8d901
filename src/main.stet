// shortcuts KEYMAP --layout FILE [--platform NAME]... [--symbols]
import cli
import io
import system
import ./audit
import ./findings
import ./keymap
import ./layout
import ./press { Platform }
import ./report { Report }
import ./source

const found_problems: u8 = 1
const bad_input: u8 = 2
const lost_output: u8 = 3

// Prints menu labels for an application's shortcuts, and lists those that clash or can't be
// reached.
data Options {
  keymap: cli.File,           // the screens and the bindings
  layout: cli.File,           // the table of what each key types
  platforms: List<Platform>,  // audit only this platform, and any others that are named
  symbols: Bool,              // show the shifted symbol in labels, as in Ctrl+? for Ctrl+Shift+/
}

Options is cli.Cli {
  keymap as "KEYMAP", layout as "-l --layout", platforms as "-p --platform"
}

fn Options.chosen_platforms(self) -> List<Platform> {
  Platform.all.filter(platform => @platforms.is_empty() or @platforms.has(platform))
}

// Returns none if the file can't be used, after saying why on standard error.
fn load<T: Owned>(file: cli.File, parse: fn(Str) -> T fails source.Invalid) -> T? {
  contents = io.read(file.path()) catch e {
    Log.line("shortcuts: {e}")
    return none
  }

  parse(source.decode(contents)) catch e {
    for mistake in e.mistakes {
      Log.line(system.unquoted_line("{file.text()}:{mistake.line}: {mistake.message}"))
    }

    return none
  }
}

fn main() -> u8 {
  options = cli.read<Options>("shortcuts", reject_repeats: true) catch e { return cli.report(e) }
  loaded = (load(options.keymap, keymap.parse), load(options.layout, layout.parse))
  (some(app), some(keyboard)) = loaded else return bad_input

  audits = options.chosen_platforms().map(platform => audit.run(app, platform, keyboard))
  overrides = findings.overrides(audits)
  problems = findings.problems(audits)
  writer = Report {
    file_name: options.keymap.text(),
    keymap: app,
    layout: keyboard,
    audits,
    label_style: if options.symbols { :symbols } else { :keys },
  }

  io.with_stdout(add => {
    add(writer.label_table())
    add("\n")
    for override in overrides { add(writer.describe_override(override)) }
    add(report.override_count(overrides))
    for problem in problems { add(writer.describe_problem(problem)) }
    add(report.summary(problems))
  }) catch e {
    return io.report(lost_output, "shortcuts: the output is incomplete: {e}")
  }

  if problems.is_empty() { 0 } else { found_problems }
}
