// Reads an application's screens and bindings. README.md describes the format.
import ./press { Platform }
import ./screens { Screens }
import ./shortcut { Stroke }
import ./source { Invalid, Line, Mistake, blanks }

// Where the bindings under one heading apply, and the screens whose keys they're meant to take.
// That list can be long, so the bindings share it.
pub data Scope {
  screens: List<Text>,
  platforms: List<Platform>,
  overrides: Frozen<Set<Text>> = Frozen.of(Set<Text>()),
}

// `written` is the shortcut as its author spelled it.
pub data Binding { line: Int, action: Text, written: Text, strokes: List<Stroke>, scope: Scope }
pub data Keymap { screens: Screens, bindings: List<Binding> }

type Reader {
  keymap: Keymap,
  declared: Set<Text>,
  scope: Scope,
  has_bad_heading: Bool = false,  // If so, `scope` is left over from an earlier one.
  lists_that_must_meet: List<OverridesLine> = [],
}

// An "overrides:" line, and the scope that it set. Each screen in its list has to be able to meet
// one of its heading's, which is only known at the end of the file.
type OverridesLine { number: Int, scope: Scope }

type BadLine { message: Text }

pub fn parse(text: Str) -> Keymap {
  spec lines = source.lines(text)

  // A line of no known form is never skipped. The keymap is refused, with that line's number.
  claim every line in lines {
    if form_of(line.text) is :unknown {
      fails Invalid { mistakes } and any mistake in mistakes { mistake.line == line.number }
    }
  }

  // Every other line with an = becomes a binding, and nothing else does.
  claim if succeeds {
    result.bindings.map(binding => binding.line)
      == lines.filter(line => form_of(line.text) is :binding).map(line => line.number)
  }

  // A binding has the screens of the last line above it that starts with [.
  claim if succeeds {
    every binding in result.bindings {
      any at in 0..lines.size {
        lines[at].number == binding.line and is_in_force(binding.scope, lines, at)
      }
    }
  }

  // It has the list of the last "overrides:" line above it, unless there's a heading in between.
  claim if succeeds {
    every binding in result.bindings {
      any at in 0..lines.size {
        lines[at].number == binding.line and has_list_in_force(binding.scope, lines, at)
      }
    }
  }

  // Its list only has other screens, which it can meet, and it isn't global if it has a list.
  claim if succeeds {
    every binding in result.bindings {
      suits_heading(binding.scope) and can_meet_all(binding.scope, result.screens)
    }
  }

  // Two screens can be together exactly if a "together:" line names both, wherever that line is.
  claim if succeeds {
    every a: Text, b: Text {
      result.screens.can_be_together(a, b)
        == (a == b
          or a == screens.global
          or b == screens.global
          or any line in lines { names_both(line.text, a, b) })
    }
  }

  var reader = Reader {
    keymap: Keymap { screens: Screens.new(), bindings: [] },
    declared: Set.of<Text>([screens.global]),
    scope: Scope { screens: [screens.global], platforms: Platform.all },
  }

  var mistakes = List<Mistake>()
  for at, line in source.lines(text) {
    invariant if mistakes.is_empty() {
      reader.keymap.bindings.map(binding => binding.line)
        == lines[..at].filter(done => form_of(done.text) is :binding).map(done => done.number)
    }

    invariant if mistakes.is_empty() {
      every a: Text, b: Text {
        reader.keymap.screens.can_be_together(a, b)
          == (a == b
            or a == screens.global
            or b == screens.global
            or any done in lines[..at] { names_both(done.text, a, b) })
      }
    }

    invariant if mistakes.is_empty() {
      is_in_force(reader.scope, lines, at) and every binding in reader.keymap.bindings {
        any done in 0..at {
          lines[done].number == binding.line and is_in_force(binding.scope, lines, done)
        }
      }
    }

    invariant if mistakes.is_empty() {
      has_list_in_force(reader.scope, lines, at) and every binding in reader.keymap.bindings {
        any done in 0..at {
          lines[done].number == binding.line and has_list_in_force(binding.scope, lines, done)
        }
      }
    }

    invariant if mistakes.is_empty() {
      not reader.has_bad_heading
        and suits_heading(reader.scope)
        and reader.will_check_list_meets(reader.scope)
        and every binding in reader.keymap.bindings {
          suits_heading(binding.scope) and reader.will_check_list_meets(binding.scope)
        }
    }

    reader.read_line(line) catch e {
      mistakes.push(Mistake { line: line.number, message: e.message })
    }
  }

  mistakes.append(reader.lists_that_never_meet())
  mistakes.sort_by(mistake => mistake.line)
  if not mistakes.is_empty() { fail Invalid { mistakes } }
  reader.keymap
}

fn Reader.read_line(edit self, line: Line) {
  claim if form_of(line.text) is :unknown { fails }
  claim if succeeds {
    @keymap.bindings.map(binding => binding.line)
      == (old @keymap.bindings).map(binding => binding.line)
        + if form_of(line.text) is :binding { [line.number] } else { [] }
  }

  claim if succeeds {
    every a: Text, b: Text {
      @keymap.screens.can_be_together(a, b)
        == ((old @keymap.screens).can_be_together(a, b) or names_both(line.text, a, b))
    }
  }

  // A binding gets the scope that's in force. Only a heading changes its screens and platforms, and
  // only that or an "overrides:" line changes its list.
  claim if form_of(line.text) is not :heading {
    @scope.screens == old @scope.screens and @scope.platforms == old @scope.platforms
  }

  claim if form_of(line.text) is not :heading | :overrides { @scope == old @scope }
  claim if succeeds and line.text.starts_with("[") {
    has_screens_of(@scope, line.text) and @scope.overrides.is_empty()
  }

  claim if succeeds and line.text.starts_with("overrides:") { has_list_of(@scope, line.text) }
  claim if succeeds {
    @keymap.bindings.map(binding => binding.scope)
      == (old @keymap.bindings).map(binding => binding.scope)
        + if form_of(line.text) is :binding { [old @scope] } else { [] }
  }

  kind = kind_of(line.text)

  // A heading counts as bad until all of it has been read.
  if kind is :heading(_) { @has_bad_heading = true }
  refuse_misplaced_signs(line.text, kind)
  match kind {
    :heading(heading) => {
      @scope = @read_heading(heading)
      @has_bad_heading = false
    }
    :screens(list) => @declared.extend(names_in(list))
    :together(list) => @read_together(list)
    :overrides(list) => @read_overrides(line.number, list)
    :binding(action, written) => @add_binding(line.number, action.trim(), written.trim())
    :unknown => fail BadLine {
      message: `expected "ACTION = SHORTCUT", "[SCREEN]", "screens:", "together:" or "overrides:"`,
    }
  }
}

// What a line sets out to be, even if it has a mistake, and the text that's still to be read.
type LineKind =
  | heading(Str)
  | screens(Str)
  | together(Str)
  | overrides(Str)
  | binding(action: Str, written: Str)
  | unknown

fn kind_of(line: Str) -> LineKind {
  if line.strip_prefix("[") is some(heading) { return :heading(heading) }
  if line.strip_prefix("screens:") is some(list) { return :screens(list) }
  if line.strip_prefix("together:") is some(list) { return :together(list) }
  if line.strip_prefix("overrides:") is some(list) { return :overrides(list) }
  if line.cut('=') is (action, some(written)) { :binding(action, written) } else { :unknown }
}

// These are README.md's three rules on remarks, brackets and equals signs, in its order.
fn refuse_misplaced_signs(line: Str, kind: LineKind) {
  if has_lone('#', line) {
    fail BadLine {
      message: "a comment takes a whole line, "
        + `and the # key can be written with a comma after it, as in "#, K"`,
    }
  }

  match kind {
    :heading(_) => if line.has('=') {
      fail BadLine { message: "a line that starts with [ is a heading, and can't have an = in it" }
    }
    :screens(_) | :together(_) | :overrides(_) => if line.has('=') {
      fail BadLine { message: "a list of screens can't have an = in it" }
    }
    // `written` isn't trimmed yet, or this would miss the second = in "Insert <= = Ctrl+K".
    :binding(_, written) => if has_lone('=', written) {
      fail BadLine { message: "a name can't have an = in it, and the = key can be written Equal" }
    }
    :unknown => {}
  }
}

fn Reader.add_binding(edit self, line: Int, action: Str, written: Str) {
  if action.is_empty() {
    fail BadLine { message: "the action needs a name before the =" }
  }

  strokes = shortcut.parse(written) catch e { fail BadLine { message: e.text() } }
  @keymap.bindings.push(Binding { line, action, written, strokes, scope: @scope })
}

fn Reader.read_together(edit self, list: Str) {
  group = @screens_in(list)
  if group.size < 2 {
    fail BadLine { message: "\"together:\" needs at least two screens" }
  }

  @keymap.screens.allow_together(group)
}

fn Reader.read_overrides(edit self, line: Int, list: Str) {
  names = @screens_in(list)
  if names.is_empty() { fail BadLine { message: "\"overrides:\" names no screen" } }
  @scope.overrides = Frozen.of(Set.of(names))
  if @has_bad_heading { return }

  if @scope.screens.has(screens.global) {
    fail BadLine {
      message: `"overrides:" needs a heading above it that doesn't have global, `
        + "or what it overrode could never be reached",
    }
  }

  if @scope.screens.first_where(screen => @scope.overrides.has(screen)) is some(own) {
    fail BadLine { message: "\"{own}\" is one of this heading's own screens" }
  }

  @lists_that_must_meet.push(OverridesLine { number: line, scope: @scope })
}

// This has to wait for the end of the file, since a "together:" line counts wherever it is.
fn Reader.lists_that_never_meet(self) -> List<Mistake> {
  claim if result.is_empty() {
    every line in @lists_that_must_meet { can_meet_all(line.scope, @keymap.screens) }
  }

  @lists_that_must_meet.filter_map(line => {
    names = line.scope.overrides.keys()
    apart = try names.first_where(name => not @keymap.screens.overlap(line.scope.screens, [name]))
    message = "\"{apart}\" can't be active with any of this heading's screens"
    Mistake { line: line.number, message }
  })
}

const word_separators = ascii_set(", \t")

// Reads what follows the [ in "[editor, find]" or "[editor] on windows, linux".
fn Reader.read_heading(self, heading: Str) -> Scope {
  // A screen's name may have a ] in it, and a platform's can't.
  (list, some(rest)) = heading.cut_last(']') else fail BadLine { message: "the heading has no ]" }
  names = @screens_in(list)
  if names.is_empty() { fail BadLine { message: "the heading names no screen" } }

  words = rest.split_in(word_separators).filter(word => not word.is_empty())
  if words.is_empty() { return Scope { screens: names, platforms: Platform.all } }
  if words[0] != "on" or words.size == 1 {
    fail BadLine { message: `only platforms can follow a heading, as in "on windows, linux"` }
  }

  var platforms = List<Platform>()
  for word in words[1..] { platforms.push_unique(platform_named(word)) }
  Scope { screens: names, platforms }
}

fn platform_named(name: Str) -> Platform {
  Platform.from_name(name.lower_ascii())
    else fail BadLine { message: "\"{name}\" isn't a platform: write mac, windows or linux" }
}

// A screen has to be declared, or a misspelled one would be a new screen that clashes with nothing.
fn Reader.screens_in(self, list: Str) -> List<Text> {
  names = names_in(list)
  if names.first_where(name => not @declared.has(name)) is some(unknown) {
    fail BadLine { message: "\"{unknown}\" isn't in a \"screens:\" line above" }
  }

  names
}

fn has_lone(sign: u8, text: [u8]) -> Bool {
  claim result == stands_alone(sign, text)

  for at in 1..text.trim_end().size - 1 {
    if text[at] == sign and blanks.has(text[at - 1]) and blanks.has(text[at + 1]) { return true }
  }

  false
}

// Splits a list of screens at its commas, and drops empty and repeated names. Each name comes back
// with one space between its words.
fn names_in(list: Str) -> List<Text> {
  var names = Set<Text>()
  for written in list.split(',') {
    name = written.trim().split_in(blanks).filter(word => not word.is_empty()).join(" ")
    if not name.is_empty() { names.add(name) }
  }

  names.into_list()
}

// The rest of this file says what the claims mean. `form_of` shares no code with `kind_of`, so that
// one slip can't change both, and a line with a misplaced sign has no known form.

spec type Form = binding | heading | screens | together | overrides | unknown

spec fn form_of(line: [u8]) -> Form {
  if stands_alone('#', line) { return :unknown }
  if line.cut('=') is (_, some(rest)) {
    if stands_alone('=', rest) { return :unknown }
    return if line.starts_with("[")
        or line.starts_with("screens:")
        or line.starts_with("together:")
        or line.starts_with("overrides:") {
      :unknown
    } else {
      :binding
    }
  }

  if line.starts_with("[") { return :heading }
  if line.starts_with("screens:") { return :screens }
  if line.starts_with("together:") { return :together }
  if line.starts_with("overrides:") { :overrides } else { :unknown }
}

// Somewhere, the sign has a space or a tab on each side, and more than blanks after it.
spec fn stands_alone(sign: u8, text: [u8]) -> Bool {
  any at in 1..text.size - 1 {
    text[at] == sign
      and text[at - 1] is ' ' | '\t'
      and text[at + 1] is ' ' | '\t'
      and any later in at + 1..text.size { not text[later].is_space() }
  }
}

// The scope has the screens of the last line before `at` that starts with [, or else is global.
spec fn is_in_force(scope: Scope, lines: [Line], at: Int) -> Bool {
  heading = last_heading(lines, at) else return scope.screens == [screens.global]
  has_screens_of(scope, lines[heading].text)
}

spec fn last_heading(lines: [Line], at: Int) -> Int? {
  claim if result is some(heading) { 0 <= heading < lines.size }

  above = try lines.get(at - 1)
  if above.text.starts_with("[") { at - 1 } else { last_heading(lines, at - 1) }
}

spec fn has_screens_of(scope: Scope, heading: Str) -> Bool {
  heading.strip_prefix("[") is some(rest) and scope.screens == names_in(rest.cut_last(']').0)
}

spec fn has_list_in_force(scope: Scope, lines: [Line], at: Int) -> Bool {
  list = last_list(lines, at) else return scope.overrides.is_empty()
  has_list_of(scope, lines[list].text)
}

// The last "overrides:" line before `at`, if no line between them starts with [.
spec fn last_list(lines: [Line], at: Int) -> Int? {
  claim if result is some(list) { 0 <= list < lines.size }

  above = try lines.get(at - 1)
  if above.text.starts_with("[") { return none }
  if above.text.starts_with("overrides:") { at - 1 } else { last_list(lines, at - 1) }
}

spec fn has_list_of(scope: Scope, line: Str) -> Bool {
  line.strip_prefix("overrides:") is some(list)
    and every name: Text { scope.overrides.has(name) == names_in(list).has(name) }
}

spec fn suits_heading(scope: Scope) -> Bool {
  every name: Text {
    if scope.overrides.has(name) {
      not scope.screens.has(name) and not scope.screens.has(screens.global)
    }
  }
}

spec fn can_meet_all(scope: Scope, app_screens: Screens) -> Bool {
  every name: Text {
    if scope.overrides.has(name) {
      any own in scope.screens { app_screens.can_be_together(own, name) }
    }
  }
}

// The scope has no list, or `lists_that_never_meet` will look at it.
spec fn Reader.will_check_list_meets(self, scope: Scope) -> Bool {
  scope.overrides.is_empty() or any line in @lists_that_must_meet { identical(line.scope, scope) }
}

spec fn names_both(line: Str, a: Text, b: Text) -> Bool {
  form_of(line) is :together
    and line.strip_prefix("together:") is some(list)
    and names_in(list).has(a)
    and names_in(list).has(b)
}
