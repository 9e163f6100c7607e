// Names the program that a process runs, which is the stage that its memory is counted under.

// The stages of an importer are often scripts. Under their interpreter's name they'd all be one.
const interpreters: List<Text> = [
  "sh", "ash", "dash", "bash", "zsh", "python", "pypy", "perl", "ruby", "node", "lua", "luajit",
  "php", "java",
]

const script_endings: List<Text> = [
  ".sh", ".py", ".pl", ".rb", ".js", ".mjs", ".lua", ".php", ".jar",
]

// `program` is the name of its file, and `arguments` leaves out the program's own name.
pub fn name_of(program: Str, arguments: [Text]) -> Text {
  if not is_interpreter(program) { return program }
  file_name(script_in(arguments) else program)
}

fn file_name(path: Str) -> Str { path.cut_last('/').1 else path }

// The name may end with a version, as in python3.11.
fn is_interpreter(program: Str) -> Bool {
  interpreters.any(name => {
    program.strip_prefix(name) is some(version) and version.bytes.all(c => c is '0'..='9' | '.')
  })
}

// After an option, only a script's ending tells it from that option's value, from inline code or
// from the extract, whose name would make a different stage in every trial.
fn script_in(arguments: [Text]) -> Str? {
  first = try arguments.first()
  if not first.starts_with("-") { return first }

  for at, argument in arguments {
    if argument == "-m" and at + 1 < arguments.size { return arguments[at + 1] }
    if argument == "-c" { return none }
    if not argument.starts_with("-") and script_endings.any(ending => argument.ends_with(ending)) {
      return argument
    }
  }

  none
}
