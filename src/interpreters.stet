// Reads an interpreter's command line, to find the script or module that it was given.

// The script is the first word that's neither an option nor an option's value. These options are
// letters, which can be run together as in -euo:
// - `inline`: the code is on the command line or the standard input, so there's no script.
// - `valued`: its value is the rest of the word, or else the next word.
// - `joined`: any value is the rest of the word.
pub table Interpreter | programs: Str          | inline: Str | valued: Str | joined: Str {
  shell               | "sh ash dash bash zsh" | "cs"        | "oO"        | ""
  python              | "python pypy"          | "c"         | "WX"        | ""
  perl                | "perl"                 | "eE"        | "I"         | "CDFMVdimx"
  ruby                | "ruby"                 | "e"         | "CEIr"      | "FKWix"
  node                | "node nodejs"          | "ep"        | "Cr"        | ""
  lua                 | "lua luajit"           | ""          | "ejl"       | "O"
  php                 | "php"                  | "BERr"      | "cdz"       | ""
  java                | "java"                 | ""          | ""          | ""
}

// These options are whole words.
const inline_options: List<Text> = ["-", "--eval", "--print"]

const valued_options: List<Text> = [
  "--rcfile", "--init-file", "--check-hash-based-pycs", "--enable", "--disable", "--encoding",
  "--require", "--import", "--loader", "--experimental-loader", "--conditions", "--env-file",
  "--title", "--define", "--php-ini", "-cp", "-classpath", "--class-path", "-p", "--module-path",
  "--add-modules", "--add-opens", "--add-exports", "--add-reads", "--enable-native-access",
  "--patch-module", "--source",
]

pub fn named(program: Str) -> Interpreter? {
  Interpreter.all.first_where(each => each.is_named(program))
}

// The name may end with a version, as in python3.11.
fn Interpreter.is_named(self, program: Str) -> Bool {
  @programs.words().any(name => {
    program.strip_prefix(name) is some(version) and version.bytes.all(c => c is '0'..='9' | '.')
  })
}

// A Java class counts as a module.
pub type Script = file(Str) | module(Str)

// Returns none if its code is inline, or on the standard input.
pub fn Interpreter.script_in(self, arguments: [Text]) -> Script? {
  var at = 0
  loop {
    word = try arguments.get(at)
    if not word.starts_with("-") and not word.starts_with("+") {
      is_class = self is :java and not word.ends_with(".jar") and not word.ends_with(".java")
      return if is_class { :module(word) } else { :file(word) }
    }

    match @meaning_of(word) {
      :flag => at += 1
      :takes_value => at += 2
      :inline_code => return none
      :module_named("") => return :module(try arguments.get(at + 1))
      :module_named(name) => return :module(name)
    }
  }
}

type Meaning = flag | takes_value | inline_code | module_named(Str)

fn Interpreter.meaning_of(self, option: Str) -> Meaning {
  if inline_options.has(option) { return :inline_code }
  if option.starts_with("--") or self is :java {
    return if valued_options.has(option) { :takes_value } else { :flag }
  }

  for at, letter in option.bytes {
    is_last = at + 1 == option.size
    if @inline.has(letter) { return :inline_code }
    if @valued.has(letter) and is_last { return :takes_value }
    if @valued.has(letter) or @joined.has(letter) { break }
    if self is :python and letter == 'm' { return :module_named(option[at + 1..]) }
  }

  :flag
}
