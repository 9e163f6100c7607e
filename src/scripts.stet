// Finds the file that a process runs, where its command line alone doesn't say. This is the only
// module that may take a process's words for paths.
import file_details
import io
import system
import unix
import ./programs { file_name }

// `words` is its command line, and `short_name` is the kernel's name for it. `executable` is a
// path, or else just its file's name. `folder` is the one that it's in, and `pwd` is the variable
// that it began with, which is out of date unless a shell started it.
pub data Command {
  executable: Text,
  words: List<Text>,
  short_name: Text,
  folder: Text?,
  pwd: Text?,
}

// Where a process's link to its folder leads. It may hide that, or have ended or lost its folder.
pub fn folder_at(link: Path) -> Text? {
  io.real_path(link.any_links()) catch _ { none }
}

pub fn Command.stage(self) -> Text {
  if @script() is some(path) { return @find(folder => programs.located(path, folder)) }
  @find(folder => programs.name_of(@executable, @words[1..], folder))
}

// A relative path begins at its folder if the file is there. Otherwise it may have moved since it
// was given that path.
fn Command.find(self, path_from: fn(Str?) -> Text) -> Text {
  by_pwd = path_from(@pwd)
  folder = @folder else return by_pwd
  here = path_from(folder)
  if here == by_pwd or details_of(here) is none { return by_pwd }

  // A folder that was reached through a link keeps that name.
  is_linked = @pwd is some(pwd) and is_same(pwd, folder) and is_same(by_pwd, here)
  if is_linked { by_pwd } else { here }
}

// The kernel reads no more of a #! line than this, and keeps no more of a name.
const longest_line = 256
const longest_name = 15

// The script that was started through its #! line, if any was.
fn Command.script(self) -> Str? {
  // The kernel names the process after it, unless `env` has since started the interpreter. That can
  // be a script too.
  var at = @words.find_where(word => @is_named_after(word)) else 0
  for next in at + 1..@words.size {
    command = @words[at..next].join(" ")
    if command.size > longest_line { break }
    path = @find(folder => programs.located(@words[next], folder))
    if first_line_of(path) is some(line) and runs(line, command) { at = next }
  }

  if at == 0 { none } else { @words[at] }
}

fn Command.is_named_after(self, path: Str) -> Bool {
  if @short_name.size < longest_name { return file_name(path) == @short_name }

  // It may have been cut in the middle of a character.
  file_name(path).starts_with(@short_name.trim_suffix("\u{FFFD}"))
}

// Whether the line ends with the command, whichever folder its program is in.
fn runs(line: Str, command: Str) -> Bool {
  wanted = plain_words(command)
  given = plain_words(line)
  ending = given.last_items(wanted.size)
  ending.size == wanted.size
    and wanted.size > 0
    and file_name(ending[0]) == file_name(wanted[0])
    and ending[1..] == wanted[1..]
}

fn plain_words(text: Str) -> List<Text> {
  text.words().map(word => word.replace("\"", "").replace("'", ""))
}

// What follows the #!, if it's a file that can be started and has one.
fn first_line_of(path: Str) -> Text? {
  details = try details_of(path)
  if details.kind is not :file or (details.mode & 0o111) == 0 { return none }
  var start = List<u8>()
  _ = file_details.open_regular_file(system.any_path(path))
      .read_with(max_bytes: longest_line, chunk => start.extend(chunk)) catch _ {
    return none
  }

  (try start.cut('\n').0.strip_prefix("#!")).utf8_lossy()
}

// Any word of a command line is tried as a path, so no failure is a reason to stop a trial.
fn details_of(path: Str) -> unix.Metadata? {
  if not path.starts_with("/") { return none }
  file_details.metadata(system.any_path(path), follow: true) catch _ { none }
}

fn is_same(one: Str, other: Str) -> Bool {
  details_of(one) is some(first)
    and details_of(other) is some(second)
    and first.is_same_file(second)
}
