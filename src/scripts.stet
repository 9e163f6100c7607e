// Looks for the files that a process's words name. This is the only module that may take those
// words for paths.
import file_details
import io
import system
import unix
import ./spelling { file_name, located }

// Where a process's relative paths may begin. `current` is the folder that it's in, and `pwd` is
// the variable that it began with, which is out of date unless a shell started it.
pub data Folders { current: Text?, pwd: Text? }

// Where a process's link to its folder leads. It may hide that, or have ended or lost its folder.
pub fn folder_at(link: Path) -> Text? {
  io.real_path(link.any_links()) catch _ { none }
}

// A relative path begins at the current folder if the file is there. Otherwise the process may have
// moved since it was given that path.
pub fn Folders.locate(self, path: Str) -> Text {
  by_pwd = located(path, @pwd)
  folder = @current else return by_pwd
  here = located(path, folder)
  if here == by_pwd or details_of(here) is none { return by_pwd }

  // A folder that was reached through a link keeps that name.
  is_linked = @pwd is some(pwd) and is_same(pwd, folder) and is_same(by_pwd, here)
  if is_linked { by_pwd } else { here }
}

// The kernel reads no more of a #! line than this, and keeps no more of a name.
const longest_line = 256
const longest_name = 15

// Which of a command line's words is a script that was started through its #! line, if any is.
// `short_name` is the kernel's name for the process.
pub fn started_script(words: [Text], short_name: Str, folders: Folders) -> Int? {
  // The kernel names the process after it, unless `env` has since started the interpreter. That can
  // be a script too.
  var at = words.find_where(word => is_named_after(short_name, word)) else 0
  for next in at + 1..words.size {
    command = words[at..next].join(" ")
    if command.size > longest_line { break }
    if first_line_of(folders.locate(words[next])) is some(line) and runs(line, command) {
      at = next
    }
  }

  if at == 0 { none } else { at }
}

fn is_named_after(short_name: Str, path: Str) -> Bool {
  if short_name.size < longest_name { return file_name(path) == short_name }

  // It may have been cut in the middle of a character.
  file_name(path).starts_with(short_name.trim_suffix("\u{FFFD}"))
}

// Whether the line ends with the command, whichever folder its program is in.
fn runs(line: Str, command: Str) -> Bool {
  wanted = plain_words(command)
  given = plain_words(line)
  ending = given.last_items(wanted.size)
  ending.size == wanted.size
    and wanted.size > 0
    and file_name(ending[0]) == file_name(wanted[0])
    and ending[1..] == wanted[1..]
}

fn plain_words(text: Str) -> List<Text> {
  text.words().map(word => word.replace("\"", "").replace("'", ""))
}

// What follows the #!, if it's a file that can be started and has one.
fn first_line_of(path: Str) -> Text? {
  details = try details_of(path)
  if details.kind is not :file or (details.mode & 0o111) == 0 { return none }
  var start = List<u8>()
  _ = file_details.open_regular_file(system.any_path(path))
      .read_with(max_bytes: longest_line, chunk => start.extend(chunk)) catch _ {
    return none
  }

  (try start.cut('\n').0.strip_prefix("#!")).utf8_lossy()
}

// Any word of a command line is tried as a path, so no failure is a reason to stop a trial.
fn details_of(path: Str) -> unix.Metadata? {
  if not path.starts_with("/") { return none }
  file_details.metadata(system.any_path(path), follow: true) catch _ { none }
}

fn is_same(one: Str, other: Str) -> Bool {
  details_of(one) is some(first)
    and details_of(other) is some(second)
    and first.is_same_file(second)
}
