import file_details
import io
import system { FakeDisk }

with Fs, Disk, FileInfo, FileControl = FakeDisk.new()

// The stage of a process whose folder can't be seen.
fn name_of(executable: Str, rest: [Text], pwd: Str? = none) -> Text {
  words: List<Text> = [executable]
  folders = Folders { current: none, pwd }
  Command { executable, words: words + rest, short_name: file_name(executable), folders }.stage()
}

test name_of {
  "osm2pgsql", ["--style", "flex.lua"]              => "osm2pgsql"
  "nodes", ["town.pbf"]                             => "nodes"
  "dash", ["./import", "town.pbf"]                  => "import"
  "dash", ["-c", "cd maps && ./import.sh"]          => "dash"
  "python3.11", ["-u", "bin/ways.py", "town.pbf"]   => "bin/ways.py"
  "python3.11", ["-m", "maps.ways", "town.pbf"]     => "maps.ways"
  "python3.11", ["-", "town.pbf"]                   => "python3.11"
  "perl", ["-ne", "print", "town.osm"]              => "perl"
  "java", ["-Xmx8g", "-jar", "planetiler.jar"]      => "planetiler.jar"
  "perl", ["-w", "./read-nodes", "town.pbf"]        => "read-nodes"
  "python3.11", ["-u", "./join-ways", "town.pbf"]   => "join-ways"
  "dash", ["-e", "./import", "--style", "flex.lua"] => "import"
  "dash", ["-e", "./import", "-m", "town.pbf"]      => "import"
  "bash", ["-ec", "cd town && ./import.sh"]         => "bash"
  "java", ["-cp", "maps.jar", "maps.Ways", "town.pbf"] => "maps.Ways"
  "python3.11", ["-ummaps.ways", "town.pbf"]        => "maps.ways"
  "bash", []                                        => "bash"
}

// Options from each interpreter's manual, and ways to give it code without a script.
table Manual | program: Str | options: Str                                     | inline: Str {
  bash       | "bash"       | "-e,-eux,-euo pipefail,+o posix,-O extglob,--norc,--rcfile rc.sh" | "-c,-ec,-s"
  python     | "python3.11" | "-u,-sB,-OO,-W error,-Wmodule,-X utf8,-uX importtime" | "-c,-uc,-"
  perl       | "perl"       | "-w,-wT,-Mfeature=say,-I lib,-Ihere,-i.save,-CE" | "-e,-lane,-E"
  ruby       | "ruby3.1"    | "-w,-r ./setup.rb,-rset,-I lib,-W:no-deprecated,--yjit" | "-e,-ne"
  node       | "node"       | "--max-old-space-size=8192,--expose-gc,-r ./env.js,--import tsx" | "-e,-p,--eval"
  lua        | "lua5.4"     | "-W,-l lpeg,-e debug=true"                       | "-"
  php        | "php8.2"     | "-n,-d memory_limit=-1,-derror_reporting=0,-c php.ini" | "-r,-R"
  java       | "java"       | "-Xmx8g,-server,-ea,-cp maps.jar,--add-opens java.base/java.nio=ALL-UNNAMED" | ""
}

// Arguments for the script, which look like things that an interpreter knows.
const arguments: List<Text> = ["town.pbf", "-m", "-c", "-e", "--", "flex.lua", "other.py", "-"]

test "a script is named after itself, whatever options come before it and arguments after" (
  manual: Manual,
  before: List<u8>,
  after: List<u8>,
) {
  known = manual.options.split(',').list()
  options: List<Text> =
    before.flat_map(pick => known[pick % known.size].words().map(word => copy word))
  rest = after.map(pick => arguments[pick % arguments.size])
  for script in ["import", "ways.py"] {
    expect name_of(manual.program, options + [script] + rest) == script
  }

  for inline in manual.inline.split(',') {
    if inline.is_empty() { continue }
    expect name_of(manual.program, options + [inline, "run ./import.sh"] + rest) == manual.program
  }
}

test "a script's path begins at PWD if that's all that is known, and a module has none" {
  expect name_of("/bin/python3", ["../steps/./ways/"], "/maps/job") == "/maps/steps/ways"
  expect name_of("/bin/java", ["-jar", "ways.jar"], "/maps") == "/maps/ways.jar"
  expect name_of("/bin/python3", ["-m", "ways"], "/maps") == "ways"
  expect name_of("/bin/java", ["Ways"], "/maps") == "Ways"
  expect name_of("/bin/sh", ["../../import"]) == "../../import"
}

fn install(path: Path, line: Str) {
  for folder in ["nodes", "ways"] { io.make_folders("/maps/{folder}") }
  io.save(path, "{line}\n")
  file_details.chmod(path, 0o755)
}

fn command(line: Str, folder: Str = "/maps", pwd: Str = "/maps") -> Command {
  words: List<Text> = line.words().map(word => copy word)
  Command {
    executable: words[0],
    words,
    short_name: file_name(words[0]),
    folders: Folders { current: folder, pwd },
  }
}

test "a program that's only given a script isn't named after it" {
  install("/maps/step", "#!/usr/bin/env python3")
  expect command("cat ./step").stage() == "cat"
  expect command("timeout 9 python3 ./step").stage() == "timeout"
  expect command("python3 driver.py ./step").stage() == "/maps/driver.py"
  expect command("./nodes nodes").stage() == "/maps/nodes"
}

test "an interpreter that env starts can be a script, or have quoted options" {
  install("/maps/runner", "#!/bin/sh")
  install("/maps/step", "#!/usr/bin/env runner")
  expect Command { ..command("/bin/sh /maps/runner ./step"), short_name: "runner" }.stage()
    == "/maps/step"

  install("/maps/step", "#!/usr/bin/env -S awk -F ';' -f")
  expect command("awk -F ; -f ./step town.pbf").stage() == "/maps/step"
}

test "a script that's gone is known by the kernel's name for it" {
  short_name = "überlängen-ki".bytes[..15].utf8_lossy()
  expect Command { ..command("tclsh ./überlängen-kit"), short_name }.stage()
    == "/maps/überlängen-kit"
  cut = "abcdefghijklmnö".bytes[..15].utf8_lossy()
  expect Command { ..command("tclsh ./abcdefghijklmnö"), short_name: cut }.stage()
    == "/maps/abcdefghijklmnö"
}

test "a relative path begins at PWD if the script isn't in the process's folder, or can't be seen" {
  install("/maps/nodes/main.py", "")
  expect command("python3 main.py", "/maps/ways", "/job").stage() == "/job/main.py"
  expect command("python3 main.py", "/maps/nodes", "/job").stage() == "/maps/nodes/main.py"
  Fs.denied = ["/maps/nodes/main.py"]
  expect command("python3 main.py", "/maps/nodes", "/job").stage() == "/job/main.py"
}

test "a folder keeps the name of the link that led to it, and a linked script is its folder's" {
  install("/maps/main.py", "")
  file_details.make_symlink("/maps", "/job")
  expect command("python3 main.py", "/maps", "/job").stage() == "/job/main.py"

  file_details.make_symlink("/maps/main.py", "/maps/ways/main.py")
  expect command("python3 main.py", "/maps/ways", "/maps").stage() == "/maps/ways/main.py"
}
