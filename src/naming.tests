import file_details
import io
import system { FakeDisk }
import unix { FakeMachine, ProcessInfo }
import ./fake_proc { FakeProcess }
import ./sampled { described, root, sampler_above }

with Fs, Disk, FileInfo, FileControl = FakeDisk.new(),
  Process = unix.FakeProcess.new(),
  Machine = FakeMachine.new()

// The stage of a process whose folder can't be seen.
fn name_of(executable: Str, rest: [Text], pwd: Str? = none) -> Text {
  words: List<Text> = [executable]
  folders = Folders { current: none, pwd }
  Command { executable, words: words + rest, short_name: file_name(executable), folders }.stage()
}

test name_of {
  "osm2pgsql", ["--style", "flex.lua"]              => "osm2pgsql"
  "nodes", ["town.pbf"]                             => "nodes"
  "dash", ["./import", "town.pbf"]                  => "import"
  "dash", ["-c", "cd maps && ./import.sh"]          => "dash"
  "python3.11", ["-u", "bin/ways.py", "town.pbf"]   => "bin/ways.py"
  "python3.11", ["-m", "maps.ways", "town.pbf"]     => "maps.ways"
  "python3.11", ["-", "town.pbf"]                   => "python3.11"
  "perl", ["-ne", "print", "town.osm"]              => "perl"
  "java", ["-Xmx8g", "-jar", "planetiler.jar"]      => "planetiler.jar"
  "perl", ["-w", "./read-nodes", "town.pbf"]        => "read-nodes"
  "python3.11", ["-u", "./join-ways", "town.pbf"]   => "join-ways"
  "dash", ["-e", "./import", "--style", "flex.lua"] => "import"
  "dash", ["-e", "./import", "-m", "town.pbf"]      => "import"
  "bash", ["-ec", "cd town && ./import.sh"]         => "bash"
  "java", ["-cp", "maps.jar", "maps.Ways", "town.pbf"] => "maps.Ways"
  "python3.11", ["-ummaps.ways", "town.pbf"]        => "maps.ways"
  "bash", []                                        => "bash"
}

// Options from each interpreter's manual, and ways to give it code without a script.
table Manual | program: Str | options: Str                                     | inline: Str {
  bash       | "bash"       | "-e,-eux,-euo pipefail,+o posix,-O extglob,--norc,--rcfile rc.sh" | "-c,-ec,-s"
  python     | "python3.11" | "-u,-sB,-OO,-W error,-Wmodule,-X utf8,-uX importtime" | "-c,-uc,-"
  perl       | "perl"       | "-w,-wT,-Mfeature=say,-I lib,-Ihere,-i.save,-CE" | "-e,-lane,-E"
  ruby       | "ruby3.1"    | "-w,-r ./setup.rb,-rset,-I lib,-W:no-deprecated,--yjit" | "-e,-ne"
  node       | "node"       | "--max-old-space-size=8192,--expose-gc,-r ./env.js,--import tsx" | "-e,-p,--eval"
  lua        | "lua5.4"     | "-W,-l lpeg,-e debug=true"                       | "-"
  php        | "php8.2"     | "-n,-d memory_limit=-1,-derror_reporting=0,-c php.ini" | "-r,-R"
  java       | "java"       | "-Xmx8g,-server,-ea,-cp maps.jar,--add-opens java.base/java.nio=ALL-UNNAMED" | ""
}

// Arguments for the script, which look like things that an interpreter knows.
const arguments: List<Text> = ["town.pbf", "-m", "-c", "-e", "--", "flex.lua", "other.py", "-"]

test "a script is named after itself, whatever options come before it and arguments after" (
  manual: Manual,
  before: List<u8>,
  after: List<u8>,
) {
  known = manual.options.split(',').list()
  options: List<Text> =
    before.flat_map(pick => known[pick % known.size].words().map(word => copy word))
  rest = after.map(pick => arguments[pick % arguments.size])
  for script in ["import", "ways.py"] {
    expect name_of(manual.program, options + [script] + rest) == script
  }

  for inline in manual.inline.split(',') {
    if inline.is_empty() { continue }
    expect name_of(manual.program, options + [inline, "run ./import.sh"] + rest) == manual.program
  }
}

test "a script's path begins at PWD if that's all that is known, and a module has none" {
  expect name_of("/bin/python3", ["../steps/./ways/"], "/maps/job") == "/maps/steps/ways"
  expect name_of("/bin/java", ["-jar", "ways.jar"], "/maps") == "/maps/ways.jar"
  expect name_of("/bin/python3", ["-m", "ways"], "/maps") == "ways"
  expect name_of("/bin/java", ["Ways"], "/maps") == "Ways"
  expect name_of("/bin/sh", ["../../import"]) == "../../import"
}

fn install(path: Path, line: Str) {
  for folder in ["nodes", "ways"] { io.make_folders("/maps/{folder}") }
  io.save(path, "{line}\n")
  file_details.chmod(path, 0o755)
}

fn command(line: Str, folder: Str = "/maps", pwd: Str = "/maps") -> Command {
  words: List<Text> = line.words().map(word => copy word)
  Command {
    executable: words[0],
    words,
    short_name: file_name(words[0]),
    folders: Folders { current: folder, pwd },
  }
}

test "a program that's only given a script isn't named after it" {
  install("/maps/step", "#!/usr/bin/env python3")
  expect command("cat ./step").stage() == "cat"
  expect command("timeout 9 python3 ./step").stage() == "timeout"
  expect command("python3 driver.py ./step").stage() == "/maps/driver.py"
  expect command("./nodes nodes").stage() == "/maps/nodes"
}

test "an interpreter that env starts can be a script, or have quoted options" {
  install("/maps/runner", "#!/bin/sh")
  install("/maps/step", "#!/usr/bin/env runner")
  expect Command { ..command("/bin/sh /maps/runner ./step"), short_name: "runner" }.stage()
    == "/maps/step"

  install("/maps/step", "#!/usr/bin/env -S awk -F ';' -f")
  expect command("awk -F ; -f ./step town.pbf").stage() == "/maps/step"
}

test "a script that's gone is known by the kernel's name for it" {
  short_name = "überlängen-ki".bytes[..15].utf8_lossy()
  expect Command { ..command("tclsh ./überlängen-kit"), short_name }.stage()
    == "/maps/überlängen-kit"
  cut = "abcdefghijklmnö".bytes[..15].utf8_lossy()
  expect Command { ..command("tclsh ./abcdefghijklmnö"), short_name: cut }.stage()
    == "/maps/abcdefghijklmnö"
}

test "a relative path begins at PWD if the script isn't in the process's folder, or can't be seen" {
  install("/maps/nodes/main.py", "")
  expect command("python3 main.py", "/maps/ways", "/job").stage() == "/job/main.py"
  expect command("python3 main.py", "/maps/nodes", "/job").stage() == "/maps/nodes/main.py"
  Fs.denied = ["/maps/nodes/main.py"]
  expect command("python3 main.py", "/maps/nodes", "/job").stage() == "/job/main.py"
}

test "a folder keeps the name of the link that led to it, and a linked script is its folder's" {
  install("/maps/main.py", "")
  file_details.make_symlink("/maps", "/job")
  expect command("python3 main.py", "/maps", "/job").stage() == "/job/main.py"

  file_details.make_symlink("/maps/main.py", "/maps/ways/main.py")
  expect command("python3 main.py", "/maps/ways", "/maps").stage() == "/maps/ways/main.py"
}

test "a script is a stage of its own" {
  var sampler = sampler_above([20])
  Machine.processes[20] = ProcessInfo { name: "python3.11", parent: root, memory: none }
  script = FakeProcess { pid: 20, program: "python3", private: 5 }
  script.appear()
  io.save("{script.folder()}/cmdline", "python3\0bin/ways.py\0town.pbf\0")
  expect described(edit sampler) == "bin/ways.py=5"

  // It keeps that name when it can't be looked up any more.
  Machine.processes.clear()
  expect described(edit sampler) == "bin/ways.py=5"
}

test "a process that hides its variables still has a stage" {
  var sampler = sampler_above([20])
  Machine.processes[20] = ProcessInfo { name: "python3.11", parent: root, memory: none }
  script = FakeProcess { pid: 20, program: "python3", private: 5 }
  script.appear()
  io.save("{script.folder()}/cmdline", "python3\0ways.py\0")
  Fs.denied = ["/proc/20/task/20/environ"]
  expect described(edit sampler) == "ways.py=5"
}

test "a forked worker that gives itself a title stays in its parent's stage" {
  var sampler = sampler_above([11])
  server = FakeProcess { pid: 11, program: "/bin/postgres", private: 1, children: [12] }
  server.appear()
  FakeProcess {
    pid: 12,
    program: "postgres: writer",
    parent: 11,
    private: 2,
    is_fork: true,
  }.appear()

  for pid in [11, 12] {
    Machine.processes[pid] = ProcessInfo { name: "postgres", parent: pid - 1, memory: none }
  }

  expect described(edit sampler) == "/bin/postgres=1 /bin/postgres=2"
}

type Folder = nodes | ways

table Program | file: Str {
  short       | "main"
  long        | "a-name-that-is-cut-off"
}

// Where a file is started from.
type Place = absolute | from_above | from_inside | from_beside

// The folder that the process begins in, and the file's path from there. `job` is a folder beside
// the file's.
fn Place.spell(self, folder: Folder, program: Program, job: Str) -> (Text, Text) {
  path = "{folder.name}/{program.file}"
  match self {
    :absolute => ("/", "/maps/{path}")
    :from_above => ("/maps", path)
    :from_inside => ("/maps/{folder.name}", "./{program.file}")
    :from_beside => ("/maps/{job}", "../{path}")
  }
}

data Step { folder: Folder, program: Program, place: Place, is_compiled: Bool }
type Steps = List<Step> where it.size <= 4

test "two processes are one stage exactly if they run the same file" (steps: Steps) {
  var sampler = sampler_above(List.filled_by(steps.size, at => 30 + at))
  for at, step in steps {
    (started_in, path) = step.place.spell(step.folder, step.program, "job{at}")
    executable = if step.is_compiled { path } else { "/bin/node" }
    script = if step.is_compiled { "town.pbf" } else { path }
    process = FakeProcess { pid: 30 + at, program: "any", private: 1 }
    process.appear()
    io.save("{process.folder()}/cmdline", "{executable}\0{script}\0")
    io.save("{process.folder()}/environ", "OLDPWD=/old\0PWD={started_in}\0")
    name = executable.cut_last('/').1 else executable
    Machine.processes[process.pid] = ProcessInfo { name, parent: root, memory: none }
  }

  readings = sampler.sample(root).readings
  expect readings.size == steps.size
  for i, one in steps {
    for j, other in steps {
      expect (readings[i].stage == readings[j].stage)
        == (one.folder == other.folder and one.program == other.program)
    }
  }
}

// Ways to start a file. With a #! `line`, the kernel puts `words` before its path, and names the
// process after it, unless `env` then starts another program.
table Launch | line: Str                  | words: Str            | is_renamed: Bool {
  by_name    | ""                         | "/bin/python3 -u"     | false
  compiled   | ""                         | ""                    | true
  known      | "#!/bin/sh -e"             | "/bin/sh -e"          | true
  unknown    | "#!/bin/tclsh"             | "/bin/tclsh"          | true
  option     | "#! /bin/awk -f"           | "/bin/awk -f"         | true
  nested     | "#!/opt/runner"            | "/bin/sh /opt/runner" | true
  by_env     | "#!/usr/bin/env tclsh"     | "tclsh"               | false
  split      | "#!/bin/env -S A=1 awk -f" | "awk -f"              | false
}

data Start { folder: Folder, program: Program, place: Place, has_stale_pwd: Bool }
type Starts = List<Start> where it.size <= 3

fn Start.path(self) -> Text { "/maps/{@folder.name}/{@program.file}" }

fn move_to(process: FakeProcess, folder: Str) {
  io.remove("{process.folder()}/cwd")
  file_details.make_symlink(system.any_path(folder), "{process.folder()}/cwd")
}

// A fork keeps all of its parent's command line and variables.
fn Start.appear(self, launch: Launch, pid: Int, fork_of: Int? = none) -> FakeProcess {
  (folder, path) = @place.spell(@folder, @program, "job")
  words: List<Text> = launch.words.words().map(word => copy word) + [path, "town.pbf"]
  executable = file_name(words[0])
  name = if launch.is_renamed { @program.file.first_bytes(15) } else { executable }
  process = FakeProcess { pid, program: name, stack: fork_of, is_fork: fork_of is not none }
  process.appear()
  io.save("{process.folder()}/cmdline", "{words.join("\0")}\0")
  io.save(
    "{process.folder()}/environ",
    "PWD={if @has_stale_pwd { "/maps/ways" } else { folder }}\0",
  )
  Machine.processes[pid] = ProcessInfo { name: executable, parent: fork_of else root, memory: none }
  move_to(process, folder)
  process
}

fn install_all(launch: Launch) {
  io.make_folders("/maps/job")
  for folder in Folder.all {
    for program in Program.all {
      install("/maps/{folder.name}/{program.file}", "{launch.line}\nits code")
    }
  }
}

test "a stage is the file that was started, whatever runs it and wherever it or its forks go" (
  launch: Launch,
  starts: Starts,
  later: Folder,
) {
  install_all(launch)
  pids = List.filled_by(starts.size, at => 30 + at)
  var sampler = sampler_above(pids + pids.map(pid => pid + 10))
  started = List.filled_by(starts.size, at => starts[at].appear(launch, pids[at]))
  paths = starts.map(start => start.path())
  expect sampler.sample(root).readings.map(each => each.stage) == paths

  for at, process in started {
    fork = starts[at].appear(launch, process.pid + 10, fork_of: process.pid)
    for each in [process, fork] { move_to(each, "/maps/{later.name}") }
  }

  expect sampler.sample(root).readings.map(each => each.stage) == paths + paths
}
