// Decides which stage a process is, which is the name that its memory is counted under. The modules
// that it asks only report what's in a command line or on the disk.
import unix
import ./interpreters
import ./proc { Found }
import ./samples { ProcessId }
import ./scripts { Folders }
import ./spelling { file_name }

// One start of a program. Its forks have the same, until they call exec or take a title.
data Run { stack: Int, command_line: Text }

// `run` is the one that the stage was worked out for, if it could be.
data Name { stage: Text, run: Run? = none }

// It remembers each process, since one may move to another folder after it's first seen.
pub type Namer { names: Map<ProcessId, Name> = Map() }

pub fn Namer.new() -> Namer { Namer {} }

// `earlier` are the processes that this sample has already named. A process can't be looked up once
// its first thread has exited, and then keeps the stage that it had, or else the kernel's name.
pub fn Namer.stage_of(edit self, process: Found, earlier: [Found]) -> Text {
  id = process.id()
  name = copy @names.get_or_insert(id, Name { stage: process.stat.name })
  run = run_of(process) else return name.stage
  if name.run == run { return name.stage }

  stage = @new_stage(process, run, earlier) else return name.stage
  @names[id] = Name { stage, run }
  stage
}

pub fn Namer.processes(self) -> List<ProcessId> { @names.keys() }

pub fn Namer.forget(edit self, ended: Set<ProcessId>) {
  @names.retain((id, _) => not ended.has(id))
}

// For a process that's looked at just once, and by itself.
pub fn stage_if_running(pid: Int) -> Text? {
  process = try proc.find(pid)
  own_stage(process, try run_of(process)) else process.stat.name
}

fn run_of(process: Found) -> Run? {
  Run { stack: process.stat.stack, command_line: try proc.read_command_line(process) }
}

fn Namer.new_stage(self, process: Found, run: Run, earlier: [Found]) -> Text? {
  if process.stat.is_fork { @stage_of_fork(process, run, earlier) } else { own_stage(process, run) }
}

// A fork stays in its parent's stage for as long as it runs the same program.
fn Namer.stage_of_fork(self, fork: Found, run: Run, earlier: [Found]) -> Text? {
  parent_pid = fork.stat.parent

  // Any process of the same run will do, since its parent may have ended. But that one is
  // preferred, since two runs can be alike by chance.
  alike = @names.filter_map((id, name) => if name.run == run { id } else { none })
  if alike.max_by(id => id.pid == parent_pid) is some(id) { return @names[id].stage }

  // It may have written a title over its path, as PostgreSQL's workers do, which leaves just the
  // name of its file.
  own = try own_stage(fork, run)
  parent = earlier.first_where(each => each.pid == parent_pid) else return own
  inherited = @names[parent.id()].stage
  if file_name(inherited) == own { inherited } else { own }
}

// The stage that its own command line gives it.
fn own_stage(process: Found, run: Run) -> Text? {
  :ok(info) = Machine.process(process.pid) else return none
  words = run.command_line.split('\0').map(word => copy word)
  Command {
    executable: if words[0].ends_with("/{info.name}") { words[0] } else { info.name },
    words: [words[0]] + words[1..].filter(word => not word.is_empty()),
    short_name: process.stat.name,
    folders: Folders {
      pwd: proc.read_pwd(process),
      current: scripts.folder_at("{process.folder}/cwd"),
    },
  }.stage()
}

// `words` is its command line, and `short_name` is the kernel's name for it. `executable` is a
// path, or else just its file's name.
data Command { executable: Text, words: List<Text>, short_name: Text, folders: Folders }

// Returns the path of its script or executable, or the name of its module or class. The stages of
// an importer are often scripts, and under their interpreter's name they'd all be one.
fn Command.stage(self) -> Text {
  if scripts.started_script(@words, @short_name, @folders) is some(at) {
    return @folders.locate(@words[at])
  }

  program = file_name(@executable)
  interpreter = interpreters.named(program) else {
    return if @executable == program { program } else { @folders.locate(@executable) }
  }

  match interpreter.script_in(@words[1..]) else return program {
    :module(name) => name
    :file(path) => @folders.locate(path)
  }
}
