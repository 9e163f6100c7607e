// The processes that `measure --watch` is given, which were running before any trial.
import unix
import ./naming
import ./proc
import ./samples { ProcessId }
import ./spelling { file_name }
import ./trees

// `name` is the file name of its stage, which a restart leaves as it is.
pub data Server { process: ProcessId, name: Text }

pub type Problem = no_process(Int) | above_mapfit(Int)

pub Problem is Shown {
  fn text(self) -> LogLine {
    match self {
      :no_process(pid) => "there's no process {pid} to watch"
      :above_mapfit(pid) => "can't watch {pid}, since it's mapfit or an ancestor of it"
    }
  }
}

// Each comes after any that's its ancestor, as a Sampler needs.
pub fn find(pids: [Int]) -> List<Server> {
  pids.map(examine).sorted_by(server => trees.lineage_of(server.process.pid).size)
}

fn examine(pid: Int) -> Server {
  if pid <= 0 or proc.is_thread(pid) { fail Problem.no_process(pid) }
  process = proc.identify(pid) else fail Problem.no_process(pid)
  stage = naming.stage_if_running(pid) else fail Problem.no_process(pid)
  if trees.lineage_of(Process.pid()).has(pid) { fail Problem.above_mapfit(pid) }
  Server { process, name: file_name(stage) }
}

pub fn names_of(all: [Server]) -> List<Text> {
  Set.of(all.map(server => server.name)).keys().sorted()
}

pub fn Server.has_ended(self) -> Bool {
  not proc.is_running(@process.pid) or proc.identify(@process.pid) != @process
}
