// Walks the importer's tree of processes, and the servers' trees.
import unix
import ./proc { Found }
import ./samples { ProcessId }

// `running` has the importer's processes and then the servers', each once, and after its parent.
// The faults are those of each side's processes that have ended.
pub data Listing { running: List<Found>, ended_faults: Int, servers_ended_faults: Int }

// The importer's processes are those below `root`, if it has started. `watched` has the servers',
// with parents first. Each one that's found is kept there, since one that loses its parent can't be
// found again.
pub fn list(root: Int?, edit watched: List<ProcessId>) -> Listing {
  var ended_faults = if root is some(pid) { proc.stat_of(pid)?.child_faults else 0 } else { 0 }
  (importers, servers) = walk(root, watched)
  watched = servers.filter_map(proc.identify)

  var running = List<Found>()
  ended_faults += find_each(importers, is_server: false, edit running)
  servers_ended_faults = find_each(servers, is_server: true, edit running)
  Listing { running, ended_faults, servers_ended_faults }
}

// Returns the importer's pids and the servers'.
fn walk(root: Int?, watched: [ProcessId]) -> (List<Int>, List<Int>) {
  // If a server adopts this program as an orphan, what's below it still isn't the server's.
  var found = Set.of([Process.pid()])
  if root is some(pid) { add_descendants(pid, edit found) }
  first_server = found.size
  for process in watched {
    if found.has(process.pid) or proc.identify(process.pid) != process { continue }
    found.add(process.pid)
    add_descendants(process.pid, edit found)
  }

  pids = found.keys()
  (pids[1..first_server], pids[first_server..])
}

// Adds those that are running to `running`, and returns the faults of all that have ended. Parents
// come first, so a child that's waited for meanwhile isn't counted in both places.
fn find_each(pids: [Int], is_server: Bool, edit running: List<Found>) -> Int {
  var ended_faults = 0
  for pid in pids {
    if proc.find(pid) is some(process) {
      ended_faults += process.stat.child_faults
      running.push(Found { ..process, is_server })
    } else if proc.stat_of(pid) is some(ended) and not ended.is_reaped {
      ended_faults += ended.faults + ended.child_faults
    }
  }

  ended_faults
}

fn add_descendants(root: Int, edit found: Set<Int>) {
  var waiting: List<Int> = [root]
  while waiting.pop() is some(pid) {
    for child in proc.children_of(pid) {
      // A child can be listed twice, if the thread that started it exits while we read.
      if not found.has(child) { waiting.push(child) }
      found.add(child)
    }
  }
}

// The process, its parent and so on.
pub fn lineage_of(pid: Int) -> List<Int> {
  var lineage = Set<Int>(), next = pid
  while next > 0 and lineage.add(next) { next = proc.stat_of(next)?.parent else 0 }
  lineage.keys()
}
