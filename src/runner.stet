// Runs the importer on one extract, and watches it until everything that it started has ended.
import exec
import io
import system
import tasks
import unix
import ./amounts { KnownSize }
import ./proc
import ./recorder { Recorder }
import ./sampler { Sampler }
import ./servers { Server }
import ./trials { Ending, Trial }

// In the importer's command, this stands for the extract's path.
pub const placeholder = "\{extract}"

pub data Extract { path: Path, name: Text, size: KnownSize }

pub data Plan {
  importer: List<Text>,
  servers: List<Server>,
  ceiling: KnownSize,
  interval: Duration,
}

// Why a run says nothing about the importer's needs.
pub type Spoiled =
  | not_a_program
  | not_started(system.FsError)
  | exited(Int)
  | killed(Int)
  | out_of_memory
  | server_ended(Server)
  | needs_terminal
  | cannot_list_children
  | cannot_count_kills
  | lost
  | interrupted

pub Spoiled is Shown {
  fn text(self) -> LogLine {
    match self {
      :not_a_program => "the importer isn't a program"
      :not_started(reason) => "the importer didn't start: {reason}"
      :exited(code) => "the importer failed with exit code {code}"
      :killed(signal) => "the importer was killed by signal {signal}"
      :out_of_memory => "the kernel killed a process for lack of memory, so this run isn't saved"
      :server_ended(server) => "the watched process {server.process.pid} ({server.name}) has ended, so this run isn't saved"
      :needs_terminal => "the importer wanted the terminal, perhaps to ask for a password"
      :cannot_list_children => "this kernel's /proc doesn't list a process's children"
      :cannot_count_kills => "this kernel's /proc doesn't say when it kills a process for memory"
      :lost => "lost track of the importer"
      :interrupted => "interrupted"
    }
  }
}

// How long the importer has to clean up after Ctrl-C.
pub const grace = 5s

pub fn run(plan: Plan, extract: Extract, edit sampler: Sampler) -> Trial {
  // The trial is saved with the ending that it had.
  claim if succeeds {
    any watch(_, _, _, _, _) returned ending { result.ending == ending }
  }

  // Unless we stopped it, the kernel's count of kills was the same before it and after it.
  claim before start(_, _) { memory_kills returned _ }
  claim after watch(_, _, _, _, _) returned ending { ending is :hit_ceiling or memory_kills called }
  claim if succeeds {
    every memory_kills() returned one {
      every memory_kills() returned other { one == other }
    }
  }

  // Likewise, every server was running before it and after it.
  claim before start(_, _) {
    any check_servers(checked) returned _ { checked == plan.servers }
  }

  claim after watch(_, _, _, _, _) returned ending {
    fails
      or ending is :hit_ceiling
      or any check_servers(checked) returned _ { checked == plan.servers }
  }

  // The only process that's stopped or waited for is the one that was started.
  claim before exec.stop(stopped, _, _) { start(_, _) returned stopped }
  claim before exec.wait_for_end(awaited) { start(_, _) returned awaited }
  claim before watch(watched, _, _, _, _) { start(_, _) returned watched }

  check_servers(plan.servers)
  me = Process.pid()
  if not io.exists("/proc/{me}/task/{me}/children") { fail Spoiled.cannot_list_children }

  // A shell can leave this program with children that it didn't start, as in `2> >(tee log)`.
  others = proc.children_of(me)
  var recorder = Recorder.new(sampler.begin_trial())
  kills_before = memory_kills()
  child = start(plan, extract)
  [keeper] = proc.children_of(me).filter(pid => not others.has(pid)) else fail Spoiled.lost
  ending = watch(child, keeper, edit sampler, plan, edit recorder) catch e {
    _ = exec.stop(child, :term, grace)
    if not tasks.is_canceled() { check_unspoiled(plan, kills_before) }
    fail e
  }

  if ending is :hit_ceiling {
    stop_at_ceiling(child, plan)
  } else {
    check_unspoiled(plan, kills_before)
  }

  recorder.finish(extract.name, extract.size, ending)
}

// Fails if the kernel has killed for memory or a server has ended. That may be why the importer
// failed. Or it may not have noticed, as the shell doesn't if it's the first stage of `a | b`.
fn check_unspoiled(plan: Plan, kills_before: Int) {
  if memory_kills() != kills_before { fail Spoiled.out_of_memory }
  check_servers(plan.servers)
}

// There's no grace here, since it could go on growing until the machine ran out.
fn stop_at_ceiling(child: exec.Child, plan: Plan) {
  if exec.stop(child, :kill, 0s) is :timed_out {
    // Freeing a lot of memory takes a while, and the next trial mustn't start meanwhile.
    if exec.wait_for_end(child) is :timed_out { fail Spoiled.interrupted }
  }

  if not plan.servers.is_empty() {
    Log.line("mapfit: only the importer was stopped; the server may still be busy")
  }
}

fn check_servers(all: [Server]) {
  claim if succeeds {
    every server in all { Server.has_ended(server) returned false }
  }

  for server in all {
    if server.has_ended() { fail Spoiled.server_ended(server) }
  }
}

fn memory_kills() -> Int {
  proc.machine_memory_kills() else fail Spoiled.cannot_count_kills
}

fn start(plan: Plan, extract: Extract) -> exec.Child {
  path = exec.path_argument(extract.path)
  words = plan.importer.map(word => word.replace(placeholder, path))

  // A tree has a keeper process, which adopts every orphan and waits for the last of them. It kills
  // them all if this program dies.
  options = exec.Start { output: :inherit, error: :inherit, group: :tree(forever) }
  match exec.start(exec.any_program(words[0], words[1..]), options) {
    :started(child) => child
    :not_runnable => fail Spoiled.not_a_program
    :failed(reason) => fail Spoiled.not_started(reason)
  }
}

// The importer's processes are those below `keeper`.
fn watch(
  child: exec.Child,
  keeper: Int,
  edit sampler: Sampler,
  plan: Plan,
  edit recorder: Recorder,
) -> Ending {
  // A trial only counts as a measurement if no sample reached the ceiling, and no peak was missed.
  claim if succeeds and result is not :hit_ceiling {
    every Recorder.observe(_, _) returned total { total < plan.ceiling }
  }

  claim if succeeds and result is :finished { last Recorder.has_missed returned false }

  // Nothing else is waited for, so a server can't hold up a trial.
  claim before Exec.wait(awaited) { awaited == child }
  claim before exec.wait_for_end(awaited) { awaited == child }

  // This keeps the kernel's account of the run until we've read it.
  Exec.defer_reaping(child, true)
  importer = Exec.pid(child)
  var has_said_why = false
  loop {
    has_exited = not proc.is_running(importer)
    sample = sampler.sample(keeper)
    if recorder.observe(sample) >= plan.ceiling { return :hit_ceiling }

    // If what's left is a daemon, the wait would otherwise look like a hang.
    if has_exited
        and not has_said_why
        and sample.readings.first_where(each => not each.is_server) is some(left) {
      Log.line("mapfit: the importer has exited; waiting for {left.stage}, which it started")
      has_said_why = true
    }

    match tasks.limit_waits(plan.interval, () => Exec.wait(child)) {
      :exited(0) => break
      :exited(code) => fail Spoiled.exited(code)
      :killed(signal) => fail Spoiled.killed(signal)
      :stopped(_) => fail Spoiled.needs_terminal
      :closed | :malformed => fail Spoiled.lost
      :timed_out | :canceled => if tasks.is_canceled() { fail Spoiled.interrupted }
    }
  }

  // None of the importer's processes is left, but the keeper has the faults that the last ones
  // took.
  if recorder.observe(sampler.sample(keeper)) >= plan.ceiling { return :hit_ceiling }

  // A server's worker often ends just after its client, and then that sample may lack its faults.
  if not plan.servers.is_empty() and recorder.observe(sampler.sample(keeper)) >= plan.ceiling {
    return :hit_ceiling
  }

  largest_process = if Exec.resource_usage(child) is :ok(_, _, largest) { largest } else { none }
  Exec.defer_reaping(child, false)
  _ = exec.wait_for_end(child)
  if recorder.has_missed(largest_process) { :missed_peak } else { :finished }
}
