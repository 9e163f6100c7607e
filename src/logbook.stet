// The file of trials. It's JSON, so that a council can be given the evidence as well as the report.
import io
import json { Json }
import ./trials { Trial }

// `servers` has the sorted names of those that were watched in every trial.
pub data Logbook { importer: List<Text>, servers: List<Text> = [], trials: List<Trial> }

pub Logbook is Json { is_saved = true }

pub type Problem = unreadable(json.Error) | other_importer | other_servers

pub Problem is Shown {
  fn text(self) -> LogLine {
    match self {
      :unreadable(e) => "the file of trials is damaged, or isn't one: {e}"
      :other_importer => "that file has the trials of another importer command; use a new file"
      :other_servers => "that file's trials watched other servers; use a new file"
    }
  }
}

pub fn read(path: Path) -> Logbook { decode(io.read(path)) }

fn decode(contents: [u8]) -> Logbook {
  json.decode_saved<Logbook>(contents) catch e { fail Problem.unreadable(e) }
}

// Adding no trials shows that the file can take some, before hours are spent on one.
pub fn add(path: Path, importer: [Text], servers: [Text], new_trials: [Trial]) {
  io.update(path, contents => {
    before = if contents is some(saved) { decode(saved) } else { Logbook { importer, trials: [] } }
    text = json.pretty(json.encode(extended(before, importer, servers, new_trials)))
    concat([text, "\n"])
  })
}

// A file with no trials takes any command and servers, so that a mistyped one can be put right.
fn extended(book: Logbook, importer: [Text], servers: [Text], new_trials: [Trial]) -> Logbook {
  claim fails == (book.trials.size > 0 and (book.importer != importer or book.servers != servers))
  claim if succeeds {
    result.importer == importer
      and result.servers == servers
      and identical(result.trials, book.trials + new_trials)
  }

  if not book.trials.is_empty() and book.importer != importer { fail Problem.other_importer }
  if not book.trials.is_empty() and book.servers != servers { fail Problem.other_servers }
  Logbook { importer, servers, trials: book.trials + new_trials }
}
