// Finds the shared memory that the importer or a server holds, but that no running process has
// touched. Workers that have ended leave it behind, and the kernel then lists it only in the whole
// machine's total.
import file_details
import io
import system { FileTime }
import ./amounts { Amount }

// A region of shared memory. `size` is as far as it's mapped, whether or not it's in use. If it's a
// file in /dev/shm, `file` is its path below that folder.
pub data Region { id: Text, size: Amount, file: Text? = none }

pub fn Region.is_among(self, others: [Region]) -> Bool { others.any(other => other.id == @id) }

// These are what the kernel calls anonymous, System V, memfd and POSIX shared memory.
const names: List<Text> = ["/dev/zero", "[anon_shmem:", "/SYSV", "/memfd:", "/dev/shm/"]

// Reads a line of /proc/PID/maps, such as "7f00-7f80 rw-s 00000000 00:01 42  /dev/zero (deleted)".
pub fn parse(line: Str) -> Region? {
  [addresses, modes, offset, device, inode, name, ..] = line.words().list() else return none
  if not names.any(start => name.starts_with(start)) { return none }

  // A private mapping of a file shares its pages until it writes to them. This one has no file.
  if name == "/dev/zero" and not modes.ends_with("s") { return none }
  (start, end) = addresses.cut('-')
  length = (try (try end).parse_digits(16)) - (try start.parse_digits(16))
  size = try Amount.of(try length.checked_add(try offset.parse_digits(16)))
  Region { id: "{device} {inode} {name}", size, file: line.cut_text(" /dev/shm/").1 }
}

fn folder() -> Path { "/dev/shm" }

// Whether an earlier run may have left any.
pub fn has_files() -> Bool {
  (io.list_names(folder()) catch _ { [] }).size > 0
}

// What's in those that are files, and have been written to since that moment.
pub fn written_since(began: Moment, mapped: [Region]) -> Amount {
  room(mapped.map(region => Region { ..region, size: region.written_since(began) else 0 }))
}

fn Region.written_since(self, began: Moment) -> Amount? {
  // The file may be out of reach, as in a container. Then the machine's total has to do.
  details =
    try (file_details.metadata(try folder().inside(try @file), follow: false) catch _ { none })
  if details.modified < FileTime.of(began) { return none }
  Amount.of(min(@size, details.blocks * 512))
}

// `gained` is the shared memory that the machine has gained since the trial began, and `seen` is
// what the processes are sure to have. The rest may be another program's, so it only counts as far
// as the regions have room for it.
pub fn unseen(mapped: [Region], gained: Int, seen: Amount) -> Amount {
  claim result == 0 or seen + result <= gained

  max(min(gained, room(mapped)) - seen, 0)
}

// Several processes may have mapped one region.
pub fn room(mapped: [Region]) -> Amount {
  var sizes = Map<Text, Amount>()
  for region in mapped {
    sizes[region.id] = max(sizes.get(region.id) else 0, region.size)
  }

  amounts.total(sizes.values())
}
