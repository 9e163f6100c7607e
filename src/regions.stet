// Finds the shared memory that the importer or a server holds, but that no running process has
// touched. Workers that have ended leave it behind, and the kernel then lists it only in the whole
// machine's total.
import ./amounts { Amount }

// A region of shared memory. `size` is as far as it's mapped, whether or not it's in use.
pub data Region { id: Text, size: Amount }

pub fn Region.is_among(self, others: [Region]) -> Bool { others.any(other => other.id == @id) }

// These are what the kernel calls anonymous, System V, memfd and POSIX shared memory.
const names: List<Text> = ["/dev/zero", "[anon_shmem:", "/SYSV", "/memfd:", "/dev/shm/"]

// Reads a line of /proc/PID/maps, such as "7f00-7f80 rw-s 00000000 00:01 42  /dev/zero (deleted)".
pub fn parse(line: Str) -> Region? {
  [addresses, modes, offset, device, inode, name, ..] = line.words().list() else return none
  if not modes.ends_with("s") or not names.any(start => name.starts_with(start)) { return none }
  (start, end) = addresses.cut('-')
  length = (try (try end).parse_digits(16)) - (try start.parse_digits(16))
  size = try Amount.of(try length.checked_add(try offset.parse_digits(16)))
  Region { id: "{device} {inode} {name}", size }
}

// `gained` is the shared memory that the machine has gained since the trial began, and `seen` is
// what the processes are sure to have. The rest may be another program's, so it only counts as far
// as the regions have room for it.
pub fn unseen(mapped: [Region], gained: Int, seen: Amount) -> Amount {
  claim result == 0 or seen + result <= gained

  max(min(gained, room(mapped)) - seen, 0)
}

// Several processes may have mapped one region.
pub fn room(mapped: [Region]) -> Amount {
  var sizes = Map<Text, Amount>()
  for region in mapped {
    sizes[region.id] = max(sizes.get(region.id) else 0, region.size)
  }

  amounts.total(sizes.values())
}
