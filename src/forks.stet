// Counts the private memory of a program and its forks. The kernel splits an inherited page among
// all who have it, so the shares of workers that are too brief to be read would be lost.
import ./amounts { Amount }

// One process's private memory.
// - `family`: the same for all processes that may have pages in common.
// - `birth`: puts it after its ancestors.
// - `share`: its part of each page, which is in no other's share.
// - `whole`: all that it has, counting each page in full.
// - `borrowed`: the most of that which an older process may have too.
pub data Member { family: Int, birth: (Int, Int), share: Amount, whole: Amount, borrowed: Amount }

// The least that a family's older members hold among them, and the sum of their shares.
data Tally { held: Amount = 0, shares: Amount = 0 }

// Each is charged what it's sure to add to its elders, so the eldest is charged all that it has.
pub fn charges(all: [Member]) -> List<Amount> {
  var charged: List<Amount> = all.map(_ => 0), tallies = Map<Int, Tally>()
  for at in List.filled_by(all.size, at => at).sorted_by(at => all[at].birth) {
    member = all[at]
    edit tally = tallies.get_or_insert(member.family, Tally {})
    shares = amounts.total([tally.shares, member.share])
    with_own = amounts.total([tally.held, max(member.whole - member.borrowed, 0)])
    held = max(shares, max(with_own, member.whole))
    charged[at] = held - tally.held
    tally = Tally { held, shares }
  }

  charged
}
