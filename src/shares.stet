// Counts a shared page once. The kernel splits it among the processes that have it when each is
// read. So if one takes it up or lets it go during a sample, their shares can add up to more than
// the page. But the shares of those that had it all along can't.
import ./amounts { Amount, off_the_scale }

// How much a process had in RAM, counting shared pages in full: before any process was read, as its
// own share was, and after they all were.
pub data Trend { before: Amount, during: Amount, after: Amount }

pub fn Trend.taken_up(self) -> Amount { max(@during - @before, 0) }

// A fall just before `during` counts too, since a share takes time to read.
pub fn Trend.let_go(self) -> Amount { max(@before, @during) - min(@during, @after) }

// One process's share. `sure` is as much of it as can't be in another's sure part too.
pub data Share { amount: Amount, sure: Amount } where sure <= amount

// The least that they can hold among them.
pub fn least_total(all: [Share]) -> Amount {
  max(amounts.total(all.map(share => share.sure)), all.map(share => share.amount).max() else 0)
}

// Each is charged its sure part, and then in turn the rest of its share, for as long as `total`
// lasts. Anything beyond all their shares is charged to `owner`.
pub fn divide(total: Amount, all: [Share], owner: Int) -> List<Amount> {
  require 0 <= owner < all.size, amounts.total(all.map(share => share.sure)) <= total

  claim result.size == all.size
  claim total == off_the_scale or result.sum() == total
  claim every at, share in all {
    share.sure <= result[at] and (at == owner or result[at] <= share.amount)
  }

  var charges = all.map(share => share.sure), left: Amount = total - amounts.total(charges)
  for at, share in all {
    more = min(left, share.amount - share.sure)
    charges[at] += more
    left -= more
  }

  charges[owner] += left
  charges
}
