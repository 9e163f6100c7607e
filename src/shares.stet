// Counts a shared page once. The kernel splits it among the processes that have it when each is
// read. So if one takes it up or lets it go during a sample, their shares can add up to more than
// the page. But the shares of those that had it all along can't.
import ./amounts { Amount, off_the_scale }

// How much a process had in RAM, counting shared pages in full: before any process was read, as its
// own share was, and after they all were.
pub data Trend { before: Amount, during: Amount, after: Amount }

pub fn Trend.taken_up(self) -> Amount { max(@during - @before, 0) }

// A fall just before `during` counts too, since a share takes time to read.
pub fn Trend.let_go(self) -> Amount { max(@before, @during) - min(@during, @after) }

// One process's share. `sure` is as much of it as can't be in another's sure part too.
pub data Share { amount: Amount, sure: Amount } where sure <= amount

pub fn Share.sure_of(amount: Amount) -> Share { Share { amount, sure: amount } }

// That much more of it may be in another's too.
pub fn Share.doubting(self, part: Amount) -> Share { Share { ..self, sure: max(@sure - part, 0) } }

// The least that they can hold among them.
pub fn least_total(all: [Share]) -> Amount {
  max(amounts.total(all.map(share => share.sure)), all.map(share => share.amount).max() else 0)
}

// The process `at` may hold so much more than its share shows.
pub data Spare { at: Int, room: Amount }

spec fn room_of(at: Int, spares: [Spare]) -> Int {
  spares.sum(spare => if spare.at == at { spare.room } else { 0 })
}

// Each is charged its sure part. Then, for as long as `total` lasts, each in turn is charged the
// rest of its share, and each spare in turn is filled. Anything beyond that is charged to `owner`.
pub fn divide(total: Amount, all: [Share], spares: [Spare], owner: Int) -> List<Amount> {
  require 0 <= owner < all.size, amounts.total(all.map(share => share.sure)) <= total
  require every spare in spares { 0 <= spare.at < all.size }

  claim result.size == all.size
  claim total == off_the_scale or result.sum() == total
  claim every at, share in all {
    share.sure <= result[at] and (at == owner or result[at] <= share.amount + room_of(at, spares))
  }

  var charges = all.map(share => share.sure), left: Amount = total - amounts.total(charges)
  for at, share in all {
    more = min(left, share.amount - share.sure)
    charges[at] += more
    left -= more
  }

  for done, spare in spares {
    invariant total == off_the_scale or charges.sum() + left == total
    invariant every at, share in all {
      share.sure <= charges[at] <= share.amount + room_of(at, spares[..done])
    }

    more = min(left, spare.room)
    charges[spare.at] += more
    left -= more
  }

  charges[owner] += left
  charges
}
