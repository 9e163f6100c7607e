// Works out how much shared memory the processes hold among them, and whom to charge for it.
import ./amounts { Amount }
import ./regions { Region }
import ./samples
import ./shares { Share, Spare }

// One process.
// - `touched`: what it holds by itself, counting each page in full. Its share can be far less, if
//   the other shares are with workers that weren't read. Only the sure part can be added to
//   others'.
// - `faulted`: a page for each fault that it took during the sample.
// - `hides`: it hides its regions, so `mapped` is a stand-in, which may overlap any other's.
pub data Holder {
  stage: Text,
  is_server: Bool,
  share: Share,
  touched: Share,
  faulted: Int,
  mapped: List<Region>,
  hides: Bool,
}

fn Holder.is_shown_importer(self) -> Bool { not @is_server and not @hides }

// The machine's shared memory: all that it has `now`, the most that can be left of what it had
// `before` the importer started, and how much of that the servers were sure to have. `lent` is the
// most of their regions that the importer has had mapped in the trial.
pub data Stock { now: Amount = 0, before: Amount = 0, servers_before: Amount = 0, lent: Amount = 0 }

pub fn Stock.gained(self) -> Int { @now - @before }

// No more than `left` is from before the trial, and the servers are sure to have `served` now. What
// has been freed or overwritten, such as the last run's cache, mustn't hide what takes its place.
pub fn Stock.write_off(edit self, left: Amount, served: Amount) {
  gone = max(@before - left, 0)
  @before -= gone
  @servers_before -= min(gone, max(@servers_before - served, 0))
}

// Whose the regions are, going by the processes that show theirs.
// - `served`: those that a server has mapped.
// - `lent`: how much of those the importer has mapped too.
// - `own`: the importer's other regions.
// - `is_doubtful`: a server hides its regions, so any of `own` may be that server's too.
pub data Ownership { served: List<Region>, lent: Amount, own: List<Region>, is_doubtful: Bool }

pub fn Ownership.of(all: [Holder]) -> Ownership {
  served = mapped_by(all.filter(each => each.is_server and not each.hides))
  var lent = List<Region>(), own = List<Region>()
  for region in mapped_by(all.filter(each => each.is_shown_importer())) {
    if region.is_among(served) { lent.push(region) } else { own.push(region) }
  }

  is_doubtful = all.any(each => each.is_server and each.hides)
  Ownership { served, lent: regions.room(lent), own, is_doubtful }
}

pub fn Ownership.surely_own(self) -> List<Region> {
  if @is_doubtful { [] } else { @own }
}

// First finds how much they hold among them, and then divides it. What their shares don't explain
// was touched by workers that have ended or weren't read, and goes to whoever has room for it. Any
// that's left goes to the first process that has mapped the largest region.
pub fn charges(sampled: [Holder], ownership: Ownership, stock: Stock) -> List<Amount> {
  all = doubting_retaken(sampled, stock.lent)
  owner = all.find_max_by(each => largest(each.mapped)) else return []
  own = importers_own(all, ownership, stock)
  total = max(held_by_gain(all, stock), held_by_room(own, ownership, stock))
  spares = importers_spare(all, ownership, own) + servers_spares(all) + touched_spares(all)
  shares.divide(total, all.map(each => each.share), spares, owner)
}

// A process can let pages go and take them up again between two looks, and another's share may have
// had them meanwhile. Only its faults show that, and it can only matter where others map them too.
fn doubting_retaken(all: [Holder], lent_so_far: Amount) -> List<Holder> {
  var mappers = Map<Text, Int>()
  for each in all {
    for id in Set.of(each.mapped.map(region => region.id)) { mappers.increment(id) }
  }

  all.map(each => {
    in_common = regions.room(each.mapped.filter(region => mappers[region.id] > 1))
    retaken = min(each.faulted * samples.pages_per_read_fault, max(in_common, lent_so_far))
    Holder { ..each, share: each.share.doubting(retaken), touched: each.touched.doubting(retaken) }
  })
}

// What running processes are `seen` to have, and what only the machine's total shows beyond that.
data Held { seen: Amount, unseen: Amount }

// What the importer holds outside the servers' regions. It's added to those, so only sure parts
// count as seen, and any page that it may have from a server is taken off.
fn importers_own(all: [Holder], ownership: Ownership, stock: Stock) -> Held {
  importers = all.filter(each => each.is_shown_importer())
  in_shares = amounts.total(importers.map(each => each.share.sure))
  by_one = importers.map(each => each.touched.sure).max() else 0
  seen = max(max(in_shares, by_one) - ownership.lent, 0)
  Held { seen, unseen: regions.unseen(ownership.own, stock.gained(), seen) }
}

// They hold what's seen, or else as much of the machine's gain, and of what the servers were sure
// to have before it, as anyone's regions have room for.
fn held_by_gain(all: [Holder], stock: Stock) -> Int {
  by_one = all.map(each => each.touched.amount).max() else 0
  seen = max(shares.least_total(all.map(each => each.share)), by_one)
  seen + regions.unseen(mapped_by(all), stock.gained() + stock.servers_before, seen)
}

// A server may have filled its regions before the trial, which shows as no gain. So they count as
// full, beside the importer's own, as far as the machine has that much.
fn held_by_room(own: Held, ownership: Ownership, stock: Stock) -> Int {
  min(stock.now, regions.room(ownership.served) + own.seen + own.unseen)
}

// What's unseen of the importer's own goes to the first process that has mapped the largest such
// region, which is usually its maker. The stand-in for hidden regions counts as one.
fn importers_spare(all: [Holder], ownership: Ownership, own: Held) -> List<Spare> {
  at = all.find_max_by(each => {
    if each.is_server {
      -1
    } else {
      largest(each.mapped.filter(region => not region.is_among(ownership.served)))
    }
  }) else return []

  [Spare { at, room: own.unseen }]
}

// Each stage has the room that its shares leave in its regions. The largest region's comes first.
fn servers_spares(all: [Holder]) -> List<Spare> {
  places = List.filled_by(all.size, at => at).filter(at => all[at].is_server and not all[at].hides)
  places
    .sorted_by(at => -largest(all[at].mapped))
    .group_by(at => all[at].stage[..])
    .map((_, stage) => {
      group = stage.map(at => all[at])
      in_shares = amounts.total(group.map(each => each.share.amount))
      Spare { at: stage[0], room: max(regions.room(mapped_by(group)) - in_shares, 0) }
    })
}

// Each may be charged the shares of its workers that weren't read.
fn touched_spares(all: [Holder]) -> List<Spare> {
  List.filled_by(all.size, at => Spare {
    at,
    room: max(all[at].touched.amount - all[at].share.amount, 0),
  })
}

fn mapped_by(group: [Holder]) -> List<Region> { group.flat_map(each => each.mapped) }

fn largest(mapped: [Region]) -> Amount { mapped.map(region => region.size).max() else 0 }
