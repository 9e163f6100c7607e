// Works out how much shared memory the processes hold among them, and whom to charge for it.
import ./amounts { Amount }
import ./regions { Region }
import ./samples
import ./shares { Share }

// One process.
// - `touched`: what it's sure to hold by itself, even if the other shares are with unread workers.
// - `faulted`: a page for each fault that it took during the sample.
// - `hides`: it hides its regions, so `mapped` is a stand-in, which may overlap any other's.
pub data Holder {
  stage: Text,
  is_server: Bool,
  share: Share,
  touched: Amount,
  faulted: Int,
  mapped: List<Region>,
  hides: Bool,
}

fn Holder.is_shown_importer(self) -> Bool { not @is_server and not @hides }

// The machine's shared memory: all that it has `now`, the most that can be left of what it had
// `before` the importer started, and how much of that the servers were sure to have. `lent` is the
// most of their regions that the importer has had mapped in the trial.
pub data Stock { now: Amount = 0, before: Amount = 0, servers_before: Amount = 0, lent: Amount = 0 }

pub fn Stock.gained(self) -> Int { @now - @before }

// No more than `left` is from before the trial, and the servers are sure to have `served` now. What
// has been freed or overwritten, such as the last run's cache, mustn't hide what takes its place.
pub fn Stock.write_off(edit self, left: Amount, served: Amount) {
  gone = max(@before - left, 0)
  @before -= gone
  @servers_before -= min(gone, max(@servers_before - served, 0))
}

// Whose the regions are, going by the processes that show theirs.
// - `served`: those that a server has mapped.
// - `lent`: how much of those the importer has mapped too.
// - `own`: the importer's other regions.
// - `is_doubtful`: a server hides its regions, so any of `own` may be that server's too.
pub data Ownership { served: List<Region>, lent: Amount, own: List<Region>, is_doubtful: Bool }

pub fn Ownership.of(all: [Holder]) -> Ownership {
  served = mapped_by(all.filter(each => each.is_server and not each.hides))
  var lent = List<Region>(), own = List<Region>()
  for region in mapped_by(all.filter(each => each.is_shown_importer())) {
    if region.is_among(served) { lent.push(region) } else { own.push(region) }
  }

  is_doubtful = all.any(each => each.is_server and each.hides)
  Ownership { served, lent: regions.room(lent), own, is_doubtful }
}

pub fn Ownership.surely_own(self) -> List<Region> {
  if @is_doubtful { [] } else { @own }
}

// A process can let pages go and take them up again between two looks, and another's share may have
// had them meanwhile. Only its faults show that, and it can only matter where others map them too.
fn without_retaken(all: [Holder], lent_so_far: Amount) -> List<Holder> {
  var mappers = Map<Text, Int>()
  for each in all {
    for id in Set.of(each.mapped.map(region => region.id)) { mappers.increment(id) }
  }

  all.map(each => {
    in_common = regions.room(each.mapped.filter(region => mappers[region.id] > 1))
    retaken = min(each.faulted * samples.pages_per_read_fault, max(in_common, lent_so_far))
    Holder {
      ..each,
      share: Share { ..each.share, sure: max(each.share.sure - retaken, 0) },
      touched: max(each.touched - retaken, 0),
    }
  })
}

// The process `at` may hold so much more than anyone's share shows.
data Spare { at: Int, room: Amount }

// Where the shares leave doubt, the machine's total decides. Its gain counts as far as anyone's
// regions have room, and the rest of it as far as the servers' do.
pub fn charges(sampled: [Holder], ownership: Ownership, stock: Stock) -> List<Amount> {
  all = without_retaken(sampled, stock.lent)
  owner = all.find_max_by(each => largest(each.mapped)) else return []
  parts = all.map(each => each.share)
  seen = max(shares.least_total(parts), most_touched(sampled))
  unseen = regions.unseen(mapped_by(all), stock.gained() + stock.servers_before, seen)

  // The importer's own is what it holds outside the servers' regions.
  served = ownership.served
  importers = all.filter(each => each.is_shown_importer())
  own_room = regions.room(ownership.own)
  held = max(amounts.total(importers.map(each => each.share.sure)), most_touched(importers))
  own_seen = max(held - ownership.lent, 0)
  own = max(own_seen, min(stock.gained(), own_room))

  total = max(seen + unseen, min(stock.now, regions.room(served) + own))
  spares =
    importers_spare(all, served, own - own_seen) + servers_spares(all) + touched_spares(sampled)
  var charged =
    shares.divide(total, parts + spares.map(spare => Share { amount: spare.room, sure: 0 }), owner)
  for i, spare in spares { charged[spare.at] += charged[all.size + i] }
  charged.truncate(all.size)
  charged
}

fn mapped_by(group: [Holder]) -> List<Region> { group.flat_map(each => each.mapped) }

fn most_touched(group: [Holder]) -> Amount { group.map(each => each.touched).max() else 0 }

fn largest(mapped: [Region]) -> Amount { mapped.map(region => region.size).max() else 0 }

// It goes to the first process that has mapped the largest region, which is usually its maker.
fn importers_spare(all: [Holder], served: [Region], room: Amount) -> List<Spare> {
  at = all.find_max_by(each => {
    if each.is_server {
      -1
    } else {
      largest(each.mapped.filter(region => not region.is_among(served)))
    }
  }) else return []

  [Spare { at, room }]
}

// Each stage has the room that its shares leave in its regions. The largest region's comes first.
fn servers_spares(all: [Holder]) -> List<Spare> {
  places = List.filled_by(all.size, at => at).filter(at => all[at].is_server and not all[at].hides)
  places
    .sorted_by(at => -largest(all[at].mapped))
    .group_by(at => all[at].stage[..])
    .map((_, stage) => {
      group = stage.map(at => all[at])
      in_shares = amounts.total(group.map(each => each.share.amount))
      Spare { at: stage[0], room: max(regions.room(mapped_by(group)) - in_shares, 0) }
    })
}

// Each may be charged the shares of its workers that weren't read.
fn touched_spares(all: [Holder]) -> List<Spare> {
  List.filled_by(all.size, at => Spare { at, room: max(all[at].touched - all[at].share.amount, 0) })
}
