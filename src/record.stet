// The breeders' record of the season so far, and what it settles about the list.
import ./plants { Cross }

pub table Status | spends_flowers: Bool {
  made           | true
  failed         | true
  wanted         | false
  barred         | false
}

// What a cross in the list is, going by all the rows for its pair.
pub type Standing = made | wanted | new

// One row of the record. A pair may have several, either way round.
pub data Entry { line: Int, cross: Cross, status: Status } where cross.mother != cross.father

pub type Record {
  pub readonly entries: List<Entry>,
  // The crosses that have to be in the list.
  pub readonly fixed: List<Cross>,
  // An index of the entries, since the search asks about millions of pairs.
  statuses: Set<(Pair, Status)>,
}
  // Those are the made and wanted pairs, once each.
  claim every entry in @entries {
    if entry.status is :made | :wanted { @fixed.any(cross => cross.is_same_pair(entry.cross)) }
  }
  claim every cross in @fixed {
    has_entry(@entries, cross, :made) or has_entry(@entries, cross, :wanted)
  }
  claim every i in 0..@fixed.size {
    every j in 0..i { not @fixed[i].is_same_pair(@fixed[j]) }
  }
  // Each of them takes at least one flower of each parent.
  claim every plant: Int {
    @fixed.count(cross => cross.has(plant)) <= flowers_needed(@entries, @fixed, plant)
  }
  claim every cross: Cross {
    every status: Status {
      @statuses.has((pair_of(cross), status)) == has_entry(@entries, cross, status)
    }
  }

// Two plants, whichever is the mother.
data Pair { low: Size, high: Size }

fn pair_of(cross: Cross) -> Pair {
  Pair { low: min(cross.mother, cross.father), high: max(cross.mother, cross.father) }
}

pub spec fn has_entry(entries: [Entry], cross: Cross, status: Status) -> Bool {
  any entry in entries { entry.status == status and entry.cross.is_same_pair(cross) }
}

spec fn flowers_spent(entries: [Entry], plant: Int) -> Int {
  entries.count(entry => entry.cross.has(plant) and entry.status is :made | :failed)
}

spec fn still_to_make(entries: [Entry], crosses: [Cross], plant: Int) -> Int {
  crosses.count(cross => cross.has(plant) and not has_entry(entries, cross, :made))
}

// How many of a plant's flowers the whole season takes, if `crosses` is its list.
pub spec fn flowers_needed(entries: [Entry], crosses: [Cross], plant: Int) -> Int {
  flowers_spent(entries, plant) + still_to_make(entries, crosses, plant)
}

pub fn Record.new(entries: [Entry]) -> Record {
  claim result.entries == entries

  statuses = Set.of(entries.map(entry => (pair_of(entry.cross), entry.status)))
  var fixed = List<Cross>(), listed = Set<Pair>()
  for at, entry in entries {
    invariant every cross: Cross {
      listed.has(pair_of(cross)) == fixed.any(other => other.is_same_pair(cross))
    }

    invariant every done in entries[..at] {
      if done.status == :made
          or done.status == :wanted and not statuses.has((pair_of(done.cross), :made)) {
        listed.has(pair_of(done.cross))
      }
    }

    invariant every plant: Int {
      fixed.count(cross => cross.has(plant))
        <= flowers_spent(entries[..at], plant) + still_to_make(entries, fixed, plant)
    }

    pair = pair_of(entry.cross)
    deciding: Status = if statuses.has((pair, :made)) { :made } else { :wanted }
    if entry.status == deciding and not listed.has(pair) {
      listed.add(pair)
      fixed.push(entry.cross)
    }
  }

  Record { entries, fixed, statuses }
}

// Whether any row for these two plants has this status.
pub fn Record.says(self, cross: Cross, status: Status) -> Bool {
  claim result == has_entry(@entries, cross, status)

  @statuses.has((pair_of(cross), status))
}

pub fn Record.standing(self, cross: Cross) -> Standing {
  if @says(cross, :made) { :made } else if @says(cross, :wanted) { :wanted } else { :new }
}

// Returns how many of each plant's flowers are spent, or set aside for a wanted cross.
pub fn Record.flowers_taken(self, plants: Size) -> List<Int> {
  claim result.size == plants
  claim every plant, taken in result { taken == flowers_needed(@entries, @fixed, plant) }

  var taken = List.filled(plants, 0)
  for at, entry in @entries {
    invariant every plant, count in taken { count == flowers_spent(@entries[..at], plant) }

    if entry.status.spends_flowers { take_flowers(edit taken, entry.cross) }
  }

  for at, cross in @fixed {
    invariant every plant, count in taken { count == flowers_needed(@entries, @fixed[..at], plant) }

    if not @says(cross, :made) { take_flowers(edit taken, cross) }
  }

  taken
}

fn take_flowers(edit taken: [Int], cross: Cross) {
  taken[cross.mother] += 1
  taken[cross.father] += 1
}
