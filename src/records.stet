// What the diggers write down, and what it costs the mole.
import ./finds { Find }

// Layers are numbered from 1, just under the turf.
pub data Record { find: Find, layer: Int }

// Returns the number of pairs with the older find above the newer.
pub fn penalty(records: [Record]) -> Int {
  claim result == records.sum(upper => records.count(lower => is_older_above(upper, lower)))

  // A site that's in order is never penalized, and one that isn't never gets away with it.
  claim (result == 0) == every a in records {
    every b in records {
      if a.layer < b.layer { a.find.year >= b.find.year }
    }
  }

  records.sum(upper => records.count(lower => upper.contradicts(lower)))
}

// Returns the number of finds whose layer is also another's.
pub fn sharing_count(records: [Record]) -> Int {
  claim result == range_list(0, records.size).count(i => shares_layer(records, i))

  // It's 0 just when each find has the layer of its own that the best verdict needs.
  claim (result == 0) == every i in 0..records.size {
    every j in 0..i { records[i].layer != records[j].layer }
  }

  records.count(record => records.count(other => other.layer == record.layer) > 1)
}

spec fn shares_layer(records: [Record], i: Int) -> Bool {
  0 <= i < records.size
    and any j in 0..records.size { j != i and records[j].layer == records[i].layer }
}

spec fn is_older_above(upper: Record, lower: Record) -> Bool {
  upper.layer < lower.layer and upper.find.year < lower.find.year
}

// Says whether this is above the other one, and yet older.
pub fn Record.contradicts(self, lower: Record) -> Bool {
  @layer < lower.layer and @find.is_older_than(lower.find)
}

pub fn Record.is_out_of_order(self, records: [Record]) -> Bool {
  claim result
    == any other in records { is_older_above(self, other) or is_older_above(other, self) }

  records.any(other => @contradicts(other) or other.contradicts(self))
}
