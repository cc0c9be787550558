// The keys that jobs are looked up by.
part of board

// A job gets a new id whenever it gains a building, and all of its keys are then written again. So
// it has only a few, and none for each building.
pub data JobIndexes {
  cell: store.Index<Square>,
  claimed_in: store.Index<Square>,
  open_in: store.Index<Square>,
  holder: store.Index<Text>,
}

pub JobIndexes is store.Indexes<Text, Job> {
  fn add_keys(edit self, _id: Text, job: Job) {
    claim every key: Square {
      @cell.has(key) == ((old self).cell.has(key) or is_cell_of(key, job.area))
    }

    claim every id: Text {
      @holder.has(id) == ((old self).holder.has(id) or job.holder == some(id))
    }

    claim every key: Square {
      @claimed_in.has(key)
          == ((old self).claimed_in.has(key) or (job.holder is not none and job.is_in(key)))
        and @open_in.has(key)
          == ((old self).open_in.has(key) or (job.holder is none and job.is_in(key)))
    }

    keys = cells.of(job.area)
    for done, cell in keys {
      invariant every key: Square {
        @cell.has(key) == ((old self).cell.has(key) or keys[..done].has(key))
      }

      @cell.add(cell)
    }

    district = job.area.square.district()
    if job.holder is some(contractor) {
      @claimed_in.add(district)
      @holder.add(contractor)
    } else {
      @open_in.add(district)
    }
  }
}
