// Handing back and taking back, which put claimed work on offer again.
part of board

// Puts what's left of the caller's job back on offer.
pub fn Board.hand_back(edit self, edit tx: Tx, id: Str) {
  claim @keeps_layout_of(old self, [])
  claim @is_changed_only_for(old tx.user_id, old self)
  claim @draws_on(old self, [])
  claim succeeds == (old self).is_held_by(id, old tx.user_id)
  claim if fails { identical(self, old self) }
  claim if succeeds { @keeps_claims_of(old self, [id]) }
  claim every what: Tally { @tally(what) == (old self).tally(what) }

  _ = @held_job(id, tx.user_id)
  @reopen(edit tx, id)
}

// The same for a manager, whoever holds the job.
pub fn Board.take_back(edit self, edit tx: Tx, id: Str) {
  claim @keeps_layout_of(old self, [])
  claim @draws_on(old self, [])
  claim succeeds == ((old self).jobs.row(id)?.holder is not none)
  claim if succeeds { @keeps_claims_of(old self, [id]) }
  claim every what: Tally { @tally(what) == (old self).tally(what) }

  job = @jobs.get(id) else fail Refusal.no_such_job
  if job.holder is none { fail Refusal.not_claimed }
  @reopen(edit tx, id)
}

fn Board.reopen(edit self, edit tx: Tx, id: Str) {
  claim @keeps_claims_of(old self, [id])
  claim @keeps_layout_of(old self, [])
  claim if (old self).jobs.row(id)?.holder is some(holder) {
    @is_changed_only_for(holder, old self)
  }

  claim @draws_on(old self, [])
  claim every what: Tally { @tally(what) == (old self).tally(what) }

  area = @close(id)
  @offer(edit tx, area.blocks, [area.square])
}

// Puts these buildings of the caller's job back on offer, and leaves them the rest. They have to be
// whole blocks, or the two sides of a wall could go to different contractors.
pub fn Board.hand_back_buildings(edit self, edit tx: Tx, id: Str, buildings: [Text]) {
  claim @keeps_layout_of(old self, [])
  claim @is_changed_only_for(old tx.user_id, old self)
  claim @draws_on(old self, [])
  claim succeeds
    == ((old self).is_held_by(id, old tx.user_id)
      and (old self).jobs.row(id) is some(was)
      and (every building in buildings { was.area.lists(building) })
      and every block in was.area.blocks { not block.is_partly_in(buildings) })
  claim if fails { identical(self, old self) }
  claim every what: Tally { @tally(what) == (old self).tally(what) }

  // They're left with just what they didn't name, under the same id and square.
  claim if succeeds {
    every building: Text {
      (@is_held_by(id, old tx.user_id) and @lists(id, building))
        == ((old self).lists(id, building) and not buildings.has(building))
    }
  }

  claim @has_same_holder(old self, id) or @jobs.row(id)?.holder is none

  // No other claimed job changes, and nobody gains one.
  claim every other: Text {
    other == id
      or identical(@jobs.row(other), (old self).jobs.row(other))
      or (@jobs.row(other)?.holder is none and (old self).jobs.row(other)?.holder is none)
  }

  Job { area, holder } = @held_job(id, tx.user_id)
  check_in_job(buildings, area.sites())

  (released, kept) = blocks.pick_out_whole(area.blocks, buildings)
  if find_first_in(kept, buildings) is some(index) { fail Refusal.shares_wall(index) }
  if kept.is_empty() { return @reopen(edit tx, id) }

  @jobs.put(id, Job { area: Frozen.of(Area { square: area.square, blocks: kept }), holder })
  proof edit_spares_other_districts(old self, self, id, area.square)
  @offer(edit tx, released, [area.square])
}

// ## Taking back all of a contractor's jobs

// The ids of a contractor's jobs, with each district's together.
pub fn Board.jobs_of(self, contractor: Str) -> List<Text> {
  claim every id: Text { result.has(id) == @is_held_by(id, contractor) }

  @jobs
    .all_with_key(it => it.holder, contractor)
    .keys()
    .sorted_by(id => @job(id).area.square.district())
}

// A contractor can hold the whole city, and other writers wait for each change. So one takes back
// at most this many buildings, or else a single job.
const take_back_limit = 1_000

// Takes back the first of these jobs, up to `take_back_limit`, and returns how many it got through.
// It passes over any that the contractor no longer holds.
pub fn Board.take_back_some(edit self, edit tx: Tx, contractor: Str, ids: [Text]) -> Size {
  claim before Board.offer(_, _, work, closed) {
    closed.size == 1 or work.sum(block => block.sites.size) <= take_back_limit
  }

  claim min(1, ids.size) <= result <= ids.size
  claim every id: Text {
    if @is_held_by(id, contractor) {
      (old self).is_held_by(id, contractor) and not ids[..result].has(id)
    }
  }

  claim @keeps_layout_of(old self, [])
  claim @is_changed_only_for(contractor, old self)
  claim @draws_on(old self, [])
  claim every what: Tally { @tally(what) == (old self).tally(what) }

  // They're offered together, so that each district is planned only once.
  var work = List<Block>(), closed = List<Square>(), buildings = 0, done: Size = 0
  while done < ids.size {
    invariant buildings == work.sum(block => block.sites.size)
    invariant closed.size == 1 or buildings <= take_back_limit
    invariant @keeps_layout_of(old self, closed)
    invariant @is_changed_only_for(contractor, old self)
    invariant every id: Text {
      if @is_held_by(id, contractor) {
        (old self).is_held_by(id, contractor) and not ids[..done].has(id)
      }
    }

    invariant @draws_on(old self, []) and every block in work { (old self).has(block) }
    invariant every what: Tally {
      @tally(what) + tally_of(work, what) == (old self).tally(what)
    }

    if @jobs.get(ids[done]) is some(job) and job.holder == some(contractor) {
      size = job.area.building_count()
      if not closed.is_empty() and buildings + size > take_back_limit { break }

      area = @close(ids[done])
      work.extend(area.blocks)
      closed.push(area.square)
      buildings += size
    }

    done += 1
  }

  @offer(edit tx, work, closed)
  done
}
