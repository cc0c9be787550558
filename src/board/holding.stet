// Claiming a job, and what its holder can then do with it, short of giving it up.
part of board

pub fn Board.assign(edit self, id: Str, contractor: Str) {
  claim @keeps_layout_of(old self, [])
  claim @is_changed_only_for(contractor, old self)
  claim @draws_on(old self, [])
  claim succeeds == ((old self).jobs.row(id) is some(was) and was.holder is none)
  claim if succeeds {
    @jobs.row(id) is some(now) and now.holder == some(contractor)
  }

  claim every what: Tally { @tally(what) == (old self).tally(what) }

  job = @jobs.get(id) else fail Refusal.no_such_job
  if job.holder is not none { fail Refusal.already_claimed }
  @jobs.put(id, Job { ..job, holder: contractor })
}

// Takes buildings out of the caller's job, and returns them. The job ends with its last building.
pub fn Board.remove_finished(
  edit self,
  edit tx: Tx,
  id: Str,
  buildings: [Text],
  survey: Survey,
) -> List<Site> {
  claim @keeps_layout_of(old self, [])
  claim @is_changed_only_for(old tx.user_id, old self)
  claim succeeds
    == ((old self).is_held_by(id, old tx.user_id)
      and every building in buildings { (old self).lists(id, building) })
  claim if succeeds {
    every building: Text { blocks.lists(result, building) == buildings.has(building) }
  }

  claim if succeeds {
    every what: Tally {
      @tally(what) + result.sum(site => site.tally(what)) == (old self).tally(what)
    }
  }

  claim if succeeds and (old self).jobs.row(id) is some(was) {
    every site in result { was.area.has(site) }
  }

  claim if succeeds and (old self).jobs.row(id) is some(was) {
    every block: Block {
      if @has(block) {
        (old self).has(block) or is_left_of(block, was.area, buildings, survey)
      }
    }
  }

  job = @held_job(id, tx.user_id)
  sites = job.area.sites()
  check_in_job(buildings, sites)

  (finished, left) = blocks.pick_out(sites, buildings)
  if left.is_empty() {
    _ = @close(id)
    @offer(edit tx, [], [job.area.square])
  } else {
    area = Area { square: job.area.square, blocks: blocks.of(left, survey) }

    prove every other: Text {
      blocks.lists(left, other) == (blocks.lists(sites, other) and not buildings.has(other))
    }

    prove every block in area.blocks { is_left_of(block, job.area, buildings, survey) }
    @jobs.put(id, Job { area: Frozen.of(area), holder: job.holder })
  }

  finished
}

// Splits the caller's job, and returns the id of the part that they keep. That's the part with the
// building `keep`, or else the nearest to their earlier work. The rest goes on offer.
pub fn Board.split(edit self, edit tx: Tx, id: Str, keep: Text?, last_worked_at: Point?) -> Text {
  claim @keeps_layout_of(old self, [])
  claim @is_changed_only_for(old tx.user_id, old self)
  claim @draws_on(old self, [])
  claim succeeds
    == ((old self).is_held_by(id, old tx.user_id)
      and (old self).jobs.row(id) is some(was)
      and was.area.blocks.size > 1
      and if keep is some(building) { was.area.lists(building) })
  claim if succeeds {
    @is_held_by(result, old tx.user_id) and if keep is some(building) { @lists(result, building) }
  }

  // The part is smaller, and takes the place of the whole.
  claim if succeeds and (old self).jobs.row(id) is some(was) {
    @jobs.row(result) is some(part) and part.area.blocks.size < was.area.blocks.size
  }

  claim if succeeds {
    every other: Text {
      if @is_held_by(other, old tx.user_id) {
        other == result or (other != id and (old self).is_held_by(other, old tx.user_id))
      }
    }
  }

  claim every what: Tally { @tally(what) == (old self).tally(what) }

  Job { area, holder } = @held_job(id, tx.user_id)
  wanted = match (keep, last_worked_at) {
    (some(building), _) => area.find_block_with(building) else fail Refusal.cannot_keep
    (none, some(point)) => area.find_nearest_block(point)
    (none, none) => 0
  }

  parts = area.split(wanted) else fail Refusal.indivisible
  _ = @close(id)
  kept_id = tx.new_id()
  spec without_job = self
  @jobs.insert(kept_id, Job { area: Frozen.of(parts.kept), holder })
  proof edit_spares_other_districts(without_job, self, kept_id, parts.kept.square)
  @offer(edit tx, parts.released, [area.square, parts.kept.square])
  kept_id
}

fn Board.held_job(self, id: Str, contractor: Str) -> Job {
  job = @jobs.get(id) else fail Refusal.no_such_job
  if job.holder != some(contractor) { fail Refusal.not_holder }
  job
}

fn check_in_job(buildings: [Text], sites: [Site]) {
  in_job = Set.of(sites.map(site => site.id))
  if buildings.find_where(building => not in_job.has(building)) is some(index) {
    fail Refusal.not_in_job(index)
  }
}
