// Puts buildings on the board, when they're uploaded or their reports are rejected.
//
// An arriving building can join blocks that were in different jobs. So both begin by closing the
// jobs across its walls, and joining their blocks. They differ only where one of those jobs is
// claimed. An upload may not change a claimed job, so `State.upload` refuses it before it gets
// here. A rejection may add to one, so `restore` also gives each such job back to its holder.
part of board

// The saved walls of some buildings, and the ids of the jobs on their far sides.
pub data Border { walls: List<Wall>, jobs: List<Text> }

pub fn Board.border_of(self, sites: [Site], survey: Survey) -> Border {
  claim @is_border(result, sites, survey)
  claim every j in 0..result.jobs.size {
    every i in 0..j { result.jobs[i] != result.jobs[j] }
  }

  walls = blocks.walls_of(sites, survey)
  neighbors = walls.map(((_, neighbor)) => neighbor)
  found = @find_jobs(neighbors, survey)
  Border { walls, jobs: Set.of(neighbors.filter_map(neighbor => found.get(neighbor))).keys() }
}

// Puts uploaded buildings on offer.
pub fn Board.add(edit self, edit tx: Tx, new: [Site], border: Border) {
  proved require every id in border.jobs { @jobs.row(id)?.holder is none }
  claim @keeps_layout_of(old self, [])
  claim @keeps_claims_of(old self, [])
  claim every survey: Survey {
    if (old self).can_take(new, survey) and (old self).is_border(border, new, survey) {
      @has_sound_blocks(survey)
    }
  }

  claim @has_gained(old self, new)

  joined = @join(new, border)
  @offer(edit tx, take joined.blocks, joined.closed)
}

// This has the position of the first returning building whose block has parts of two claimed jobs.
pub data JoinsClaimedJobs { position: Size }

// Puts finished buildings back on the board. Each one's block joins the claimed job that it has
// part of, or else goes on offer. A refusal relies on the store to discard the change.
pub fn Board.restore(edit self, edit tx: Tx, returning: [Site], survey: Survey) {
  claim if succeeds { @keeps_layout_of(old self, []) }
  claim if succeeds { @keeps_holders_of(old self) }
  claim if succeeds and (old self).can_take(returning, survey) {
    @has_sound_blocks(survey) and @keeps_claimed_work_of(old self)
  }

  claim if succeeds { @has_gained(old self, returning) }

  border = @border_of(returning, survey)
  claimed = @claimed_among(border.jobs)
  joined = @join(returning, border)
  work = share_out(joined.blocks, claimed, returning)
  spec emptied = self
  @put_back(claimed, work.areas)
  @offer(edit tx, take work.unowned, joined.closed)

  prove if (old self).can_take(returning, survey) { @has_sound_blocks(survey) } by {
    arrival_leaves_sound_blocks(old self, emptied, self, returning, joined.blocks, survey)
  }

  prove if (old self).can_take(returning, survey) { @keeps_claimed_work_of(old self) } by {
    jobs_are_disjoint(old self, claimed)
    prove every i in 0..claimed.size {
      every building: Text {
        if (old self).lists(claimed[i].0, building) { @lists(claimed[i].0, building) }
      }
    }
  }
}

// These blocks are off the board, and `closed` has the squares of the jobs that they came from.
data Joined { blocks: List<Block>, closed: List<Square> }

// Closes the border's jobs, and joins their blocks to the arriving buildings.
fn Board.join(edit self, arriving: [Site], border: Border) -> Joined {
  claim @has_closed(old self, border.jobs) and @keeps_layout_of(old self, result.closed)
  claim every id in border.jobs {
    (old self).jobs.row(id) is some(job) and result.closed.has(job.area.square)
  }

  claim every id in border.jobs {
    every building: Text {
      if (old self).lists(id, building) { blocks.any_lists(result.blocks, building) }
    }
  }

  claim every what: Tally {
    @tally(what) + tally_of(result.blocks, what)
      == (old self).tally(what) + arriving.sum(site => site.tally(what))
  }

  claim every survey: Survey {
    if (old self).can_take(arriving, survey) and (old self).is_border(border, arriving, survey) {
      every block: Block {
        if @has(block) or result.blocks.has(block) { (old self).is_sound(block, arriving, survey) }
      }
    }
  }

  var pieces = arriving.map(site => Block { sites: [site], center: site.center })
  var closed = List<Square>()
  for done, id in border.jobs {
    invariant @has_closed(old self, border.jobs[..done]) and @keeps_layout_of(old self, closed)
    invariant (old self).yields(pieces, arriving, border.jobs[..done])
    invariant every what: Tally {
      @tally(what) + tally_of(pieces, what)
        == (old self).tally(what) + arriving.sum(site => site.tally(what))
    }

    area = @close(id)
    closed.push(area.square)
    pieces.append(take area.blocks)
  }

  spec gathered = pieces
  joined = blocks.join(pieces, border.walls)
  proof joining_leaves_sound_blocks(old self, self, arriving, border, gathered, joined)
  proof joining_loses_no_building(gathered, joined)
  Joined { blocks: joined, closed }
}

fn Board.claimed_among(self, ids: [Text]) -> List<(Text, Job)> {
  proved require every j in 0..ids.size {
    every i in 0..j { ids[i] != ids[j] }
  }

  claim @has_each_once(result)
  claim every (id, job) in result { ids.has(id) and job.holder is not none }
  claim every id in ids {
    @jobs.row(id)?.holder is none or any it in result { it.0 == id }
  }

  var claimed = List<(Text, Job)>()
  for done, id in ids {
    invariant every (held, job) in claimed { ids[..done].has(held) and job.holder is not none }

    job = @job(id)
    if job.holder is not none { claimed.push((id, job)) }
  }

  claimed
}

// Gives each block to the claimed job that it has part of, and fails if that's more than one.
fn share_out(joined: [Block], claimed: [(Text, Job)], returning: [Site]) -> areas.Regrouping {
  work = areas.regroup(claimed.map(((_, job)) => job.area.value), joined)
  if not work.contested.is_empty() {
    position = find_first_in(work.contested, returning.map(site => site.id))
      else panic("nothing else joins two jobs")
    fail JoinsClaimedJobs { position }
  }

  work
}

// Gives closed jobs back to their holders under the same ids, each with the area in its position.
fn Board.put_back(edit self, jobs: [(Text, Job)], grown: [Area]) {
  proved require jobs.size == grown.size and every (_, job) in jobs { job.holder is not none }
  claim @has_put_back(old self, jobs, grown)

  for index, (id, job) in jobs {
    invariant @has_put_back(old self, jobs[..index], grown[..index])

    spec without_job = self
    @jobs.insert(id, Job { area: Frozen.of(grown[index]), holder: job.holder })
    proof edit_spares_other_districts(without_job, self, id, grown[index].square)
  }
}
