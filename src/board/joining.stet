// Puts finished buildings back on the board.
part of board

// This has the position of the first returning building whose block has parts of two claimed jobs.
pub data JoinsClaimedJobs { position: Size }

// Puts finished buildings back on the board. Each one's block joins the claimed job that it has
// part of, or else goes on offer. A refusal relies on the store to discard the change.
pub fn Board.restore(edit self, edit tx: Tx, returning: [Site], survey: Survey) {
  claim if succeeds { @keeps_layout_of(old self, []) }
  claim if succeeds { @keeps_holders_of(old self) }
  claim if succeeds and (old self).can_restore(returning, survey) {
    @has_whole_blocks(survey) and @keeps_claimed_work_of(old self)
  }

  claim if succeeds {
    every what: Tally {
      @tally(what) == (old self).tally(what) + returning.sum(site => site.tally(what))
    }
  }

  adjoining = @jobs_across(blocks.walls_of(returning, survey), survey)
  var sites = copy returning, closed = List<Square>(), claimed = List<(Text, Job)>()
  for done, id in adjoining {
    invariant @keeps_layout_of(old self, closed)
    invariant @has_closed(old self, adjoining[..done])
    invariant (old self).yields(sites, returning, adjoining[..done])
    invariant every (held, job) in claimed {
      identical((old self).jobs.row(held), some(job))
        and job.holder is not none
        and closed.has(job.area.square)
    }

    invariant (old self).has_each_once(claimed)
      and every it in claimed { adjoining[..done].has(it.0) }
    invariant every held in adjoining[..done] {
      (old self).jobs.row(held)?.holder is none or any it in claimed { it.0 == held }
    }

    invariant every what: Tally {
      @tally(what) + sites.sum(site => site.tally(what))
        == (old self).tally(what) + returning.sum(site => site.tally(what))
    }

    job = @job(id)
    sites.append(@close(id).sites())
    closed.push(job.area.square)
    if job.holder is not none { claimed.push((id, job)) }
  }

  joined = blocks.of(sites, survey)
  owners = claimed.map(((_, job)) => job.area.value)
  work = areas.regroup(owners, joined)
  if not work.contested.is_empty() {
    position = find_first_in(work.contested, returning.map(site => site.id))
      else panic("nothing else joins two jobs")
    fail JoinsClaimedJobs { position }
  }

  prove every i in 0..claimed.size {
    every building: Text {
      if (old self).can_restore(returning, survey) and owners[i].lists(building) {
        work.areas[i].lists(building)
      }
    }
  } by {
    jobs_are_disjoint(old self, claimed, owners)
    prove (old self).lists(claimed[i].0, building)
    prove sites.sum(site => site.tally(:building(building))) > 0
    prove any block in joined { blocks.lists(block.sites, building) }
  }

  spec emptied = self
  for index, (id, job) in claimed {
    invariant @keeps_layout_of(old self, closed)
    invariant @draws_on(emptied, joined)
    invariant every other: Text {
      adjoining.has(other) or identical(@jobs.row(other), (old self).jobs.row(other))
    }

    invariant every i in 0..index {
      @jobs.row(claimed[i].0) is some(now)
        and now.holder is not none
        and identical(now.area, work.areas[i])
    }

    invariant every other: Text {
      @has_same_holder(old self, other) or any i in index..claimed.size { claimed[i].0 == other }
    }

    invariant every what: Tally {
      @tally(what) == emptied.tally(what) + work.areas[..index].sum(area => area.tally(what))
    }

    spec without_job = self
    @jobs.insert(id, Job { area: Frozen.of(work.areas[index]), holder: job.holder })
    proof edit_spares_other_districts(without_job, self, id, job.area.square)
  }

  prove if (old self).can_restore(returning, survey) { @keeps_claimed_work_of(old self) }
  @offer(edit tx, work.unowned, closed)
  prove if (old self).can_restore(returning, survey) { @has_whole_blocks(survey) } by {
    restoring_leaves_whole_blocks(
      old self,
      emptied,
      self,
      returning,
      adjoining,
      sites,
      joined,
      survey,
    )
  }
}
