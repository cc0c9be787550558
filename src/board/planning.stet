// Puts work on offer.
//
// A district's open jobs are always what `areas.cut` makes of its open blocks. So there's no code
// just for merging: after work comes or goes, the district is cut again, and sparse squares come
// out as one.
part of board

// Puts blocks on offer, and plans again both where they land and around the squares whose jobs have
// just `changed`.
pub fn Board.offer(edit self, edit tx: Tx, take work: List<Block>, changed: [Square]) {
  claim @keeps_layout_of(old self, [])
  claim if (old self).is_on_grid() {
    every square in changed { @is_well_cut_around(square) }
  }

  claim @draws_on(old self, work)
  claim @is_replanned_from(old self)
  claim every what: Tally {
    @tally(what) == (old self).tally(what) + tally_of(work, what)
  }

  arrivals = by_district(work, changed)
  spec all = arrivals
  for done, arrival in take arrivals {
    invariant @keeps_layout_of(old self, [])
    invariant if (old self).is_on_grid() {
      every area in all[..done] { @is_well_cut_around(area.square) }
    }

    invariant every what: Tally {
      @tally(what) == (old self).tally(what) + all[..done].sum(area => area.tally(what))
    }

    @plan(edit tx, arrival.square, take arrival.blocks)
  }
}

// Sorts work into its districts, and adds an empty area for any other district that has `changed`.
fn by_district(take work: List<Block>, changed: [Square]) -> List<Area> {
  claim every area in result { area.square.is_district() and area.is_centered() }
  claim every area in result {
    every block in area.blocks { work.has(block) }
  }

  claim every square in changed {
    any area in result { area.square.shares_district(square) }
  }

  claim every what: Tally { result.sum(area => area.tally(what)) == tally_of(work, what) }

  var arrivals = areas.by_square(work, district_size)
  for square in changed {
    district = square.district()
    if not arrivals.any(area => area.square == district) {
      arrivals.push(Area { square: district, blocks: [] })
    }
  }

  arrivals
}

// Cuts a district's open work again, along with the blocks that are arriving. A job that comes out
// the same is left alone, and any other gets a new id, so nobody claims a job that has changed
// since they looked.
fn Board.plan(edit self, edit tx: Tx, district: Square, take arriving: List<Block>) {
  proved require district.is_district() and areas.are_centered_in(district, arriving)
  claim @keeps_layout_of(old self, [])
  claim if (old self).is_on_grid() { @is_well_cut_around(district) }
  claim @draws_on(old self, arriving)
  claim @is_replanned_from(old self)
  claim every what: Tally {
    @tally(what) == (old self).tally(what) + tally_of(arriving, what)
  }

  current = @jobs_in(district)
  var open = arriving, held = List<Square>()
  for done, (_, job) in current {
    invariant if @is_on_grid() { areas.are_centered_in(district, open) }
    invariant every block in open { (old self).has(block) or (old arriving).has(block) }
    invariant every what: Tally {
      tally_of(open, what) == tally_of(old arriving, what) + open_tally(current[..done], what)
    }

    proof {
      if @is_on_grid() { squares.district_covers(district, job.area.square) }
    }

    if job.holder is none { open.extend(job.area.blocks) } else { held.push(job.area.square) }
  }

  planned = areas.cut(district, open, held, @day)
  spec cut = planned
  missing = @close_unplanned(current, planned)
  @add_open_jobs(edit tx, missing)

  prove @fits_in(district)
  prove every square: Square {
    if (old self).is_on_grid()
        and square.is_on_grid()
        and (district.shares_district(square) or (old self).is_well_cut_in(square)) {
      @is_well_cut_in(square)
    }
  } by {
    plan_cuts_well(old self, self, district, current, cut, held, square)
  }
}

fn Board.jobs_in(self, district: Square) -> List<(Text, Job)> {
  claim if district.is_district() { lists_district(result, self, district) }

  var found = @jobs.all_with_key(it => it.open_in, district).to_list()
  found.append(@jobs.all_with_key(it => it.claimed_in, district).to_list())
  found
}

// Closes those of the `current` jobs that are open and aren't in the plan. Returns the areas of the
// plan that have no job yet.
fn Board.close_unplanned(
  edit self,
  current: [(Text, Job)],
  take planned: List<Area>,
) -> List<Area> {
  proved require @has_each_once(current) and every area in planned { area.fits(@day) }
  claim @has_dropped_open_jobs(old self, current) and every area in result { planned.has(area) }
  claim @is_on_course(old self, current, planned, result)

  count = planned.size
  var positions = Map<Text, Size>(), missing = Map<Size, Area>()
  for position, area in take planned {
    invariant every earlier, it in missing { earlier < position and (old planned).has(it) }
    invariant @is_on_course(old self, [], (old planned)[..position], missing.values())

    positions[area.first_building()] = position
    missing[position] = area
  }

  for done, (id, job) in current {
    invariant every i in done..current.size {
      identical(@jobs.row(current[i].0), some(current[i].1))
    }

    invariant @is_on_course(old self, current[..done], old planned, missing.values())

    if job.holder is not none { continue }
    if positions.get(job.area.first_building()) is some(position)
        and missing.get(position) is some(area)
        and area == job.area.value {
      _ = missing.swap_remove(position)
    } else {
      @jobs.remove(id)
    }
  }

  // They go back into the plan's order, which decides the order of their ids.
  var in_order = List<Area>()
  for position in 0..count {
    invariant every later, area in missing { position <= later < count and (old planned).has(area) }
    invariant @is_on_course(old self, current, old planned, in_order + missing.values())

    in_order.push(missing.swap_remove(position) else continue)
  }

  in_order
}

fn Board.add_open_jobs(edit self, edit tx: Tx, take new: List<Area>) {
  claim @has_opened(old self, new)

  for done, area in take new {
    invariant @has_opened(old self, (old new)[..done])

    @jobs.insert(tx.new_id(), Job { area: Frozen.of(area) })
  }
}
