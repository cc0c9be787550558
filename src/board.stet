// The jobs, which between them list every unfinished building.
//
// A district's open jobs are always what `areas.cut` makes of its open blocks. So there's no code
// just for merging: after work comes or goes, the district is cut again, and sparse squares come
// out as one.
part board/specs, proofs/board, proofs/restoring

import server/saved_state { Tx }
import server/store
import ./areas { Area, DayEffort, Measure, measure_of, tally_of }
import ./blocks { Block, Site, Tally, Wall }
import ./cells { is_cell_of }
import ./geometry { Bounds, Point }
import ./squares { Square, district_size }
import ./survey { Survey }

// A job is open until a contractor holds it. Its area is frozen, so reading a job doesn't copy it.
pub data Job { area: Frozen<Area>, holder: Text? = none }

// A job gets a new id whenever it gains a building, and all of its keys are then written again. So
// it has only a few, and none for each building.
pub data JobIndexes {
  cell: store.Index<Square>,
  claimed_in: store.Index<Square>,
  open_in: store.Index<Square>,
  holder: store.Index<Text>,
}

pub JobIndexes is store.Indexes<Text, Job> {
  fn add_keys(edit self, _id: Text, job: Job) {
    claim every key: Square {
      @cell.has(key) == ((old self).cell.has(key) or is_cell_of(key, job.area))
    }

    claim every id: Text {
      @holder.has(id) == ((old self).holder.has(id) or job.holder == some(id))
    }

    claim every key: Square {
      @claimed_in.has(key)
          == ((old self).claimed_in.has(key) or (job.holder is not none and job.is_in(key)))
        and @open_in.has(key)
          == ((old self).open_in.has(key) or (job.holder is none and job.is_in(key)))
    }

    keys = cells.of(job.area)
    for done, cell in keys {
      invariant every key: Square {
        @cell.has(key) == ((old self).cell.has(key) or keys[..done].has(key))
      }

      @cell.add(cell)
    }

    district = job.area.square.district()
    if job.holder is some(contractor) {
      @claimed_in.add(district)
      @holder.add(contractor)
    } else {
      @open_in.add(district)
    }
  }
}

pub const default_day = 100

pub type Board {
  pub readonly jobs: store.Table<Text, Job, store.InMemory, JobIndexes> = store.Table(),
  pub day: DayEffort = default_day,
}

pub Board is store.Tables

pub fn Board.new() -> Board { Board {} }

// The id of the job that lists this uploaded building.
pub fn Board.job_of(self, building: Str, survey: Survey) -> Text? {
  claim if result is some(id) {
    @lists(id, building)
  } else if @agrees_with(survey) {
    every id: Text { not @lists(id, building) }
  }

  @find_jobs([building], survey).get(building)
}

// The same for many buildings. It reads each job around them just once.
pub fn Board.find_jobs(self, buildings: [Text], survey: Survey) -> Map<Text, Text> {
  claim every building, id in result { @lists(id, building) }
  claim if @agrees_with(survey) {
    every building in buildings {
      every id: Text {
        if @lists(id, building) { result.has(building) }
      }
    }
  }

  var found = Map<Text, Text>()
  if buildings.is_empty() { return found }

  wanted = Set.of(buildings)
  centers = wanted.keys().map(id => survey.building(id).center())
  bounds = Bounds.around(centers)
  nearby = @jobs_around(centers)
  for done, id in nearby {
    invariant every building, job in found { @lists(job, building) }
    invariant every earlier in nearby[..done] {
      every site: Site {
        if @jobs.row(earlier) is some(job)
            and job.area.has(site)
            and bounds.has(site.center)
            and wanted.has(site.id) {
          found.has(site.id)
        }
      }
    }

    for building in @job(id).area.buildings_among(wanted, bounds) { found[building] = id }
  }

  prove every building in buildings {
    every id: Text {
      if @agrees_with(survey) and @lists(id, building) { found.has(building) }
    }
  } by {
    if @jobs.row(id) is some(job)
        and job.area.blocks.first_where(it => blocks.lists(it.sites, building)) is some(block)
        and block.sites.first_where(it => it.id == building) is some(site) {
      prove @has(block) and job.area.has(site) and site.agrees_with(survey)
      prove centers.has(site.center) and nearby.has(id)
    }
  }

  found
}

// Every job that has a building centered at one of these points, and perhaps some others.
fn Board.jobs_around(self, points: [Point]) -> List<Text> {
  claim every id: Text {
    if @jobs.row(id) is some(job) and cells.is_at_any(job.area, points) { result.has(id) }
  }

  var nearby = Set<Text>()
  keys = cells.at(points)
  for done, cell in keys {
    invariant every id: Text {
      every searched in keys[..done] {
        if @jobs.row(id) is some(job) and is_cell_of(searched, job.area) { nearby.has(id) }
      }
    }

    nearby.extend(@jobs.all_with_key(it => it.cell, cell).keys())
  }

  nearby.keys()
}

// Looks up a job by an id that was just read from the board.
pub fn Board.job(self, id: Str) -> Job { @jobs.get(id) else panic("the job is on the board") }

pub type Refusal =
  | no_such_job
  | no_open_job
  | already_claimed
  | not_claimed
  | not_holder
  | not_in_job(Size)   // This has the building's position in the caller's list.
  | shares_wall(Size)  // So does this.
  | cannot_keep
  | indivisible

pub fn Board.assign(edit self, id: Str, contractor: Str) {
  claim @keeps_layout_of(old self, [])
  claim @is_changed_only_for(contractor, old self)
  claim @draws_on(old self, [])
  claim succeeds == ((old self).jobs.row(id) is some(was) and was.holder is none)
  claim if succeeds {
    @jobs.row(id) is some(now) and now.holder == some(contractor)
  }

  claim every what: Tally { @tally(what) == (old self).tally(what) }

  job = @jobs.get(id) else fail Refusal.no_such_job
  if job.holder is not none { fail Refusal.already_claimed }
  @jobs.put(id, Job { ..job, holder: contractor })
}

// The open job that has the nearest block to `point`. A tie goes to the older job.
pub fn Board.nearest_open(self, point: Point) -> Text? {
  var best: (i128, Text)? = none
  for district in @open_districts().sorted_by(it => it.squared_distance(point)) {
    if best is some((distance, _)) and distance < district.squared_distance(point) { break }

    for row in @jobs.all_with_key(it => it.open_in, district) {
      area = row.value().area
      nearest = area.blocks[area.find_nearest_block(point)]
      candidate = (nearest.center.squared_distance(point), row.key())
      if best is some(so_far) and so_far < candidate { continue }
      best = candidate
    }
  }

  best.map(((_, id)) => id)
}

// Any open job, for a contractor who has no earlier work to be near.
pub fn Board.first_open(self) -> Text? { @jobs.all_by(it => it.open_in).limit(1).keys().first() }

// The districts that have an open job. This reads one job in each.
pub fn Board.open_districts(self) -> List<Square> {
  var districts = List<Square>()
  while @jobs.all_by(it => it.open_in).after(districts.last()).limit(1).values() is [job] {
    districts.push(job.area.square.district())
  }

  districts
}

fn Board.held_job(self, id: Str, contractor: Str) -> Job {
  job = @jobs.get(id) else fail Refusal.no_such_job
  if job.holder != some(contractor) { fail Refusal.not_holder }
  job
}

fn check_in_job(buildings: [Text], sites: [Site]) {
  in_job = Set.of(sites.map(site => site.id))
  if buildings.find_where(building => not in_job.has(building)) is some(index) {
    fail Refusal.not_in_job(index)
  }
}

// Takes buildings out of the caller's job, and returns them. The job ends with its last building.
pub fn Board.remove_finished(
  edit self,
  edit tx: Tx,
  id: Str,
  buildings: [Text],
  survey: Survey,
) -> List<Site> {
  claim @keeps_layout_of(old self, [])
  claim @is_changed_only_for(old tx.user_id, old self)
  claim succeeds
    == ((old self).is_held_by(id, old tx.user_id)
      and every building in buildings { (old self).lists(id, building) })
  claim if succeeds {
    every building: Text { blocks.lists(result, building) == buildings.has(building) }
  }

  claim if succeeds {
    every what: Tally {
      @tally(what) + result.sum(site => site.tally(what)) == (old self).tally(what)
    }
  }

  claim if succeeds and (old self).jobs.row(id) is some(was) {
    every site in result { was.area.has(site) }
  }

  claim if succeeds and (old self).jobs.row(id) is some(was) {
    every block: Block {
      if @has(block) {
        (old self).has(block) or is_left_of(block, was.area, buildings, survey)
      }
    }
  }

  job = @held_job(id, tx.user_id)
  sites = job.area.sites()
  check_in_job(buildings, sites)

  (finished, left) = blocks.pick_out(sites, buildings)
  if left.is_empty() {
    _ = @close(id)
    @offer(edit tx, [], [job.area.square])
  } else {
    area = Area { square: job.area.square, blocks: blocks.of(left, survey) }

    prove every other: Text {
      blocks.lists(left, other) == (blocks.lists(sites, other) and not buildings.has(other))
    }

    prove every block in area.blocks { is_left_of(block, job.area, buildings, survey) }
    @jobs.put(id, Job { area: Frozen.of(area), holder: job.holder })
  }

  finished
}

// Splits the caller's job, and returns the id of the part that they keep. That's the part with the
// building `keep`, or else the nearest to their earlier work. The rest goes on offer.
pub fn Board.split(edit self, edit tx: Tx, id: Str, keep: Text?, last_worked_at: Point?) -> Text {
  claim @keeps_layout_of(old self, [])
  claim @is_changed_only_for(old tx.user_id, old self)
  claim @draws_on(old self, [])
  claim succeeds
    == ((old self).is_held_by(id, old tx.user_id)
      and (old self).jobs.row(id) is some(was)
      and was.area.blocks.size > 1
      and if keep is some(building) { was.area.lists(building) })
  claim if succeeds {
    @is_held_by(result, old tx.user_id) and if keep is some(building) { @lists(result, building) }
  }

  // The part is smaller, and takes the place of the whole.
  claim if succeeds and (old self).jobs.row(id) is some(was) {
    @jobs.row(result) is some(part) and part.area.blocks.size < was.area.blocks.size
  }

  claim if succeeds {
    every other: Text {
      if @is_held_by(other, old tx.user_id) {
        other == result or (other != id and (old self).is_held_by(other, old tx.user_id))
      }
    }
  }

  claim every what: Tally { @tally(what) == (old self).tally(what) }

  Job { area, holder } = @held_job(id, tx.user_id)
  wanted = match (keep, last_worked_at) {
    (some(building), _) => area.find_block_with(building) else fail Refusal.cannot_keep
    (none, some(point)) => area.find_nearest_block(point)
    (none, none) => 0
  }

  parts = area.split(wanted) else fail Refusal.indivisible
  _ = @close(id)
  kept_id = tx.new_id()
  spec without_job = self
  @jobs.insert(kept_id, Job { area: Frozen.of(parts.kept), holder })
  proof edit_spares_other_districts(without_job, self, kept_id, parts.kept.square)
  @offer(edit tx, parts.released, [area.square, parts.kept.square])
  kept_id
}

// Puts what's left of the caller's job back on offer.
pub fn Board.hand_back(edit self, edit tx: Tx, id: Str) {
  claim @keeps_layout_of(old self, [])
  claim @is_changed_only_for(old tx.user_id, old self)
  claim @draws_on(old self, [])
  claim succeeds == (old self).is_held_by(id, old tx.user_id)
  claim if fails { identical(self, old self) }
  claim if succeeds { @keeps_claims_of(old self, [id]) }
  claim every what: Tally { @tally(what) == (old self).tally(what) }

  _ = @held_job(id, tx.user_id)
  @reopen(edit tx, id)
}

// The same for a manager, whoever holds the job.
pub fn Board.take_back(edit self, edit tx: Tx, id: Str) {
  claim @keeps_layout_of(old self, [])
  claim @draws_on(old self, [])
  claim succeeds == ((old self).jobs.row(id)?.holder is not none)
  claim if succeeds { @keeps_claims_of(old self, [id]) }
  claim every what: Tally { @tally(what) == (old self).tally(what) }

  job = @jobs.get(id) else fail Refusal.no_such_job
  if job.holder is none { fail Refusal.not_claimed }
  @reopen(edit tx, id)
}

// Puts these buildings of the caller's job back on offer, and leaves them the rest. They have to be
// whole blocks, or the two sides of a wall could go to different contractors.
pub fn Board.hand_back_buildings(edit self, edit tx: Tx, id: Str, buildings: [Text]) {
  claim @keeps_layout_of(old self, [])
  claim @is_changed_only_for(old tx.user_id, old self)
  claim @draws_on(old self, [])
  claim succeeds
    == ((old self).is_held_by(id, old tx.user_id)
      and (old self).jobs.row(id) is some(was)
      and (every building in buildings { was.area.lists(building) })
      and every block in was.area.blocks { not block.is_partly_in(buildings) })
  claim if fails { identical(self, old self) }
  claim every what: Tally { @tally(what) == (old self).tally(what) }

  // They're left with just what they didn't name, under the same id and square.
  claim if succeeds {
    every building: Text {
      (@is_held_by(id, old tx.user_id) and @lists(id, building))
        == ((old self).lists(id, building) and not buildings.has(building))
    }
  }

  claim @has_same_holder(old self, id) or @jobs.row(id)?.holder is none

  // No other claimed job changes, and nobody gains one.
  claim every other: Text {
    other == id
      or identical(@jobs.row(other), (old self).jobs.row(other))
      or (@jobs.row(other)?.holder is none and (old self).jobs.row(other)?.holder is none)
  }

  Job { area, holder } = @held_job(id, tx.user_id)
  check_in_job(buildings, area.sites())

  (released, kept) = blocks.pick_out_whole(area.blocks, buildings)
  if find_first_in(kept, buildings) is some(index) { fail Refusal.shares_wall(index) }
  if kept.is_empty() { return @reopen(edit tx, id) }

  @jobs.put(id, Job { area: Frozen.of(Area { square: area.square, blocks: kept }), holder })
  proof edit_spares_other_districts(old self, self, id, area.square)
  @offer(edit tx, released, [area.square])
}

// The ids of a contractor's jobs, with each district's together.
pub fn Board.jobs_of(self, contractor: Str) -> List<Text> {
  claim every id: Text { result.has(id) == @is_held_by(id, contractor) }

  @jobs
    .all_with_key(it => it.holder, contractor)
    .keys()
    .sorted_by(id => @job(id).area.square.district())
}

// A contractor can hold the whole city, and other writers wait for each change. So one takes back
// at most this many buildings, or else a single job.
const take_back_limit = 1_000

// Takes back the first of these jobs, up to `take_back_limit`, and returns how many it got through.
// It passes over any that the contractor no longer holds.
pub fn Board.take_back_some(edit self, edit tx: Tx, contractor: Str, ids: [Text]) -> Size {
  claim before Board.offer(_, _, work, closed) {
    closed.size == 1 or work.sum(block => block.sites.size) <= take_back_limit
  }

  claim min(1, ids.size) <= result <= ids.size
  claim every id: Text {
    if @is_held_by(id, contractor) {
      (old self).is_held_by(id, contractor) and not ids[..result].has(id)
    }
  }

  claim @keeps_layout_of(old self, [])
  claim @is_changed_only_for(contractor, old self)
  claim @draws_on(old self, [])
  claim every what: Tally { @tally(what) == (old self).tally(what) }

  // They're offered together, so that each district is planned only once.
  var work = List<Block>(), closed = List<Square>(), buildings = 0, done: Size = 0
  while done < ids.size {
    invariant buildings == work.sum(block => block.sites.size)
    invariant closed.size == 1 or buildings <= take_back_limit
    invariant @keeps_layout_of(old self, closed)
    invariant @is_changed_only_for(contractor, old self)
    invariant every id: Text {
      if @is_held_by(id, contractor) {
        (old self).is_held_by(id, contractor) and not ids[..done].has(id)
      }
    }

    invariant @draws_on(old self, []) and every block in work { (old self).has(block) }
    invariant every what: Tally {
      @tally(what) + tally_of(work, what) == (old self).tally(what)
    }

    if @jobs.get(ids[done]) is some(job) and job.holder == some(contractor) {
      size = job.area.building_count()
      if not closed.is_empty() and buildings + size > take_back_limit { break }

      area = @close(ids[done])
      work.extend(area.blocks)
      closed.push(area.square)
      buildings += size
    }

    done += 1
  }

  @offer(edit tx, work, closed)
  done
}

fn Board.reopen(edit self, edit tx: Tx, id: Str) {
  claim @keeps_claims_of(old self, [id])
  claim @keeps_layout_of(old self, [])
  claim if (old self).jobs.row(id)?.holder is some(holder) {
    @is_changed_only_for(holder, old self)
  }

  claim @draws_on(old self, [])
  claim every what: Tally { @tally(what) == (old self).tally(what) }

  area = @close(id)
  @offer(edit tx, area.blocks, [area.square])
}

// This has the position of the first returning building whose block has parts of two claimed jobs.
pub data JoinsClaimedJobs { position: Size }

// Puts finished buildings back on the board. Each one's block joins the claimed job that it has
// part of, or else goes on offer. A refusal relies on the store to discard the change.
pub fn Board.restore(edit self, edit tx: Tx, returning: [Site], survey: Survey) {
  claim if succeeds { @keeps_layout_of(old self, []) }
  claim if succeeds { @keeps_holders_of(old self) }
  claim if succeeds and (old self).can_restore(returning, survey) {
    @has_whole_blocks(survey) and @keeps_claimed_work_of(old self)
  }

  claim if succeeds {
    every what: Tally {
      @tally(what) == (old self).tally(what) + returning.sum(site => site.tally(what))
    }
  }

  adjoining = @jobs_across(blocks.walls_of(returning, survey), survey)
  var sites = copy returning, closed = List<Square>(), claimed = List<(Text, Job)>()
  for done, id in adjoining {
    invariant @keeps_layout_of(old self, closed)
    invariant @has_closed(old self, adjoining[..done])
    invariant (old self).yields(sites, returning, adjoining[..done])
    invariant every (held, job) in claimed {
      identical((old self).jobs.row(held), some(job))
        and job.holder is not none
        and closed.has(job.area.square)
    }

    invariant (old self).has_each_once(claimed)
      and every it in claimed { adjoining[..done].has(it.0) }
    invariant every held in adjoining[..done] {
      (old self).jobs.row(held)?.holder is none or any it in claimed { it.0 == held }
    }

    invariant every what: Tally {
      @tally(what) + sites.sum(site => site.tally(what))
        == (old self).tally(what) + returning.sum(site => site.tally(what))
    }

    job = @job(id)
    sites.append(@close(id).sites())
    closed.push(job.area.square)
    if job.holder is not none { claimed.push((id, job)) }
  }

  joined = blocks.of(sites, survey)
  owners = claimed.map(((_, job)) => job.area.value)
  work = areas.regroup(owners, joined)
  if not work.contested.is_empty() {
    position = find_first_in(work.contested, returning.map(site => site.id))
      else panic("nothing else joins two jobs")
    fail JoinsClaimedJobs { position }
  }

  prove every i in 0..claimed.size {
    every building: Text {
      if (old self).can_restore(returning, survey) and owners[i].lists(building) {
        work.areas[i].lists(building)
      }
    }
  } by {
    jobs_are_disjoint(old self, claimed, owners)
    prove (old self).lists(claimed[i].0, building)
    prove sites.sum(site => site.tally(:building(building))) > 0
    prove any block in joined { blocks.lists(block.sites, building) }
  }

  spec emptied = self
  for index, (id, job) in claimed {
    invariant @keeps_layout_of(old self, closed)
    invariant @draws_on(emptied, joined)
    invariant every other: Text {
      adjoining.has(other) or identical(@jobs.row(other), (old self).jobs.row(other))
    }

    invariant every i in 0..index {
      @jobs.row(claimed[i].0) is some(now)
        and now.holder is not none
        and identical(now.area, work.areas[i])
    }

    invariant every other: Text {
      @has_same_holder(old self, other) or any i in index..claimed.size { claimed[i].0 == other }
    }

    invariant every what: Tally {
      @tally(what) == emptied.tally(what) + work.areas[..index].sum(area => area.tally(what))
    }

    spec without_job = self
    @jobs.insert(id, Job { area: Frozen.of(work.areas[index]), holder: job.holder })
    proof edit_spares_other_districts(without_job, self, id, job.area.square)
  }

  prove if (old self).can_restore(returning, survey) { @keeps_claimed_work_of(old self) }
  @offer(edit tx, work.unowned, closed)
  prove if (old self).can_restore(returning, survey) { @has_whole_blocks(survey) } by {
    restoring_leaves_whole_blocks(
      old self,
      emptied,
      self,
      returning,
      adjoining,
      sites,
      joined,
      survey,
    )
  }
}

// The ids of the jobs on the far sides of these walls.
pub fn Board.jobs_across(self, walls: [Wall], survey: Survey) -> List<Text> {
  claim if @agrees_with(survey) {
    every wall in walls { has_job_of(wall.1, result, self) }
  }

  neighbors = walls.map(((_, neighbor)) => neighbor)
  found = @find_jobs(neighbors, survey)
  Set.of(neighbors.filter_map(neighbor => found.get(neighbor))).keys()
}

// The position of the first of these buildings that's in one of the blocks.
fn find_first_in(work: [Block], buildings: [Text]) -> Size? {
  claim if result is some(position) { position < buildings.size }
  claim (result is none) == every block in work {
    every site in block.sites { not buildings.has(site.id) }
  }

  inside = Set.of(work.flat_map(block => block.sites.map(site => site.id)))
  buildings.find_where(building => inside.has(building))
}

// Removes a job, and leaves it to the caller to find a place for its work.
pub fn Board.close(edit self, id: Str) -> Area {
  claim @keeps_layout_of(old self, [result.square])
  claim (old self).jobs.row(id) is some(job) and identical(job.area, result)
  claim @jobs.row(id) is none and @jobs.differs_only_at((old self).jobs, id)
  claim @draws_on(old self, [])
  claim every what: Tally { @tally(what) == (old self).tally(what) - result.tally(what) }

  area = @job(id).area
  @jobs.remove(id)
  proof edit_spares_other_districts(old self, self, id, area.square)
  area
}

// Puts blocks on offer, and plans again both where they land and around the squares whose jobs have
// just `changed`.
pub fn Board.offer(edit self, edit tx: Tx, take work: List<Block>, changed: [Square]) {
  claim @keeps_layout_of(old self, [])
  claim if (old self).is_on_grid() {
    every square in changed { @is_well_cut_around(square) }
  }

  claim @draws_on(old self, work)
  claim @is_replanned_from(old self)
  claim every what: Tally {
    @tally(what) == (old self).tally(what) + tally_of(work, what)
  }

  arrivals = by_district(work, changed)
  spec all = arrivals
  for done, arrival in take arrivals {
    invariant @keeps_layout_of(old self, [])
    invariant if (old self).is_on_grid() {
      every area in all[..done] { @is_well_cut_around(area.square) }
    }

    invariant every what: Tally {
      @tally(what) == (old self).tally(what) + all[..done].sum(area => area.tally(what))
    }

    @plan(edit tx, arrival.square, take arrival.blocks)
  }
}

// Sorts work into its districts, and adds an empty area for any other district that has `changed`.
fn by_district(take work: List<Block>, changed: [Square]) -> List<Area> {
  claim every area in result { area.square.is_district() and area.is_centered() }
  claim every area in result {
    every block in area.blocks { work.has(block) }
  }

  claim every square in changed {
    any area in result { area.square.shares_district(square) }
  }

  claim every what: Tally { result.sum(area => area.tally(what)) == tally_of(work, what) }

  var arrivals = areas.by_square(work, district_size)
  for square in changed {
    district = square.district()
    if not arrivals.any(area => area.square == district) {
      arrivals.push(Area { square: district, blocks: [] })
    }
  }

  arrivals
}

// Cuts a district's open work again, along with the blocks that are arriving. A job that comes out
// the same is left alone, and any other gets a new id, so nobody claims a job that has changed
// since they looked.
fn Board.plan(edit self, edit tx: Tx, district: Square, take arriving: List<Block>) {
  proved require district.is_district() and areas.are_centered_in(district, arriving)
  claim @keeps_layout_of(old self, [])
  claim if (old self).is_on_grid() { @is_well_cut_around(district) }
  claim @draws_on(old self, arriving)
  claim @is_replanned_from(old self)
  claim every what: Tally {
    @tally(what) == (old self).tally(what) + tally_of(arriving, what)
  }

  current = @jobs_in(district)
  var open = arriving, held = List<Square>()
  for done, (_, job) in current {
    invariant if @is_on_grid() { areas.are_centered_in(district, open) }
    invariant every block in open { (old self).has(block) or (old arriving).has(block) }
    invariant every what: Tally {
      tally_of(open, what) == tally_of(old arriving, what) + open_tally(current[..done], what)
    }

    proof {
      if @is_on_grid() { squares.district_covers(district, job.area.square) }
    }

    if job.holder is none { open.extend(job.area.blocks) } else { held.push(job.area.square) }
  }

  planned = areas.cut(district, open, held, @day)
  spec cut = planned
  missing = @close_unplanned(current, planned)
  @add_open_jobs(edit tx, missing)

  prove @fits_in(district)
  prove every square: Square {
    if (old self).is_on_grid()
        and square.is_on_grid()
        and (district.shares_district(square) or (old self).is_well_cut_in(square)) {
      @is_well_cut_in(square)
    }
  } by {
    plan_cuts_well(old self, self, district, current, cut, held, square)
  }
}

fn Board.jobs_in(self, district: Square) -> List<(Text, Job)> {
  claim if district.is_district() { lists_district(result, self, district) }

  var found = @jobs.all_with_key(it => it.open_in, district).to_list()
  found.append(@jobs.all_with_key(it => it.claimed_in, district).to_list())
  found
}

// Closes those of the `current` jobs that are open and aren't in the plan. Returns the areas of the
// plan that have no job yet.
fn Board.close_unplanned(
  edit self,
  current: [(Text, Job)],
  take planned: List<Area>,
) -> List<Area> {
  proved require @has_each_once(current) and every area in planned { area.fits(@day) }
  claim @has_dropped_open_jobs(old self, current) and every area in result { planned.has(area) }
  claim @is_on_course(old self, current, planned, result)

  count = planned.size
  var positions = Map<Text, Size>(), missing = Map<Size, Area>()
  for position, area in take planned {
    invariant every earlier, it in missing { earlier < position and (old planned).has(it) }
    invariant @is_on_course(old self, [], (old planned)[..position], missing.values())

    positions[area.first_building()] = position
    missing[position] = area
  }

  for done, (id, job) in current {
    invariant every i in done..current.size {
      identical(@jobs.row(current[i].0), some(current[i].1))
    }

    invariant @is_on_course(old self, current[..done], old planned, missing.values())

    if job.holder is not none { continue }
    if positions.get(job.area.first_building()) is some(position)
        and missing.get(position) is some(area)
        and area == job.area.value {
      _ = missing.swap_remove(position)
    } else {
      @jobs.remove(id)
    }
  }

  // They go back into the plan's order, which decides the order of their ids.
  var in_order = List<Area>()
  for position in 0..count {
    invariant every later, area in missing { position <= later < count and (old planned).has(area) }
    invariant @is_on_course(old self, current, old planned, in_order + missing.values())

    in_order.push(missing.swap_remove(position) else continue)
  }

  in_order
}

fn Board.add_open_jobs(edit self, edit tx: Tx, take new: List<Area>) {
  claim @has_added(old self, new)

  for done, area in take new {
    invariant @has_added(old self, (old new)[..done])

    @jobs.insert(tx.new_id(), Job { area: Frozen.of(area) })
  }
}
