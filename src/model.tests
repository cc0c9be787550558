// Random days at the company, checked after each step against a plain account of what has happened.
//
// The houses stand on a grid of lots, so two share a wall just when their lots are side by side.
// The grid lies across the corner of four districts.
import random
import server/saved_state
import ./board { Job }
import ./samples { house }
import ./squares { Square }
import ./state { State, manager_role }

const day = 100
const crew: List<Text> = ["ann", "bob", "cat"]

data Lot { column: Int, row: Int, complexity: Int, finished_by: Text? = none }

type Run { city: State, lots: Map<Text, Lot> = Map(), rng: random.Rng }

test "the rules hold through any sequence of uploads, claims, splits, reports and hand-backs" (
  seed: u64,
) {
  var run = Run { city: State(), rng: random.new(seed) }
  for name in crew { run.city.contractors.insert(name, state.Contractor { name }) }

  for step in 0..150 {
    user = crew[run.rng.below(crew.size)]
    others_jobs = run.held_by_others(user)

    // Fake changes that are made at the same moment would repeat one another's ids.
    run.take_step(user, Moment.from_seconds(step))
    expect run.held_by_others(user) == others_jobs
    run.expect_spec_holds()
    run.expect_jobs_are_well_sized()
  }
}

fn Run.take_step(edit self, user: Str, now: Moment) {
  var tx = saved_state.fake_tx(user, now)
  mine = @city.board.jobs.all().to_list().filter(((_, job)) => job.holder == some(user))
  kind = @rng.below(if mine.is_empty() { 3 } else { 8 })
  if kind < 2 { return @upload_house(now) }
  if kind == 2 {
    open = @city.board.jobs.all().to_list().filter(((_, job)) => job.holder is none)
    if @rng.choice(open) is some((id, _)) { expect @city.claim_job(user, id) == id }
    return
  }

  (id, job) = mine[@rng.below(mine.size)]
  buildings = buildings_of(job)
  building = buildings[@rng.below(buildings.size)]
  match kind {
    3 => {
      @city.finish(edit tx, id, [building])
      @lots[building].finished_by = user
    }
    4 | 5 => @city.board.hand_back(edit tx, id)
    else => if @are_all_joined(buildings) {
      expect @city.board.split(edit tx, id, building, none) fails :indivisible
    } else {
      kept_id = @city.board.split(edit tx, id, building, none)
      kept = buildings_of(@city.board.job(kept_id))
      expect kept.has(building) and kept.size < buildings.size
    }
  }
}

fn Run.upload_house(edit self, now: Moment) {
  lot = Lot { column: @rng.below(8) - 2, row: @rng.below(8) - 2, complexity: 1 + @rng.below(50) }
  id = "{lot.column}:{lot.row}"
  should_refuse = @lots.has(id) or @jobs().any(job => {
    job.holder is not none and buildings_of(job).any(other => @lots[other].adjoins(lot))
  })

  var draft = copy @city, tx = saved_state.fake_tx("meg", now, manager_role)
  draft.upload(edit tx, [(id, house(10 * lot.column, 10 * lot.row, lot.complexity))]) catch _ {
    expect should_refuse
    return
  }

  expect not should_refuse
  @city = draft
  @lots[id] = lot
}

fn Run.expect_spec_holds(self) {
  jobs = @jobs()
  unfinished = @lots.keys().filter(id => @lots[id].finished_by is none)
  expect jobs.flat_map(buildings_of).sorted() == unfinished.sorted()

  for job in jobs {
    inside = buildings_of(job)
    expect job.area.credit() == inside.sum(id => @lots[id].complexity)
    for outsider in unfinished.filter(id => not inside.has(id)) {
      expect not inside.any(id => @lots[id].adjoins(@lots[outsider]))
    }
  }

  for name in crew {
    expect @city.earned_by(name)
      == @lots.values().filter(lot => lot.finished_by == some(name)).sum(lot => lot.complexity)
  }
}

fn Run.expect_jobs_are_well_sized(self) {
  jobs = @jobs()
  open = jobs.filter(job => job.holder is none)
  for job in open {
    square = job.area.square
    expect 1 <= job.area.credit() <= day or @are_all_joined(buildings_of(job))
    expect open.count(other => is_within(other.area.square, square)) == 1

    // The next larger square has to have a reason not to be one job.
    if square.size == 1_024 { continue }
    size = 2 * square.size
    parent = Square {
      x: square.x - square.x.floor_mod(size),
      y: square.y - square.y.floor_mod(size),
      size,
    }

    is_too_much =
      open.filter(it => is_within(it.area.square, parent)).sum(it => it.area.credit()) > day
    expect is_too_much
      or jobs.any(it => it.holder is not none and is_within(it.area.square, parent))
  }
}

fn is_within(inner: Square, outer: Square) -> Bool {
  0 <= inner.x - outer.x <= outer.size - inner.size
    and 0 <= inner.y - outer.y <= outer.size - inner.size
}

fn Lot.adjoins(self, other: Lot) -> Bool {
  (@column - other.column).abs() + (@row - other.row).abs() == 1
}

fn Run.are_all_joined(self, buildings: [Text]) -> Bool {
  var reached: List<Text> = [buildings[0]]
  for _ in buildings {
    for id in buildings {
      if reached.any(other => @lots[other].adjoins(@lots[id])) { reached.push_unique(id) }
    }
  }

  reached.size == buildings.size
}

fn Run.jobs(self) -> List<Job> { @city.board.jobs.all().values() }

fn Run.held_by_others(self, user: Str) -> List<(Text, Job)> {
  @city.board.jobs.all().to_list().filter(((_, job)) => job.holder is some(name) and name != user)
}

fn buildings_of(job: Job) -> List<Text> {
  job.area.blocks.flat_map(block => block.sites.map(site => site.id))
}
