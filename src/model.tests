// Random days at the company, checked after each step against a plain account of what has happened.
//
// The houses stand on a grid of lots, so two share a wall just when their lots are side by side.
// The grid lies across the corner of four districts.
import random
import server/saved_state { Tx }
import ./board { Job, Refusal }
import ./reports { Status, Verdict }
import ./samples { at, house }
import ./squares { Square }
import ./state { ReviewRefusal, State, UploadRefusal, manager_role }

const manager = "meg"

data Lot { column: Int, row: Int, complexity: Int, finished_by: Text? = none }

// Each of their `jobs` is a sorted list of buildings.
data Worker { jobs: List<List<Text>> = [], last_reported: Text? = none, is_dismissed: Bool = false }

data Filed { building: Text, worker: Text, status: Status = :pending }

type Run {
  city: State,
  lots: Map<Text, Lot> = Map(),
  crew: Map<Text, Worker> = Map(),
  reports: Map<Text, Filed> = Map(),
  day: Int = 100,
  changes: Int = 0,
  rng: random.Rng,
}

test "the rules hold through any sequence of work by contractors and managers" (seed: u64) {
  set_time_limit(120s)
  var run = Run { city: State(), rng: random.new(seed) }
  for _ in 0..3 { run.hire() }

  for _ in 0..170 {
    if run.rng.below(8) == 0 { run.review_some() } else { run.take_step() }
    run.expect_spec_holds()
    run.expect_reports_are_kept()
    run.expect_jobs_are_well_sized()
  }
}

test "a city is cut into the same jobs, in whatever order and batches it's uploaded" (seed: u64) {
  var rng = random.new(seed)
  grid = List.filled_by(100, i => Lot {
    column: i % 10 - 2,
    row: i / 10 - 2,
    complexity: 1 + rng.below(30),
  })

  lots = rng.sample(grid, rng.between(1, 70))

  var at_once = Run { city: State(), rng }, scattered = Run { city: State(), rng }
  at_once.upload(lots.sorted_by(lot => (lot.row, lot.column)))
  for batch in lots.chunks(rng.between(1, 20)) { scattered.upload(batch) }
  expect scattered.offers() == at_once.offers()

  for lot in lots { scattered.lots[lot.id()] = lot }
  scattered.expect_spec_holds()
  scattered.expect_jobs_are_well_sized()
}

fn Run.offers(self) -> List<(Square, List<Text>)> {
  @jobs().map(job => (job.area.square, buildings_of(job))).sorted()
}

fn Run.take_step(edit self) {
  user = @pick(@crew.keys().filter(name => not @crew[name].is_dismissed))
  others_jobs = @held_by_others(user)
  mine = @rows().filter(((_, job)) => job.holder == some(user))
  match @rng.below(if mine.is_empty() { 10 } else { 32 }) {
    0..=3 => @upload_houses()
    4..=6 => @claim_any_job(user)
    7 | 8 => @claim_nearest_job(user)
    9 => @change_day()
    10..=12 => @report(user, @pick(mine))
    13..=18 => @split(user, @pick(mine))
    19..=22 => @hand_back(user, @pick(mine))
    23 | 24 => @take_back(user, @pick(mine))
    25..=30 => @hand_back_some(user, @pick(mine))
    else => @dismiss(user)
  }

  expect @held_by_others(user) == others_jobs
}

fn Run.pick<T: Copy>(edit self, choices: [T]) -> T { choices[@rng.below(choices.size)] }

// Makes a change as the store would: it's discarded if it fails, and has to pass `State.rules`.
fn Run.change<T, E>(edit self, user: Str, make: fn(edit State, edit Tx) -> T fails E) -> T fails E {
  // Fake changes that are made at the same moment would repeat one another's ids.
  @changes += 1
  role = if user == manager { manager_role } else { 0 }
  var draft = copy @city, tx = saved_state.fake_tx(user, Moment.from_seconds(@changes), role)
  answer = make(edit draft, edit tx)
  saved_state.run_rules(@city, draft, edit tx)
  expect tx.broken_rule is none
  @city = draft
  answer
}

fn Run.hire(edit self) {
  name = "worker {@crew.size}"
  @change(manager, (city, _) => city.contractors.insert(name, state.Contractor { name }))
  @crew[name] = Worker {}
}

fn Run.upload_houses(edit self) {
  lots = List.filled_by(@pick([1, 1, 2, 4]), _ => {
    Lot { column: @rng.below(8) - 2, row: @rng.below(8) - 2, complexity: 1 + @rng.below(50) }
  })

  // Like a manager, it leaves out a building that's refused, and tries again.
  var batch = copy lots
  while @refusal_of(batch) is some(refusal) {
    expect @upload(batch) fails UploadRefusal(found) and found == refusal
    :id_taken(index) | :adjoins_claimed_job(index) = refusal
    batch.remove(index)
  }

  @upload(batch)
  for lot in batch { @lots[lot.id()] = lot }
}

fn Run.refusal_of(self, batch: [Lot]) -> UploadRefusal? {
  held = @crew.values().flat_map(worker => worker.jobs.flat_map(job => job))
  for index, lot in batch {
    if @lots.has(lot.id()) or batch[..index].any(it => it.id() == lot.id()) {
      return :id_taken(index)
    }

    if held.any(id => @lots[id].adjoins(lot)) { return :adjoins_claimed_job(index) }
  }

  none
}

fn Run.upload(edit self, batch: [Lot]) {
  houses = batch.map(lot => (lot.id(), house(10 * lot.column, 10 * lot.row, lot.complexity)))
  @change(manager, (city, tx) => city.upload(edit tx, houses))
}

fn Run.claim_any_job(edit self, user: Str) {
  if @rows().is_empty() { return }
  (id, job) = @pick(@rows())
  if job.holder is not none {
    expect @change(user, (city, _) => city.claim_job(user, id)) fails :already_claimed
    return
  }

  expect @change(user, (city, _) => city.claim_job(user, id)) == id
  @crew[user].jobs.push(buildings_of(job))
}

fn Run.claim_nearest_job(edit self, user: Str) {
  // The rows are from oldest to newest, and `min_by` takes the first of any that tie.
  open = @rows().filter(((_, job)) => job.holder is none)
  nearest = match @crew[user].last_reported {
    some(last) => open.min_by(
      ((_, job)) => @blocks_of(buildings_of(job)).map(block => @distance(last, block)).sorted()[0]
    )
    none => open.min_by(
      ((_, job)) => (job.area.square.x.floor_div(1_024), job.area.square.y.floor_div(1_024))
    )
  }

  (id, job) = nearest else {
    expect @change(user, (city, _) => city.claim_job(user, none)) fails :no_open_job
    return
  }

  expect @change(user, (city, _) => city.claim_job(user, none)) == id
  @crew[user].jobs.push(buildings_of(job))
}

// A report may name a building twice. It's first tried with one from elsewhere, if that's drawn.
fn Run.report(edit self, user: Str, row: (Text, Job)) {
  buildings = buildings_of(row.1)
  named = List.filled_by(@pick([1, 1, 2, 4]), _ => @pick(buildings))
  stray = @pick(@lots.keys())
  if not buildings.has(stray) {
    expect @change(
      user,
      (city, tx) => city.finish(edit tx, row.0, named + [stray]),
    ) fails :not_in_job(_)
  }

  @change(user, (city, tx) => city.finish(edit tx, row.0, named))
  for building in named {
    @lots[building].finished_by = user
    (id, _) = @city.standing_report(building) else panic("it has a report")
    @reports[id] = Filed { building, worker: user }
  }

  @crew[user].last_reported = named[named.size - 1]
  @crew[user].shrink_job(buildings, buildings.filter(id => not named.has(id)))
}

// Like a manager, it leaves out an id that's refused, and tries again.
fn Run.review_some(edit self) {
  known = @reports.keys() + ["nothing"]
  var ids = List.filled_by(@pick([1, 2, 4, 8]), _ => @pick(known))
  verdict = @pick([Verdict.accept, :reject, :reject, :reject])
  while @review_refusal(ids, verdict) is some(refusal) {
    expect @review(ids, verdict) fails ReviewRefusal(found) and found == refusal
    :no_such_report(index) | :already_decided(index) | :joins_claimed_jobs(index) = refusal
    ids.remove(index)
  }

  (jobs_before, squares_before) = (@rows(), @claimed_squares())
  @review(ids, verdict)
  expect @claimed_squares() == squares_before
  if verdict is :accept {
    expect @rows() == jobs_before
    for id in ids { @reports[id].status = :accepted }
    return
  }

  for block in @blocks_if_rejected(ids) {
    for name in @crew.keys() {
      for edit job in @crew[name].jobs {
        if job.any(id => block.has(id)) { job = Set.of(job + block).keys().sorted() }
      }
    }
  }

  for id in ids {
    @reports[id].status = :rejected
    @lots[@reports[id].building].finished_by = none
  }
}

fn Run.review(edit self, ids: [Text], verdict: Verdict) {
  sites = @change(manager, (city, tx) => city.review(edit tx, ids, verdict, "a reason"))
  expect sites.map(site => site.id) == Set.of(ids).keys().map(id => @reports[id].building)
}

fn Run.review_refusal(self, ids: [Text], verdict: Verdict) -> ReviewRefusal? {
  for index, id in ids {
    filed = @reports.get(id) else return :no_such_report(index)
    if filed.status is not :pending { return :already_decided(index) }
  }

  if verdict is :accept { return none }
  held = @crew.values().flat_map(worker => worker.jobs)
  for index, block in @blocks_if_rejected(ids) {
    if held.count(job => job.any(id => block.has(id))) > 1 { return :joins_claimed_jobs(index) }
  }

  none
}

// The block that each report's building would be in.
fn Run.blocks_if_rejected(self, ids: [Text]) -> List<List<Text>> {
  returning = ids.map(id => copy @reports[id].building)
  blocks = @blocks_of(@lots.keys().filter(id => @lots[id].finished_by is none or returning.has(id)))
  returning.flat_map(id => blocks.filter(block => block.has(id)))
}

fn Run.split(edit self, user: Str, row: (Text, Job)) {
  buildings = buildings_of(row.1)
  wanted = @pick(buildings)
  if @blocks_of(buildings).size == 1 {
    expect @change(
      user,
      (city, tx) => city.board.split(edit tx, row.0, wanted, none),
    ) fails :indivisible
    return
  }

  kept_id = @change(user, (city, tx) => city.board.split(edit tx, row.0, wanted, none))
  kept = buildings_of(@city.board.job(kept_id))
  expect kept.has(wanted) and kept.size < buildings.size and kept.all(id => buildings.has(id))
  @crew[user].shrink_job(buildings, kept)
}

fn Run.hand_back(edit self, user: Str, row: (Text, Job)) {
  @change(user, (city, tx) => city.board.hand_back(edit tx, row.0))
  @crew[user].shrink_job(buildings_of(row.1), [])
}

// It may name a building twice, or one from elsewhere. Like a contractor, it then leaves out one
// that isn't in the job, or adds the rest of a block, and tries again.
fn Run.hand_back_some(edit self, user: Str, row: (Text, Job)) {
  (id, job) = row
  buildings = buildings_of(job)
  var named = List.filled_by(@pick([1, 1, 2, 4]), _ => @pick(buildings))
  named.insert(@rng.below(named.size + 1), @pick(@lots.keys()))
  while @hand_back_refusal(buildings, named) is some(refusal) {
    expect @hand_back_buildings(user, id, named) fails Refusal(found) and found == refusal
    if refusal is :shares_wall(index) {
      named += @blocks_of(buildings).filter(it => it.has(named[index]))[0]
    } else {
      named.retain(it => buildings.has(it))
    }
  }

  @hand_back_buildings(user, id, named)
  left = buildings.filter(it => not named.has(it))
  if left.is_empty() {
    expect not @city.board.jobs.has(id)
  } else {
    kept = @city.board.job(id)
    expect buildings_of(kept) == left and kept.area.square == job.area.square
  }

  @crew[user].shrink_job(buildings, left)
}

fn Run.hand_back_buildings(edit self, user: Str, id: Str, named: [Text]) {
  @change(user, (city, tx) => city.board.hand_back_buildings(edit tx, id, named))
}

fn Run.hand_back_refusal(self, job: [Text], named: [Text]) -> Refusal? {
  if named.find_where(id => not job.has(id)) is some(index) { return :not_in_job(index) }
  for index, id in named {
    for block in @blocks_of(job) {
      if block.has(id) and block.any(other => not named.has(other)) { return :shares_wall(index) }
    }
  }

  none
}

fn Run.take_back(edit self, holder: Str, row: (Text, Job)) {
  @change(manager, (city, tx) => city.board.take_back(edit tx, row.0))
  @crew[holder].shrink_job(buildings_of(row.1), [])
}

fn Run.dismiss(edit self, name: Str) {
  held = @city.board.jobs_of(name)
  expect @change(manager, (city, tx) => city.board.take_back_some(edit tx, name, held)) == held.size
  @crew[name] = Worker { is_dismissed: true }
  @hire()
}

fn Run.change_day(edit self) {
  day = @pick([40, 100, 250])
  @change(manager, (city, tx) => {
    city.board.day = day
    city.board.offer(edit tx, [], city.board.open_districts())
  })

  @day = day
}

fn Worker.shrink_job(edit self, job: [Text], take left: List<Text>) {
  @jobs.retain(it => it != job)
  if not left.is_empty() { @jobs.push(left) }
}

fn Run.expect_spec_holds(self) {
  jobs = @jobs()
  unfinished = @lots.keys().filter(id => @lots[id].finished_by is none)
  expect jobs.flat_map(buildings_of).sorted() == unfinished.sorted()

  for job in jobs {
    inside = buildings_of(job)
    expect job.area.credit() == inside.sum(id => @lots[id].complexity)
    expect job.area.blocks.size == @blocks_of(inside).size
    for outsider in unfinished.filter(id => not inside.has(id)) {
      expect not inside.any(id => @lots[id].adjoins(@lots[outsider]))
    }
  }

  homes = @rows().flat_map(((id, job)) => buildings_of(job).map(building => (building, id)))
  expect @city.board.find_jobs(@lots.keys(), @city.survey) == Map.of_pairs(homes)

  for name, worker in @crew {
    expect jobs.filter(job => job.holder == some(name)).map(buildings_of).sorted()
      == worker.jobs.sorted()
    expect @city.earned_by(name)
      == @lots.values().filter(lot => lot.finished_by == some(name)).sum(lot => lot.complexity)
  }
}

fn Run.expect_reports_are_kept(self) {
  saved = Map.of(@city.reports.all().to_list(), ((id, it)) => {
    (copy id, Filed { building: it.building, worker: it.contractor, status: it.status() })
  })

  expect saved == @reports
  for name in @crew.keys() {
    for status in Status.all {
      theirs = @reports.values().filter(it => it.worker == name and it.status == status)
      expect @city.report_count(name, status) == theirs.size
      expect @city.credit_of(name, status) == theirs.sum(it => @lots[it.building].complexity)
    }
  }
}

fn Run.expect_jobs_are_well_sized(self) {
  jobs = @jobs()
  open = jobs.filter(job => job.holder is none)
  for job in open {
    (square, blocks) = (job.area.square, @blocks_of(buildings_of(job)))
    expect 1 <= job.area.credit() <= @day or blocks.size == 1
    expect blocks.all(block => is_within(@center_of(block), square))
    expect open.count(other => is_within(other.area.square, square)) == 1

    // The next larger square has to have a reason not to be one job.
    if square.size == 1_024 { continue }
    size = 2 * square.size
    parent = Square {
      x: square.x - square.x.floor_mod(size),
      y: square.y - square.y.floor_mod(size),
      size,
    }

    is_too_much =
      open.filter(it => is_within(it.area.square, parent)).sum(it => it.area.credit()) > @day
    expect is_too_much
      or jobs.any(it => it.holder is not none and is_within(it.area.square, parent))
  }
}

fn is_within(inner: Square, outer: Square) -> Bool {
  0 <= inner.x - outer.x <= outer.size - inner.size
    and 0 <= inner.y - outer.y <= outer.size - inner.size
}

fn Lot.id(self) -> Text { "{@column}:{@row}" }

fn Lot.adjoins(self, other: Lot) -> Bool {
  (@column - other.column).abs() + (@row - other.row).abs() == 1
}

fn Run.blocks_of(self, buildings: [Text]) -> List<List<Text>> {
  var blocks = List<List<Text>>()
  for id in buildings {
    touching = blocks.filter(block => block.any(other => @lots[other].adjoins(@lots[id])))
    blocks.retain(block => not touching.has(block))
    blocks.push(touching.flat_map(block => block) + [id])
  }

  blocks
}

// The square meter that the middle of a block is in.
fn Run.center_of(self, block: [Text]) -> Square {
  (columns, rows) =
    (block.map(id => @lots[id].column).sorted(), block.map(id => @lots[id].row).sorted())
  last = block.size - 1
  Square { x: 5 * (columns[0] + columns[last] + 1), y: 5 * (rows[0] + rows[last] + 1), size: 1 }
}

// The square of the distance from a building to a block.
fn Run.distance(self, building: Text, block: [Text]) -> Int {
  (from, to) = (@center_of([building]), @center_of(block))
  (to.x - from.x).pow(2) + (to.y - from.y).pow(2)
}

fn Run.jobs(self) -> List<Job> { @city.board.jobs.all().values() }

fn Run.rows(self) -> List<(Text, Job)> { @city.board.jobs.all().to_list() }

fn Run.claimed_squares(self) -> List<(Text, Text?, Square)> {
  @held_by_others(manager).map(((id, job)) => (id, job.holder, job.area.square))
}

fn Run.held_by_others(self, user: Str) -> List<(Text, Job)> {
  @rows().filter(((_, job)) => job.holder is some(name) and name != user)
}

fn buildings_of(job: Job) -> List<Text> {
  job.area.blocks.flat_map(block => block.sites.map(site => site.id)).sorted()
}
