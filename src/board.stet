// The jobs, which between them list every unfinished building.
//
// This file has what a board is, and each file in board/ has one kind of work on it.
part board/indexes, board/finding, board/nearest
part board/holding, board/releasing, board/joining, board/planning
part board/specs, proofs/board, proofs/joining

import server/saved_state { Tx }
import server/store
import ./areas { Area, DayEffort, Measure, measure_of, tally_of }
import ./blocks { Block, Site, Tally, Wall }
import ./cells { is_cell_of }
import ./geometry { Bounds, Point }
import ./squares { Square, district_size }
import ./survey { Survey }

// A job is open until a contractor holds it. Its area is frozen, so reading a job doesn't copy it.
pub data Job { area: Frozen<Area>, holder: Text? = none }

pub const default_day = 100

pub type Board {
  pub readonly jobs: store.Table<Text, Job, store.InMemory, JobIndexes> = store.Table(),
  pub day: DayEffort = default_day,
}

pub Board is store.Tables

pub fn Board.new() -> Board { Board {} }

pub type Refusal =
  | no_such_job
  | no_open_job
  | already_claimed
  | not_claimed
  | not_holder
  | not_in_job(Size)   // This has the building's position in the caller's list.
  | shares_wall(Size)  // So does this.
  | cannot_keep
  | indivisible

// Looks up a job by an id that was just read from the board.
pub fn Board.job(self, id: Str) -> Job { @jobs.get(id) else panic("the job is on the board") }

// Removes a job, and leaves it to the caller to find a place for its work.
pub fn Board.close(edit self, id: Str) -> Area {
  claim @keeps_layout_of(old self, [result.square])
  claim (old self).jobs.row(id) is some(job) and identical(job.area, result)
  claim @jobs.row(id) is none and @jobs.differs_only_at((old self).jobs, id)
  claim @draws_on(old self, [])
  claim every what: Tally { @tally(what) == (old self).tally(what) - result.tally(what) }

  area = @job(id).area
  @jobs.remove(id)
  proof edit_spares_other_districts(old self, self, id, area.square)
  area
}

// The position of the first of these buildings that's in one of the blocks.
fn find_first_in(work: [Block], buildings: [Text]) -> Size? {
  claim if result is some(position) { position < buildings.size }
  claim (result is none) == every block in work {
    every site in block.sites { not buildings.has(site.id) }
  }

  inside = Set.of(work.flat_map(block => block.sites.map(site => site.id)))
  buildings.find_where(building => inside.has(building))
}
