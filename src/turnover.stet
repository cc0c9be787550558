// What a change did to the jobs, for the rules that check it. An upload can make nearly every job
// again to add a house to each, so this leaves out the blocks that it finds were just carried over.
import ./blocks { Block }
import ./board { Board, Job }
import ./changes { for_each_change }
import ./squares { Square }

// How many more times a building is listed than it was, and the numbers of the blocks that it left
// and joined.
pub data Move { listings: Int = 0, from: Size? = none, to: Size? = none }

pub type Turnover {
  pub readonly moves: Map<Text, Move> = Map(),
  pub readonly credit_gained: Int = 0,
  former_holders: List<Text?> = [],  // There's one for each block that was taken away.
  added_count: Size = 0,
}

pub fn Turnover.between(before: Board, after: Board) -> Turnover {
  var turnover = Turnover {}, replaced = Map<Square, Job>()
  for_each_change(before.jobs, after.jobs, (_, was, now) => {
    if was is some(job) {
      if replaced.has(job.area.square) {
        turnover.take_away_all(job)
      } else {
        replaced[job.area.square] = job
      }
    }

    if now is some(job) { turnover.add_job(job, replaced.swap_remove(job.area.square)) }
  })

  for _, job in replaced { turnover.take_away_all(job) }
  turnover
}

// Planning keeps a job's old blocks in order, after any new ones. That affects only the speed,
// since a block that isn't matched is taken away and added again.
fn Turnover.add_job(edit self, job: Job, replaced: Job?) {
  var unmatched = job.area.blocks.size
  if replaced is some(earlier) {
    for block in reverse earlier.area.blocks {
      if unmatched > 0 and block == job.area.blocks[unmatched - 1] {
        unmatched -= 1
      } else {
        @take_away(block, earlier.holder)
      }
    }
  }

  for block in job.area.blocks[..unmatched] { @add(block) }
}

fn Turnover.add(edit self, block: Block) {
  for site in block.sites {
    edit move = @moves.get_or_insert(site.id, Move {})
    move.listings += 1
    move.to = @added_count
  }

  @added_count += 1
  @credit_gained += block.credit()
}

fn Turnover.take_away(edit self, block: Block, holder: Text?) {
  for site in block.sites {
    edit move = @moves.get_or_insert(site.id, Move {})
    move.listings -= 1
    move.from = @former_holders.size
  }

  @former_holders.push(holder)
  @credit_gained -= block.credit()
}

fn Turnover.take_away_all(edit self, job: Job) {
  for block in job.area.blocks { @take_away(block, job.holder) }
}

// Who held the block that this building left.
pub fn Turnover.former_holder(self, building: Str) -> Text? {
  @former_holders[try @moves.get(building)?.from]
}

// Whether both have joined the same block.
pub fn Turnover.are_together(self, a: Str, b: Str) -> Bool {
  @moves.get(a)?.to is some(block) and @moves.get(b)?.to == some(block)
}

// The numbers of the old blocks whose buildings didn't all go to the same place.
pub fn Turnover.broken_blocks(self) -> Set<Size> {
  var destinations = Map<Size, Size?>(), broken = Set<Size>()
  for _, move in @moves {
    from = move.from else continue
    if destinations.get_or_insert(from, move.to) != move.to { broken.add(from) }
  }

  broken
}
