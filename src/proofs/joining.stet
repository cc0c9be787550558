// Why buildings that arrive on the board leave no wall between two blocks.
part of board

// `emptied` is the board without the border's jobs.
proof fn joining_leaves_sound_blocks(
  was: Board,
  emptied: Board,
  arriving: [Site],
  border: Border,
  pieces: [Block],
  joined: [Block],
) {
  require emptied.has_closed(was, border.jobs) and was.yields(pieces, arriving, border.jobs)
  require every block in joined { block.is_joined_from(pieces, border.walls) }
  claim every survey: Survey {
    if was.can_take(arriving, survey) and was.is_border(border, arriving, survey) {
      every block: Block {
        if emptied.has(block) or joined.has(block) { was.is_sound(block, arriving, survey) }
      }
    }
  } by {
    if was.can_take(arriving, survey) and was.is_border(border, arriving, survey) {
      prove was.agrees_with(survey)
      prove every made in joined { was.is_sound(made, arriving, survey) } by {
        joined_block_is_sound(was, arriving, border, pieces, made, survey)
      }

      prove every id: Text {
        every spared: Block {
          if emptied.jobs.row(id) is some(job) and job.area.blocks.has(spared) {
            was.is_sound(spared, arriving, survey)
          }
        }
      } by {
        spared_block_is_sound(was, arriving, border, id, spared, survey)
      }
    }
  }
}

proof fn joined_block_is_sound(
  was: Board,
  arriving: [Site],
  border: Border,
  pieces: [Block],
  block: Block,
  survey: Survey,
) {
  require was.can_take(arriving, survey) and was.agrees_with(survey)
  require was.is_border(border, arriving, survey) and was.yields(pieces, arriving, border.jobs)
  require block.is_joined_from(pieces, border.walls)
  claim was.is_sound(block, arriving, survey)

  prove every piece in pieces {
    piece.is_indivisible(survey) and every site in piece.sites { site.agrees_with(survey) }
  } by {
    if was.has(piece) { prove was.is_sound(piece, [], survey) }
  }

  // An arriving building's neighbors on the board were each in a job, which was closed.
  prove every wall in border.walls {
    blocks.any_lists(pieces, wall.0)
      and if was.tally(:building(wall.1)) > 0 { blocks.any_lists(pieces, wall.1) }
  } by {
    tally_finds_job(was, wall.1)
  }

  prove every site in block.sites {
    every other: Text {
      if survey.has_wall(site.id, other)
          and (was.tally(:building(other)) > 0 or blocks.lists(arriving, other)) {
        blocks.lists(block.sites, other)
      }
    }
  } by {
    prove blocks.any_lists(pieces, site.id)
    if blocks.lists(arriving, site.id) {
      prove border.walls.has((site.id, other))
    } else if blocks.lists(arriving, other) {
      prove border.walls.has((other, site.id))
    } else {
      // Neighbors that were both on the board were in one piece.
      prove every piece in pieces {
        if piece.sites.has(site) { was.is_sound(piece, [], survey) }
      }
    }
  }
}

// A block that stays on the board has no arriving neighbor, or its job would have been closed.
proof fn spared_block_is_sound(
  was: Board,
  arriving: [Site],
  border: Border,
  id: Text,
  block: Block,
  survey: Survey,
) {
  require was.can_take(arriving, survey) and was.agrees_with(survey)
  require was.is_border(border, arriving, survey) and not border.jobs.has(id)
  require was.jobs.row(id) is some(job) and job.area.blocks.has(block)
  claim was.is_sound(block, arriving, survey)

  prove every site in block.sites { not was.has_job_among(site.id, border.jobs) } by {
    prove every other in border.jobs { not was.lists(other, site.id) } by {
      tally_counts_jobs(was, site.id, id, other)
    }
  }
}

// Joining made the blocks sound for the buildings that were arriving, and now those have arrived.
proof fn arrival_leaves_sound_blocks(
  was: Board,
  emptied: Board,
  board: Board,
  arriving: [Site],
  joined: [Block],
  survey: Survey,
) {
  require board.has_gained(was, arriving) and board.draws_on(emptied, joined)
  require every block: Block {
    if emptied.has(block) or joined.has(block) { was.is_sound(block, arriving, survey) }
  }

  claim board.has_sound_blocks(survey)
}

proof fn joining_loses_no_building(pieces: [Block], joined: [Block]) {
  require every what: Tally { tally_of(joined, what) == tally_of(pieces, what) }
  claim every building: Text {
    if blocks.any_lists(pieces, building) { blocks.any_lists(joined, building) }
  } by {
    prove blocks.any_lists(pieces, building) == (tally_of(pieces, :building(building)) > 0)
  }
}

proof fn jobs_are_disjoint(board: Board, jobs: [(Text, Job)]) {
  require board.has_each_once(jobs)
  claim every i in 0..jobs.size {
    every j in 0..jobs.size {
      every id: Text {
        if jobs[i].1.area.lists(id) and jobs[j].1.area.lists(id) {
          i == j or board.tally(:building(id)) > 1
        }
      }
    }
  } by {
    tally_counts_jobs(board, id, jobs[i].0, jobs[j].0)
  }
}
