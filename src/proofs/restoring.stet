// Why putting buildings back on the board leaves no wall between two blocks.
part of board

proof fn restoring_leaves_whole_blocks(
  was: Board,
  emptied: Board,
  board: Board,
  returning: [Site],
  adjoining: [Text],
  sites: [Site],
  joined: [Block],
  survey: Survey,
) {
  require was.can_restore(returning, survey) and was.are_adjoining(adjoining, returning, survey)
  require emptied.has_closed(was, adjoining) and was.yields(sites, returning, adjoining)
  require board.draws_on(emptied, joined) and board.has_gained(was, returning)
  require every block in joined {
    block.is_indivisible(survey) and every a in block.sites {
      sites.has(a) and every b in sites {
        if survey.has_wall(a.id, b.id) { block.sites.has(b) }
      }
    }
  }

  claim board.has_whole_blocks(survey)

  restoring_gathers_neighbors(was, board, returning, adjoining, sites, survey)
  prove every block in joined { board.are_whole(block.sites, survey) }
  prove every id: Text {
    every block: Block {
      if emptied.jobs.row(id) is some(job) and job.area.blocks.has(block) {
        was.has(block) and board.are_whole(block.sites, survey)
      }
    }
  } by {
    restoring_spares_block(was, board, returning, adjoining, id, block, survey)
  }
}

proof fn restoring_gathers_neighbors(
  was: Board,
  board: Board,
  returning: [Site],
  adjoining: [Text],
  sites: [Site],
  survey: Survey,
) {
  require was.can_restore(returning, survey) and was.are_adjoining(adjoining, returning, survey)
  require was.yields(sites, returning, adjoining) and board.has_gained(was, returning)
  claim board.are_whole(sites, survey)

  prove every site in sites {
    site.agrees_with(survey) and every other: Text {
      if survey.has_wall(site.id, other) and was.tally(:building(other)) > 0 {
        blocks.lists(sites, other)
      }
    }
  } by {
    if adjoining.first_where(id => was.jobs.row(id) is some(job) and job.area.has(site)) is some(id)
        and was.jobs.row(id) is some(job)
        and job.area.blocks.first_where(block => block.sites.has(site)) is some(block) {
      // Its neighbors were in its block, which was gathered whole.
      prove was.has(block) and was.are_whole(block.sites, survey)
    } else {
      // It's returning, so its neighbors' jobs were closed.
      prove every other: Text {
        if survey.has_wall(site.id, other) and was.tally(:building(other)) > 0 {
          blocks.lists(sites, other)
        }
      } by {
        tally_finds_job(was, other)
      }
    }
  }
}

// A block that stayed on the board has no returning neighbor, or its job would have been closed.
proof fn restoring_spares_block(
  was: Board,
  board: Board,
  returning: [Site],
  adjoining: [Text],
  id: Text,
  block: Block,
  survey: Survey,
) {
  require was.can_restore(returning, survey) and was.are_adjoining(adjoining, returning, survey)
  require board.has_gained(was, returning) and not adjoining.has(id)
  require was.jobs.row(id) is some(job) and job.area.blocks.has(block)
  claim was.has(block) and board.are_whole(block.sites, survey)

  prove every site in block.sites { not has_job_of(site.id, adjoining, was) } by {
    prove every other in adjoining { not was.lists(other, site.id) } by {
      tally_counts_jobs(was, site.id, id, other)
    }
  }
}

proof fn jobs_are_disjoint(board: Board, jobs: [(Text, Job)], their_areas: [Area]) {
  require board.has_each_once(jobs)
    and every building: Text { board.tally(:building(building)) <= 1 }
  require their_areas.size == jobs.size
    and every i in 0..jobs.size { identical(their_areas[i], jobs[i].1.area) }
  claim areas.are_disjoint(their_areas)

  prove every i in 0..jobs.size {
    every j in 0..jobs.size {
      every id: Text {
        if their_areas[i].lists(id) and their_areas[j].lists(id) { i == j }
      }
    }
  } by {
    tally_counts_jobs(board, id, jobs[i].0, jobs[j].0)
  }
}
