// What the board's totals say about its rows.
part of board

// A building counts toward the board's tally only if a job lists it.
pub proof fn tally_finds_job(board: Board, building: Text) {
  claim if board.tally(:building(building)) > 0 {
    any id: Text { board.lists(id, building) }
  }

  entries = board.jobs.contents().entry_list()
  prove board.tally(:building(building))
    == entries.sum(entry => entry.value.area.tally(:building(building)))
  if entries.first_where(entry => entry.value.area.tally(:building(building)) > 0) is some(found) {
    prove identical(board.jobs.contents().get(found.key), some(found.value))
    prove identical(board.jobs.row(found.key), some(found.value))
    tally_counts_listed(found.value.area, building)
    prove board.lists(found.key, building)
  }
}

pub proof fn tally_counts_jobs(board: Board, building: Text, one: Text, other: Text) {
  claim if board.lists(one, building) and board.lists(other, building) {
    board.tally(:building(building)) >= if one == other { 1 } else { 2 }
  }

  what = Tally.building(building)
  if board.jobs.row(one) is some(first) and board.jobs.row(other) is some(second) {
    tally_counts_listed(first.area, building)
    tally_counts_listed(second.area, building)
    rest = board.jobs.contents().without(one)
    prove board.tally(what)
      == first.area.tally(what) + rest.entry_list().sum(entry => entry.value.area.tally(what))
    prove one == other or identical(rest.get(other), some(second))
  }
}

proof fn tally_counts_listed(area: Area, building: Text) {
  claim area.lists(building) == (area.tally(:building(building)) > 0)

  prove every block in area.blocks {
    blocks.lists(block.sites, building) == (block.tally(:building(building)) > 0)
  }
}
