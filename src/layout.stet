// What the board's claims say about the squares and sizes of its jobs.
part of board

// Each job has a square of the grid, and an open one's blocks are centered in it. A claimed job
// keeps its square, even if all that's left of a terrace is the end that reaches outside.
pub spec fn Board.is_on_grid(self) -> Bool {
  every id: Text {
    if @jobs.row(id) is some(job) {
      job.area.square.is_on_grid() and (job.holder is not none or job.area.is_centered())
    }
  }
}

// No open job in the square is too large, and if it has several jobs, that's because they add up to
// more than a day, or one is claimed.
pub spec fn Board.is_well_cut_in(self, square: Square) -> Bool {
  opaque
  (every id: Text {
    if @jobs.row(id) is some(job) and job.holder is none and square.covers(job.area.square) {
      job.area.fits(@day)
    }
  }) and (@measure(:jobs(square)) <= 1 or @measure(:work(square)) > @day or @has_claim_in(square))
}

spec fn Board.measure(self, what: Measure) -> Int { @jobs.sum(job => job.area.measure(what)) }

spec fn Board.has_claim_in(self, square: Square) -> Bool {
  any id: Text {
    @jobs.row(id) is some(job) and job.holder is not none and square.covers(job.area.square)
  }
}

// Each square that was well cut still is, except in the districts that are `waiting` to be planned.
pub spec fn Board.keeps_layout_of(self, was: Board, waiting: [Square]) -> Bool {
  @day == was.day
    and if was.is_on_grid() {
      @is_on_grid() and every square: Square {
        if square.is_on_grid() and was.is_well_cut_in(square) {
          @is_well_cut_in(square) or any other in waiting { other.shares_district(square) }
        }
      }
    }
}

spec fn Board.is_well_cut_around(self, place: Square) -> Bool {
  every square: Square {
    if square.is_on_grid() and place.shares_district(square) { @is_well_cut_in(square) }
  }
}
