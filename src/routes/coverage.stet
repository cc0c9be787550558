// How much of the city has been modeled, in all and in each district.
import json { Json }
import server/http { Request, Staff }
import server/verbs { Verbs }
import /src/reports { Status }
import /src/squares { Square }
import /src/state { State, database }

pub fn add_routes(edit router: http.Router<Text>) { router.read("GET /coverage", show) }

data Work { buildings: Int, credit: Int }

// A building counts in the district that its own center is in.
data DistrictCoverage { square: Square, total: Work, finished: Work, accepted: Work }

data Coverage is Json {
  total: Work,
  finished: Work,
  accepted: Work,  // This is part of `finished`.
  claimed: Work,
  open: Work,
  districts: List<DistrictCoverage>,
}

fn show(_: Staff<Text>, request: Request) -> Coverage {
  database.read(request, state => {
    districts = state.survey.districts().map(square => district_coverage(state, square))
    total = sum_of(districts.map(district => district.total))
    finished = sum_of(districts.map(district => district.finished))
    accepted = sum_of(districts.map(district => district.accepted))
    claimed = sum_of(state.board.jobs.all_by(it => it.holder).map(row => {
      area = row.value().area
      Work { buildings: area.building_count(), credit: area.credit() }
    }))

    open = Work {
      buildings: total.buildings - finished.buildings - claimed.buildings,
      credit: total.credit - finished.credit - claimed.credit,
    }

    Coverage { total, finished, accepted, claimed, open, districts }
  })
}

fn district_coverage(state: State, square: Square) -> DistrictCoverage {
  accepted = reported_in(state, square, :accepted)
  DistrictCoverage {
    square,
    total: Work {
      buildings: state.survey.buildings.count_by(it => it.district, square),
      credit: state.survey.buildings.sum_by(it => it.district, square),
    },
    finished: sum_of([reported_in(state, square, :pending), accepted]),
    accepted,
  }
}

fn reported_in(state: State, district: Square, status: Status) -> Work {
  Work {
    buildings: state.reports.count_by(it => it.district_status, (district, status.name)),
    credit: state.reports.sum_by(it => it.district_status, (district, status.name)),
  }
}

fn sum_of(parts: [Work]) -> Work {
  Work { buildings: parts.sum(part => part.buildings), credit: parts.sum(part => part.credit) }
}
