// The routes by which a manager uploads buildings and looks them up.
import error
import format
import json { Json }
import server/http { Created, Request, Response, Staff }
import server/verbs { Verbs }
import /src/drawings { to_outline }
import /src/geometry { meter }
import /src/outlines { Flaw, max_corners, max_width }
import /src/positions { Position }
import /src/reports { Status }
import /src/state { UploadRefusal, change_cpu, database }
import /src/survey { Building, BuildingId, Complexity }
import ./views { BuildingView }

// An upload is one change, which other writers wait for. So a city comes in several.
const max_upload = 5_000

pub fn add_routes(edit router: http.Router<Text>) {
  router.read("GET /buildings/:id", show)
  router.with(http.Options { max_body: 8 << 20, cpu: change_cpu }, group => {
    group.write("POST /buildings", upload)
  })
}

data NewBuilding { id: BuildingId, outline: List<Position>, complexity: Complexity }
type NewBuildings = List<NewBuilding> where it.size <= max_upload
data Upload is Json { buildings: NewBuildings }
data Uploaded is Json { buildings: Int, credit: Int }

fn upload(manager: Staff<Text>, request: Request, body: Upload) -> Response {
  var buildings = List<(Text, Building)>()
  for index, new in body.buildings {
    outline = to_outline(new.outline) catch flaw {
      fail error.with_field(flaw_error(flaw), "buildings[{index}].outline")
    }

    buildings.push((new.id, Building { outline, complexity: new.complexity }))
  }

  database.write(request, manager, (state, tx) => {
    state.upload(edit tx, buildings) catch refusal { fail refusal_error(refusal) }
    credit = body.buildings.sum(new => new.complexity)
    Created(Uploaded { buildings: buildings.size, credit }).respond()
  })
}

fn flaw_error(flaw: Flaw) -> error.Error {
  match flaw {
    :too_many_corners => error.bad_request("may have {max_corners} corners at most", code: "{flaw}")
    :too_wide => error.bad_request("may be {max_width / meter} m wide at most", code: "{flaw}")
    :no_area => error.bad_request(
      "must enclose an area, span 10 cm, and be in meters, not degrees",
      code: "{flaw}",
    )
  }
}

fn refusal_error(refusal: UploadRefusal) -> error.Error {
  match refusal {
    :adjoins_claimed_job(index) => error.with_field(
      error.conflict("shares a wall with a building in a claimed job", code: "adjoins_claimed_job"),
      "buildings[{index}].outline",
    )
    :id_taken(index) => error.with_field(
      error.conflict("is already in use", code: "id_taken"),
      "buildings[{index}].id",
    )
  }
}

data Finished { contractor: Text, at: Moment, report: Text, status: Status }

// Exactly one of `job` and `finished` is set.
data BuildingStatus is Json { building: format.Flat<BuildingView>, job: Text?, finished: Finished? }

fn show(_: Staff<Text>, request: Request, id: Str) -> BuildingStatus {
  database.read(request, state => {
    if not state.survey.buildings.has(id) { fail error.not_found() }
    BuildingStatus {
      building: format.Flat { value: views.building_view(state.survey, id) },
      job: state.board.job_of(id, state.survey),
      finished: state.standing_report(id).map(((report, it)) => {
        Finished { contractor: it.contractor, at: it.at, report, status: it.status() }
      }),
    }
  })
}
