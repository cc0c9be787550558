// The routes about jobs.
import error
import format
import json { Json }
import server/http { Request, Response, SignedIn }
import server/verbs { Verbs }
import /src/board { Job }
import /src/squares { Square }
import /src/state { State, database }
import ./views { BuildingView, PageSize }

pub fn add_routes(edit router: http.Router<Text>) {
  router.read("GET /jobs", list)
  router.read("GET /jobs/:id", show)
}

data JobSummary { id: Text, square: Square, credit: Int, building_count: Int, block_count: Int }
JobSummary is Json { writes_null = true }

fn summary(id: Str, job: Job) -> JobSummary {
  JobSummary {
    id,
    square: job.area.square,
    credit: job.area.credit(),
    building_count: job.area.building_count(),
    block_count: job.area.blocks.size,
  }
}

data JobView is Json { summary: format.Flat<JobSummary>, buildings: List<BuildingView> }

data Listing is http.Query { from: Text = "", limit: PageSize = 50 }
data JobPage { jobs: List<JobSummary>, next: Text? }
JobPage is Json { writes_null = true }

fn list(_: SignedIn<Text>, request: Request, listing: Listing) -> JobPage {
  database.read(request, state => {
    page = state.board.jobs.all().page(listing.from, listing.limit, (id, job) => summary(id, job))
    JobPage { jobs: page.items, next: page.next }
  })
}

fn show(_: SignedIn<Text>, request: Request, id: Str) -> JobView {
  database.read(request, state => {
    job = error.found(state.board.jobs.get(id))
    buildings = job.area.sites().map(site => views.building_view(state.survey, site.id))
    JobView { summary: format.Flat { value: summary(id, job) }, buildings }
  })
}
