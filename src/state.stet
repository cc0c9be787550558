// The stored data, and the rules that every change to it has to pass.
import server/saved_state { Tx }
import server/store
import ./blocks { Block, Site, Tally, Wall }
import ./board { Board }
import ./squares { Square }
import ./survey { Building, Survey }

// Contractors have the role 0.
pub const manager_role = 1

pub data Contractor { name: Text }

pub type State {
  pub readonly survey: Survey = Survey(),
  pub readonly board: Board = Board(),
  pub contractors: store.Table<Text, Contractor> = store.Table(),
}

pub State is store.Tables

pub const database = saved_state.Database<State>.new()

// Each case has the building's position in the upload.
pub type UploadRefusal = | id_taken(Size)

// Adds buildings to the survey, and puts them on offer. A refusal can come partway through, and
// relies on the store to discard the change.
pub fn State.upload(edit self, edit tx: Tx, buildings: [(Text, Building)]) {
  var adjoining_jobs = Set<Text>()
  for index, (id, building) in buildings {
    if @survey.buildings.has(id) { fail UploadRefusal.id_taken(index) }
    @survey.add(id, building)
    for neighbor in @survey.neighbors(id) {
      job_id = @board.job_of(neighbor) else continue
      adjoining_jobs.add(job_id)
    }
  }

  // A new building can join blocks that were in different jobs, so those jobs are made again.
  var sites = buildings.map(((id, building)) => {
    Site { id, complexity: building.complexity, center: building.outline.bounds.center() }
  })

  var closed = List<Square>()
  for job_id in adjoining_jobs {
    area = @board.close(job_id)
    sites.append(area.sites())
    closed.push(area.square)
  }

  @board.offer(edit tx, blocks_of(@survey, sites), closed)
}

fn blocks_of(survey: Survey, sites: [Site]) -> List<Block> {
  var walls = List<Wall>()
  for site in sites {
    for neighbor in survey.neighbors(site.id) { walls.push((site.id, neighbor)) }
  }

  blocks.group(sites, walls)
}

pub State is saved_state.Stored {
  keeps_members = true

  fn rules(before: State, after: State, edit tx: Tx) {
    State { survey: _, board: _, contractors } = after

    nobody_removed = contractors.all_changes(before.contractors, (_, _, now) => now is not none)
    tx.guard_rule("a contractor's record is never removed", nobody_removed)
  }
}
