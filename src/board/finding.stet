// Finds the job that a building is in, by where the building stands.
part of board

// The id of the job that lists this uploaded building.
pub fn Board.job_of(self, building: Str, survey: Survey) -> Text? {
  claim if result is some(id) {
    @lists(id, building)
  } else if @agrees_with(survey) {
    every id: Text { not @lists(id, building) }
  }

  @find_jobs([building], survey).get(building)
}

// The same for many buildings. It reads each job around them just once.
pub fn Board.find_jobs(self, buildings: [Text], survey: Survey) -> Map<Text, Text> {
  claim every building, id in result { @lists(id, building) }
  claim if @agrees_with(survey) {
    every building in buildings {
      every id: Text {
        if @lists(id, building) { result.has(building) }
      }
    }
  }

  var found = Map<Text, Text>()
  if buildings.is_empty() { return found }

  wanted = Set.of(buildings)
  centers = wanted.keys().map(id => survey.building(id).center())
  bounds = Bounds.around(centers)
  nearby = @jobs_around(centers)
  for done, id in nearby {
    invariant every building, job in found { @lists(job, building) }
    invariant every earlier in nearby[..done] {
      every site: Site {
        if @jobs.row(earlier) is some(job)
            and job.area.has(site)
            and bounds.has(site.center)
            and wanted.has(site.id) {
          found.has(site.id)
        }
      }
    }

    for building in @job(id).area.buildings_among(wanted, bounds) { found[building] = id }
  }

  prove every building in buildings {
    every id: Text {
      if @agrees_with(survey) and @lists(id, building) { found.has(building) }
    }
  } by {
    if @jobs.row(id) is some(job)
        and job.area.blocks.first_where(it => blocks.lists(it.sites, building)) is some(block)
        and block.sites.first_where(it => it.id == building) is some(site) {
      prove @has(block) and job.area.has(site) and site.agrees_with(survey)
      prove centers.has(site.center) and nearby.has(id)
    }
  }

  found
}

// Every job that has a building centered at one of these points, and perhaps some others.
fn Board.jobs_around(self, points: [Point]) -> List<Text> {
  claim every id: Text {
    if @jobs.row(id) is some(job) and cells.is_at_any(job.area, points) { result.has(id) }
  }

  var nearby = Set<Text>()
  keys = cells.at(points)
  for done, cell in keys {
    invariant every id: Text {
      every searched in keys[..done] {
        if @jobs.row(id) is some(job) and is_cell_of(searched, job.area) { nearby.has(id) }
      }
    }

    nearby.extend(@jobs.all_with_key(it => it.cell, cell).keys())
  }

  nearby.keys()
}
