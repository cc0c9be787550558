// The stored data, and the rules that every change to it has to pass.
part validity, proofs/state

import server/saved_state { Tx }
import server/store
import ./areas { Area }
import ./blocks { Block, Site, Tally, Wall }
import ./board { Board, Refusal }
import ./geometry { Point }
import ./invariants
import ./reports { Completion, Decision, Report, ReportIndexes, Status, Verdict }
import ./squares { Square, district_of }
import ./survey { Building, Survey }
import ./turnover { Turnover }

// Contractors have the role 0.
pub const manager_role = 1

// `last_worked_at` is the center of the building that they finished most recently.
pub data Contractor { name: Text, last_worked_at: Point? = none }

pub type State {
  pub readonly survey: Survey = Survey(),
  pub board: Board = Board(),
  // Their ids sort from the oldest to the newest.
  pub readonly reports: store.Table<Text, Report, store.InMemory, ReportIndexes> = store.Table(),
  pub contractors: store.Table<Text, Contractor> = store.Table(),
  // A start turns these into reports, so there are none while requests are served.
  pub readonly completions: store.Table<Text, Completion> = store.Table(),
}

pub State is store.Tables { completions as "finished" }

pub fn State.new() -> State { State {} }

pub const database = saved_state.Database<State>.new()

// The CPU time for a request that changes jobs. Its work grows with their blocks and districts.
pub const change_cpu = 20s

// Each case has the building's position in the upload.
pub type UploadRefusal = id_taken(Size) | adjoins_claimed_job(Size)

// Adds buildings to the survey, and puts them on offer. A refusal can come partway through, and
// relies on the store to discard the change.
pub fn State.upload(edit self, edit tx: Tx, buildings: [(Text, Building)]) {
  claim @board.keeps_layout_of((old self).board, [])
  claim if succeeds { @board.keeps_claims_of((old self).board, []) }
  claim if succeeds { @survey.extends((old self).survey) }
  claim if succeeds and (old self).is_valid() { @is_valid() }
  claim if succeeds {
    every what: Tally {
      @board.tally(what) == (old self).board.tally(what) + upload_tally(buildings, what)
    }
  }

  // A building that's refused for its wall may come before the first whose id is taken.
  taken = find_taken_id(buildings, @survey)
  new = buildings[..taken else buildings.size]
  sites = add_to_survey(edit @survey, new)
  border = @board.border_of(sites, @survey)
  @check_open(border.jobs, sites)
  if taken is some(index) { fail UploadRefusal.id_taken(index) }

  prove if (old self).is_valid() { @board.can_take(sites, @survey) } by {
    new_buildings_leave_blocks_sound(old self, @survey)
  }

  @board.add(edit tx, sites, border)
}

// The position of the first building whose id is in the survey, or earlier in the list.
fn find_taken_id(buildings: [(Text, Building)], survey: Survey) -> Size? {
  var seen = Set<Text>()
  for index, (id, _) in buildings {
    if survey.buildings.has(id) or not seen.add(id) { return index }
  }

  none
}

// Returns their sites.
fn add_to_survey(edit survey: Survey, buildings: [(Text, Building)]) -> List<Site> {
  claim if (old survey).is_valid() { survey.is_valid() }
  claim has_added(survey, old survey, result)
  claim every what: Tally {
    survey_tally(survey, what) == survey_tally(old survey, what) + upload_tally(buildings, what)
      and result.sum(site => site.tally(what)) == upload_tally(buildings, what)
  }

  var sites = List<Site>()
  for done, (id, building) in buildings {
    invariant every what: Tally {
      survey_tally(survey, what)
          == survey_tally(old survey, what) + upload_tally(buildings[..done], what)
        and sites.sum(site => site.tally(what)) == upload_tally(buildings[..done], what)
    }

    survey.add(id, building)
    sites.push(Site { id, complexity: building.complexity, center: building.center() })
  }

  sites
}

// Refuses an upload if any of the jobs that its sites adjoin is claimed.
fn State.check_open(self, adjoining_jobs: [Text], sites: [Site]) {
  claim if succeeds {
    every id in adjoining_jobs { @board.jobs.row(id)?.holder is none }
  }

  claimed = adjoining_jobs.filter(id => @board.job(id).holder is not none)
  if claimed.is_empty() { return }

  held = Set.of(claimed.flat_map(id => @board.job(id).area.sites().map(site => site.id)))
  index = sites.find_where(site => @survey.neighbors(site.id).any(other => held.has(other)))
    else panic("one of them adjoins each of the jobs")
  fail UploadRefusal.adjoins_claimed_job(index)
}

spec fn upload_tally(buildings: [(Text, Building)], what: Tally) -> Int {
  buildings.sum(((id, building)) => match what {
    :credit => building.complexity
    :building(counted) => Int(id == counted)
  })
}

// Looks up a contractor by the id that they signed in with.
pub fn State.contractor(self, id: Str) -> Contractor {
  @contractors.get(id) else panic("every member is a manager or a contractor")
}

pub fn State.earned_by(self, contractor: Str) -> Int {
  @credit_of(contractor, :pending) + @credit_of(contractor, :accepted)
}

pub fn State.credit_of(self, contractor: Str, status: Status) -> Int {
  @reports.sum_by(it => it.contractor_status, (contractor, status.name))
}

pub fn State.report_count(self, contractor: Str, status: Status) -> Int {
  @reports.count_by(it => it.contractor_status, (contractor, status.name))
}

// The id and the record of the report that a building is finished by, if it's finished.
pub fn State.standing_report(self, building: Str) -> (Text, Report)? {
  @reports.all_with_key(it => it.building, building).to_list().first_where(((_, it)) => it.stands())
}

// Gives a contractor the job that they chose, or else the nearest to their earlier work. Returns
// its id.
pub fn State.claim_job(edit self, contractor: Str, chosen: Text?) -> Text {
  claim @board.keeps_layout_of((old self).board, [])
  claim @board.is_changed_only_for(contractor, (old self).board)
  claim @board.draws_on((old self).board, [])
  claim every what: Tally { @board.tally(what) == (old self).board.tally(what) }

  // They get the job that they chose, just if it's open, and no other job changes.
  claim if chosen is some(wanted) {
    succeeds == ((old self).board.jobs.row(wanted) is some(was) and was.holder is none)
      and if succeeds { result == wanted }
  }

  claim if succeeds {
    @board.is_held_by(result, contractor)
      and @board.jobs.differs_only_at((old self).board.jobs, result)
  }

  id = chosen else @suggest_job(contractor) else fail Refusal.no_open_job
  @board.assign(id, contractor)
  id
}

fn State.suggest_job(self, contractor: Str) -> Text? {
  point = @contractor(contractor).last_worked_at else return @board.first_open()
  @board.nearest_open(point)
}

// Makes a report for each of these buildings in the caller's job, and takes them off the board.
pub fn State.finish(edit self, edit tx: Tx, job_id: Str, buildings: [Text]) {
  require not buildings.is_empty()
  claim @only_adds_reports_to(old self) and @honors_decisions_of(old self)
  claim @board.keeps_layout_of((old self).board, [])
  claim if succeeds and (old self).is_valid() { @pays_fairly(old self, old tx.user_id) }
  claim @board.is_changed_only_for(old tx.user_id, (old self).board)
  claim if succeeds and (old self).is_valid() { @is_valid() }
  claim if succeeds { @total_credit() == (old self).total_credit() }
  claim every id: Text {
    if (old self).contractors.row(id) is not none { @contractors.row(id) is not none }
  }

  // It succeeds just if it's from the holder, and names only that job's buildings.
  claim succeeds
    == ((old self).board.is_held_by(job_id, old tx.user_id)
      and every id in buildings { (old self).board.lists(job_id, id) })

  // Those buildings are recorded as the holder's work, and no others are. They were unfinished.
  claim if succeeds {
    every id: Text {
      every payee: Text {
        @has_new_report(old self, id, payee) == (buildings.has(id) and payee == old tx.user_id)
      }
    }
  }

  claim if succeeds and (old self).is_valid() {
    every id: Text {
      if buildings.has(id) {
        not (old self).is_finished(id) and @is_finished(id)
      } else {
        @is_finished(id) == (old self).is_finished(id)
      }
    }
  }

  contractor = tx.user_id
  sites = @board.remove_finished(edit tx, job_id, buildings, @survey)
  for done, site in sites {
    invariant @honors_decisions_of(old self)
    invariant every earlier in sites[..done] { @has_new_report(old self, earlier.id, contractor) }
    invariant every what: Tally {
      @finished_tally(what)
        == (old self).finished_tally(what) + sites[..done].sum(it => it.tally(what))
    }

    invariant every id: Text {
      identical(@reports.row(id), (old self).reports.row(id))
        or ((old self).reports.row(id) is none
          and @reports.row(id) is some(new)
          and new.contractor == contractor
          and new.decision is none
          and any it in sites { it.id == new.building and it.complexity == new.credit })
    }

    @reports.insert(tx.new_id(), Report {
      building: site.id,
      contractor,
      at: tx.now,
      credit: site.complexity,
      district: district_of(site.center),
    })
  }

  prove if (old self).is_valid() { @board.has_sound_blocks(@survey) } by {
    if (old self).board.jobs.row(job_id) is some(job) {
      prove every block in job.area.blocks {
        (old self).board.has(block) and (old self).board.is_sound(block, [], @survey)
      }

      prove every block: Block {
        if @board.has(block) { @board.is_sound(block, [], @survey) }
      } by {
        report_leaves_sound_block((old self).board, @board, job.area, buildings, block, @survey)
      }
    }
  }

  latest = @survey.building(buildings[buildings.size - 1])
  @contractors.put(contractor, Contractor {
    ..@contractor(contractor),
    last_worked_at: latest.center(),
  })
}

// Each case has the report's position in the review.
pub type ReviewRefusal = no_such_report(Size) | already_decided(Size) | joins_claimed_jobs(Size)

// Decides pending reports, and returns their buildings. Rejected ones go back on the board. A
// refusal can come partway through, and relies on the store to discard the change.
pub fn State.review(
  edit self,
  edit tx: Tx,
  ids: [Text],
  verdict: Verdict,
  reason: Text?,
) -> List<Site> {
  claim if succeeds { @board.keeps_layout_of((old self).board, []) }
  claim if succeeds { @board.keeps_holders_of((old self).board) }
  claim if succeeds and (old self).is_valid() { @is_valid() }
  claim if succeeds { @total_credit() == (old self).total_credit() }
  claim if succeeds and (old self).is_valid() { @board.keeps_claimed_work_of((old self).board) }
  claim if verdict is :accept { identical(@board, (old self).board) }
  claim @honors_decisions_of(old self)
  claim identical(@contractors, (old self).contractors)

  // Every report has to be pending, and nothing else stops them from being accepted.
  claim if succeeds or verdict is :accept {
    succeeds == every id in ids { (old self).is_pending(id) }
  }

  claim if succeeds {
    @has_decided(old self, ids, Decision { verdict, at: old tx.now, reason })
  }

  decision = Decision { verdict, at: tx.now, reason }
  var sites = List<Site>(), positions = Map<Text, Size>()
  for index, id in ids {
    invariant @honors_decisions_of(old self)
    invariant @has_decided(old self, ids[..index], decision)
    invariant every other: Text { positions.has(other) == ids[..index].has(other) }
    invariant if (old self).is_valid() {
      every site in sites { site.agrees_with(@survey) }
    }

    invariant every what: Tally {
      (old self).finished_tally(what) - @finished_tally(what)
        == if verdict is :reject { sites.sum(site => site.tally(what)) } else { 0 }
    }

    if positions.has(id) { continue }
    report = @reports.get(id) else fail ReviewRefusal.no_such_report(index)
    if report.decision is not none { fail ReviewRefusal.already_decided(index) }

    center = @survey.building(report.building).center()
    sites.push(Site { id: report.building, complexity: report.credit, center })
    positions[id] = index
    @reports.put(id, Report { ..report, decision })
  }

  if verdict is :reject {
    @board.restore(edit tx, sites, @survey) catch refusal {
      fail ReviewRefusal.joins_claimed_jobs(positions.values()[refusal.position])
    }
  }

  sites
}

// Turns these buildings' completions into pending reports, whose ids are in the same order.
pub fn State.convert_completions(edit self, edit tx: Tx, buildings: [Text]) {
  claim @only_adds_reports_to(old self) and @honors_decisions_of(old self)
  claim if (old self).is_valid() { identical(self, old self) }

  for building in buildings {
    completion = @completions.get(building) else panic("each is converted once")
    @completions.remove(building)
    @reports.insert(tx.new_id(), completion.to_report(building))
  }
}

pub State is saved_state.Stored {
  keeps_members = true

  fn rules(before: State, after: State, edit tx: Tx) {
    jobs = Turnover.between(before.board, after.board)
    tx.guard_rule(
      "every unfinished building is in exactly one job",
      invariants.each_building_has_its_place(before, after, jobs),
    )
    tx.guard_rule(
      "unfinished buildings that share a wall are in the same job",
      invariants.walls_stay_inside_jobs(before, after, jobs),
    )
    tx.guard_rule(
      "the credit that's available or earned is what was uploaded",
      invariants.credit_adds_up(before, after, jobs),
    )
    tx.guard_rule(
      "a building is paid for once, in full, to its holder",
      invariants.holders_are_paid_once(before, after, jobs),
    )
    tx.guard_rule(
      "only its holder or a manager changes a claimed job",
      invariants.only_holders_change_jobs(before, after, tx.user_id, tx.role),
    )

    reports_are_kept = after.reports.all_changes(before.reports, (_, was, now) => {
      invariants.may_become(was, now, tx.role)
    })

    tx.guard_rule("a report changes only when a manager decides it, once", reports_are_kept)

    nobody_removed =
      after.contractors.all_changes(before.contractors, (_, _, now) => now is not none)
    tx.guard_rule("a contractor's record is never removed", nobody_removed)

    // These never run. They're proved of every change, including any that's added later.
    if not tx.skips_proof {
      proved require if before.is_valid() { after.is_valid() }
      proved require if before.is_valid() { after.pays_fairly(before, tx.user_id) }
      proved require after.board.keeps_layout_of(before.board, [])
        or (after.board.day != before.board.day and tx.user_id == "")
      proved require reports_are_kept
      proved require after.honors_decisions_of(before)
      proved require tx.role >= manager_role or after.only_adds_reports_to(before)
      proved require nobody_removed
      proved require after.survey.extends(before.survey)
      proved require tx.role >= manager_role
        or after.board.is_changed_only_for(tx.user_id, before.board)
    }
  }
}
