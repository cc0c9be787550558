// A report is the record that a contractor finished a building, and of what a manager made of it.
import server/store
import ./blocks { Tally }
import ./squares { Square }
import ./survey { Complexity }

pub type Verdict = accept | reject

pub data Decision { verdict: Verdict, at: Moment, reason: Text? }

pub data Report {
  building: Text,
  contractor: Text,
  at: Moment,
  credit: Complexity,
  district: Square,
  decision: Decision? = none,
}

pub type Status = pending | accepted | rejected

pub fn Report.status(self) -> Status {
  match @decision?.verdict {
    none => :pending
    some(:accept) => :accepted
    some(:reject) => :rejected
  }
}

// While a report stands, its building is finished and its contractor has the credit.
pub fn Report.stands(self) -> Bool { @status() is not :rejected }

pub spec fn Report.tally(self, what: Tally) -> Int {
  if not @stands() { return 0 }
  match what {
    :credit => @credit
    :building(id) => Int(@building == id)
  }
}

// A status is in a key by its name.
pub data ReportIndexes {
  building: store.Index<Text>,
  contractor: store.Index<Text>,
  status: store.Index<Text>,
  contractor_status: store.Index<(Text, Text)>,
  district_status: store.Index<(Square, Text)>,
}

pub ReportIndexes is store.Indexes<Text, Report> {
  fn add_keys(edit self, _id: Text, report: Report) {
    status = report.status().name
    @building.add(report.building)
    @contractor.add(report.contractor)
    @status.add(status)
    @contractor_status.add_amount((report.contractor, status), report.credit)
    @district_status.add_amount((report.district, status), report.credit)
  }
}

// What builds from before there were reports saved for a finished building, under its id.
pub data Completion { contractor: Text, at: Moment, credit: Complexity, district: Square }

pub fn Completion.to_report(self, building: Str) -> Report {
  Report { building, contractor: @contractor, at: @at, credit: @credit, district: @district }
}
