// These tests break each rule in `State.rules` on purpose. The routes never do, so nothing else
// would notice if a rule were weakened.
import ./samples { house }
import ./survey { Complexity }

const one_job_rule = "every unfinished building is in exactly one job"
const wall_rule = "unfinished buildings that share a wall are in the same job"
const credit_rule = "the credit that's available or earned is what was uploaded"
const pay_rule = "a building is paid for once, in full, to its holder"
const holder_rule = "only its holder or a manager changes a claimed job"
const report_rule = "a report changes only when a manager decides it, once"
const contractor_rule = "a contractor's record is never removed"

fn tx_for(user: Str) -> Tx {
  saved_state.fake_tx(user, Moment.epoch(), if user == "meg" { manager_role } else { 0 })
}

// Ann has a pending report, an accepted one and a rejected one, and holds the terrace of a and b.
// The terrace of c and d is open, and so is e. Returns the rule that `user` breaks by this change,
// or "".
fn broken_by(user: Str, change: fn(edit State, edit Tx)) -> Text {
  var before = State {}, tx = tx_for(user)
  before.upload(edit tx, [
    ("a", house(0, 0, 30)),
    ("b", house(10, 0, 30)),
    ("c", house(600, 0, 30)),
    ("d", house(610, 0, 30)),
    ("e", house(0, 600, 30)),
    ("done", house(50, 0)),
    ("good", house(70, 0)),
    ("bad", house(90, 0)),
  ])
  before.board.assign(before.job_with("a"), "ann")
  before.contractors.insert("ann", Contractor { name: "ann" })
  var report = tx_for("ann")
  before.finish(edit report, before.job_with("a"), ["done", "good", "bad"])
  _ = before.review(edit tx, [before.report_of("good")], :accept, none)
  _ = before.review(edit tx, [before.report_of("bad")], :reject, none)

  broken_from(before, edit tx, change)
}

// The same for a change to any city.
fn broken_from(before: State, edit tx: Tx, change: fn(edit State, edit Tx)) -> Text {
  var after = copy before
  change(edit after, edit tx)
  saved_state.run_rules(before, after, edit tx)
  tx.broken_rule.map(rule => "{rule.text()}") else ""
}

fn State.job_with(self, building: Str) -> Text {
  @board.job_of(building, @survey) else panic("it's unfinished")
}

fn State.report_of(self, building: Str) -> Text {
  @reports.all_with_key(it => it.building, building).keys()[0]
}

fn State.set_verdict(edit self, building: Str, verdict: Verdict?) {
  decision = verdict.map(it => Decision { verdict: it, at: Moment.epoch(), reason: "forged" })
  expect @reports.update(@report_of(building), report => report.decision = decision)
}

fn State.pay(edit self, building: Str, contractor: Str, credit: Complexity) {
  district = district_of(@survey.building(building).center())
  id = @standing_report(building).map(((id, _)) => id) else "report of {building}"
  @reports.put(id, Report { building, contractor, at: Moment.epoch(), credit, district })
}

test "a building can't be lost, left off the board, or finished and still on it" {
  expect broken_by("meg", (city, _) => { _ = city.board.close(city.job_with("e")) }) == one_job_rule
  expect broken_by("meg", (city, _) => city.survey.add("f", house(90, 90))) == one_job_rule
  expect broken_by("ann", (city, _) => city.pay("a", "ann", 30)) == one_job_rule
}

test "a terrace can't be cut through a wall" {
  broken = broken_by("meg", (city, tx) => {
    sites = city.board.close(city.job_with("c")).sites()
    city.board.offer(edit tx, blocks.group(sites[..1], []), [])
    city.board.assign(city.job_with("c"), "bob")
    city.board.offer(edit tx, blocks.group(sites[1..], []), [])
  })

  expect broken == wall_rule
}

test "a building can't be in two jobs, or twice in one, or stand in for another" {
  broken = broken_by("meg", (city, tx) => {
    twin =
      city.board.job(city.job_with(each("a", "c"))).area.blocks.filter(it => it.sites.size == 2)
    if each(false, true) { _ = city.board.close(city.job_with("e")) }
    city.board.offer(edit tx, blocks.group(twin[0].sites[..1], []), [])
  })

  expect broken == one_job_rule
}

test "a rejected building can't come back apart from its neighbor" {
  var before = State {}, tx = tx_for("meg"), report = tx_for("ann")
  before.upload(edit tx, [("a", house(0, 0)), ("b", house(10, 0))])
  before.contractors.insert("ann", Contractor { name: "ann" })
  before.finish(edit report, before.claim_job("ann", none), ["a"])

  broken = broken_from(before, edit tx, (city, change) => {
    city.set_verdict("a", :reject)
    site = Site { id: "a", complexity: 1, center: house(0, 0).center() }
    city.board.offer(edit change, blocks.group([site], []), [])
  })

  expect broken == wall_rule
}

test "a job can't gain or lose credit" {
  broken = broken_by("meg", (city, tx) => {
    site = city.board.close(city.job_with("e")).sites()[0]
    city.board.offer(edit tx, blocks.group([Site { ..site, complexity: each(29, 31) }], []), [])
  })

  expect broken == credit_rule
}

test "only the holder can be paid, and only what each building is worth" {
  (payee, for_a, expected) = each(("ann", 30, ""), ("bob", 30, pay_rule), ("ann", 29, pay_rule))
  broken = broken_by("ann", (city, tx) => {
    _ = city.board.remove_finished(edit tx, city.job_with("a"), ["a", "b"], city.survey)
    city.pay("a", payee, for_a)
    city.pay("b", payee, 60 - for_a)
  })

  expect broken == expected
}

test "a contractor can't take away another's job, or give them one" {
  expect broken_by("bob", (city, tx) => city.board.take_back(edit tx, city.job_with("a")))
    == holder_rule
  expect broken_by("bob", (city, _) => city.board.assign(city.job_with("e"), "ann")) == holder_rule
  expect broken_by(
    each("ann", "meg"),
    (city, tx) => city.board.take_back(edit tx, city.job_with("a")),
  ) == ""
}

test "a new building's wall can't be left between two jobs" {
  broken = broken_by("meg", (city, tx) => {
    annex = house(20, 0)
    city.survey.add("annex", annex)
    site = Site { id: "annex", complexity: 1, center: annex.center() }
    city.board.offer(edit tx, blocks.of([site], city.survey), [])
  })

  expect broken == wall_rule
}

test "a record of pay can't be given to someone else" {
  expect broken_by("meg", (city, _) => city.pay("done", "bob", 1)) == report_rule
}

test "only a manager can decide a report" {
  (user, expected) = each(("meg", ""), ("ann", report_rule))
  broken = broken_by(user, (city, tx) => {
    _ = city.review(edit tx, [city.report_of("done")], each(Verdict.all), none)
  })

  expect broken == expected
}

test "a report can't begin as accepted" {
  broken = broken_by("ann", (city, tx) => {
    city.finish(edit tx, city.job_with("a"), ["a"])
    city.set_verdict("a", :accept)
  })

  expect broken == report_rule
}

test "a decision can't be undone, reworded, reversed or removed" {
  expect broken_by("meg", (city, _) => city.set_verdict("good", none)) == report_rule
  expect broken_by("meg", (city, _) => city.set_verdict("good", :accept)) == report_rule
  expect broken_by("meg", (city, _) => city.reports.remove(city.report_of("bad"))) == report_rule
  reversal = broken_by("meg", (city, _) => {
    _ = city.board.close(city.job_with("bad"))
    city.set_verdict("bad", :accept)
  })

  expect reversal == report_rule
}

test "a building can't have two reports that stand" {
  broken = broken_by("meg", (city, _) => {
    (_, report) = city.standing_report("done") else panic("it's finished")
    city.reports.insert("again", report)
  })

  expect broken == one_job_rule
}

test "a rejected building can't be left off the board" {
  expect broken_by("meg", (city, _) => city.set_verdict("done", :reject)) == one_job_rule
}

test "a contractor can't be removed" {
  expect broken_by("meg", (city, _) => city.contractors.remove("ann")) == contractor_rule
}

test "a completion becomes a pending report, and can't be dropped or given to someone else" {
  var before = State {}, tx = tx_for("")
  completion = Completion {
    contractor: "ann",
    at: Moment.from_seconds(7),
    credit: 30,
    district: district_of(house(0, 0).center()),
  }

  before.survey.add("a", house(0, 0, 30))
  before.completions.insert("a", completion)

  (payee, expected) = each<(Text?, Str)>(("ann", ""), ("bob", pay_rule), (none, one_job_rule))
  broken = broken_from(before, edit tx, (city, change) => {
    city.completions.remove("a")
    contractor = payee else return
    city.completions.insert("a", Completion { ..completion, contractor })
    city.convert_completions(edit change, ["a"])
    expect city.reports.all().values() is [report]
      and (report.building, report.at, report.credit) == ("a", completion.at, 30)
    expect city.credit_of(contractor, :pending) == 30
  })

  expect broken == expected
}
