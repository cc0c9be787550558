// Why an upload and a report leave the blocks sound, and what the reports' totals say about their
// rows.
part of state

// A building that's in the survey and not yet on the board is no block's concern.
proof fn new_buildings_leave_blocks_sound(before: State, survey: Survey) {
  require before.is_valid() and survey.extends(before.survey)
  claim before.board.has_sound_blocks(survey)
}

proof fn report_leaves_sound_block(
  was: Board,
  now: Board,
  area: Area,
  reported: [Text],
  block: Block,
  survey: Survey,
) {
  require was.has_sound_blocks(survey)
  require every earlier in area.blocks { was.is_sound(earlier, [], survey) }
  require every id: Text {
    if now.tally(:building(id)) > 0 { was.tally(:building(id)) > 0 and not reported.has(id) }
  }

  require was.has(block) or board.is_left_of(block, area, reported, survey)
  claim now.is_sound(block, [], survey)
}

proof fn tally_finds_report(city: State, building: Text) {
  claim if city.is_finished(building) {
    any id: Text { city.is_finished_by(building, id) }
  }

  entries = city.reports.contents().entry_list()
  prove city.finished_tally(:building(building))
    == entries.sum(entry => entry.value.tally(:building(building)))
  if entries.first_where(entry => entry.value.tally(:building(building)) > 0) is some(found) {
    prove identical(city.reports.row(found.key), some(found.value))
  }
}

proof fn tally_counts_reports(city: State, building: Text, one: Text, other: Text) {
  claim if city.is_finished_by(building, one) and city.is_finished_by(building, other) {
    city.finished_tally(:building(building)) >= if one == other { 1 } else { 2 }
  }

  what = Tally.building(building)
  if city.reports.row(one) is some(first) and city.reports.row(other) is some(second) {
    rest = city.reports.contents().without(one)
    prove city.finished_tally(what)
      == first.tally(what) + rest.entry_list().sum(entry => entry.value.tally(what))
    prove one == other or identical(rest.get(other), some(second))
  }
}
