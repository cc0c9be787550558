// Saves finished buildings as builds did before there were reports.
import server/members
import server/rules
import server/saved_state { Tx }
import server/store
import ./board { Board }
import ./samples { house }
import ./squares { Square, district_of }
import ./state { Contractor }
import ./survey { Complexity, Survey }

data Completion { contractor: Text, at: Moment, credit: Complexity, district: Square }

type OldState {
  survey: Survey = Survey(),
  board: Board = Board(),
  finished: store.Table<Text, Completion> = store.Table(),
  contractors: store.Table<Text, Contractor> = store.Table(),
}

OldState is store.Tables

OldState is saved_state.Stored {
  keeps_members = true

  fn rules(_before: OldState, _after: OldState, edit _tx: Tx) {}
}

const database = saved_state.Database<OldState>.new()

// The times often tie, and aren't in the order of the houses' numbers.
pub fn finished_at(number: Int) -> Moment { Moment.from_seconds(1_700_000_000 - number % 7) }

// The house's south-west corner, and its score. Its id is its number.
pub fn lot(number: Size) -> (Int, Int, Complexity) {
  (20 * (number % 100), 20 * (number / 100), 1 + number % 20)
}

// Makes the data of a city whose houses Ann has all finished.
pub fn save_finished_city(house_count: Size) {
  with saved_state.Store = database.open() {
    password = members.hash_password("ann password", database)
    database.change(rules.no_caller(), (city, tx) => {
      ann = members.add_account(edit tx, "ann", password, database)
      city.contractors.insert(ann.id, Contractor { name: ann.name })
      for number in 0..house_count {
        (x, y, credit) = lot(number)
        building = house(x, y, credit)
        city.survey.add("{number}", building)
        city.finished.insert("{number}", Completion {
          contractor: ann.id,
          at: finished_at(number),
          credit,
          district: district_of(building.center()),
        })
      }
    })
  }
}
