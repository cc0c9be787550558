// The large cities that scattered.stet and slow/any_order.stet upload.
import ./harness { Coverage, House, log_in, square_house, start, stop, upload }

pub const city_size = 500_000

// A city has 1,000 houses to a row. They stand apart, or in terraces of 100.
pub type City = detached | terraced

pub fn City.house(self, number: Int) -> House {
  (id, column, y) = (number.zero_pad(36), number % 1_000, 20 * (number / 1_000))
  match self {
    :detached => square_house(id, 20 * column, y, 10, 1 + number % 3)
    :terraced => square_house(id, 10 * column + 20 * (column / 100), y, 10, 1 + number % 20)
  }
}

// This makes the jobs as large as they can be.
fn City.house_with_longest_id(self, number: Int) -> House {
  House { ..@house(number), id: number.zero_pad(100) }
}

// Runs a server, and sends it the city with gaps. The last upload fills those, and so adds a house
// to nearly every job.
pub fn fill_gaps_last(city: City) {
  server = start(day: 500)
  meg = log_in("meg")
  numbers = List.filled_by(city_size, i => i)
  upload(meg, numbers.filter(i => i % 101 != 0).map(i => city.house_with_longest_id(i)))
  upload(meg, numbers.filter(i => i % 101 == 0).map(i => city.house_with_longest_id(i)))
  if meg.get_json<Coverage>("/coverage").open.buildings != city_size {
    panic("some aren't on offer")
  }

  stop(server)
}
