// Sends the last upload of a city that isn't in map order, which adds a house to nearly every job.
import exec
import ./harness { City, Coverage, House, city_size, log_in, start, upload }

// It has the longest id, so that the jobs are as large as they can be.
fn house(city: City, number: Int) -> House {
  House { ..city.house(number), id: number.zero_pad(100) }
}

pub fn fill_gaps_last(city: City) {
  server = start(day: 500)
  meg = log_in("meg")
  numbers = List.filled_by(city_size, i => i)
  upload(meg, numbers.filter(i => i % 101 != 0).map(i => house(city, i)))
  upload(meg, numbers.filter(i => i % 101 == 0).map(i => house(city, i)))
  if meg.get_json<Coverage>("/coverage").open.buildings != city_size {
    panic("some aren't on offer")
  }

  if exec.stop(server, :term, 10s) is not :exited(0) { panic("the server didn't stop cleanly") }
}

// slow/any_order.stet does the same with terraces.
fn main() { fill_gaps_last(:detached) }
