// Sends the last upload of a city that isn't in map order, which adds a house to nearly every job.
import exec
import ./harness { City, Coverage, city_size, log_in, start, upload }

fn main() {
  for city in City.all {
    server = start(day: 500, data: city.name)
    meg = log_in("meg")
    numbers = List.filled_by(city_size, i => i)
    upload(meg, numbers.filter(i => i % 101 != 0).map(i => city.house(i)))
    upload(meg, numbers.filter(i => i % 101 == 0).map(i => city.house(i)))
    if meg.get_json<Coverage>("/coverage").open.buildings != city_size {
      panic("some aren't on offer")
    }

    if exec.stop(server, :term, 10s) is not :exited(0) { panic("the server didn't stop cleanly") }
  }
}
