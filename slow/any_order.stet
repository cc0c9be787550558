// Uploads two cities of 500,000 houses in several orders, and compares their jobs and the times.
import json { Json }
import random
import web
import /test/cities { City, city_size }
import /test/harness { Coverage, House, Upload, Work, log_in, start, stop, upload }

type Order = by_map | by_stride | at_random

fn Order.numbers(self) -> List<Int> {
  stride = if self is :by_stride { 123_457 } else { 1 }
  var numbers = List.filled_by(city_size, place => stride * place % city_size), rng = random.new(1)
  if self is :at_random { rng.shuffle(edit numbers) }
  numbers
}

data Named { id: Text }
data Square { x: Int, y: Int, size: Int }
data Page is Json { jobs: List<Named>, next: Text? }
data Job is Json { square: Square, credit: Int, buildings: List<Named> }
data Refusal is Json { error: Text, field: Text }

// They're sorted by their buildings.
fn all_jobs(client: web.Client) -> List<Job> {
  var jobs = List<Job>(), from = ""
  loop {
    page = client.get_json<Page>("/jobs?limit=200&from={from}")
    for listed in page.jobs {
      var job = client.get_json<Job>("/jobs/{listed.id}")
      job.buildings.sort_by(it => it.id[..])
      jobs.push(job)
    }

    from = page.next else return jobs.sorted_by(job => job.buildings[0].id[..])
  }
}

fn send_with_taken_id(manager: web.Client, take houses: List<House>, taken: Str) {
  earlier = manager.get_json<Coverage>("/coverage")
  houses[4_999].id = taken
  request = web.Request { method: "POST", body: :json(json.encode(Upload { buildings: houses })) }
  :response(reply) = manager.send("/buildings", request) else panic("there was no reply")
  if reply.status != 409
      or json.decode<Refusal>(reply.body)
        != Refusal { error: "id_taken", field: "buildings[4999].id" }
      or manager.get_json<Coverage>("/coverage") != earlier {
    panic("the upload wasn't refused whole")
  }
}

// Returns its jobs, and how long the uploads took.
fn upload_city(city: City, order: Order) -> (List<Job>, Duration) {
  (day, credit, job_count) = if city is :detached {
    (500, 999_999, 3_140)
  } else {
    (100, 5_250_000, 5_000)
  }

  server = start(day, data: "{city}-{order}")
  meg = log_in("meg")
  var houses = order.numbers().map(number => city.house(number))
  last = houses.split_off(city_size - 5_000)

  began = Clock.monotonic()
  upload(meg, houses)
  send_with_taken_id(meg, last, houses[0].id)
  upload(meg, last)
  time = Clock.monotonic() - began
  Console.print("{city}, {order}: {time.seconds()} s")

  jobs = all_jobs(meg)
  if jobs.size != job_count
      or meg.get_json<Coverage>("/coverage").open != Work { buildings: city_size, credit } {
    panic("the wrong work is on offer")
  }

  if city is :terraced and jobs.any(job => job.buildings.size != 100 or job.credit != 1_050) {
    panic("a terrace isn't one job")
  }

  stop(server)
  (jobs, time)
}

fn main() {
  cities.fill_gaps_last(:terraced)
  for city in City.all {
    (expected, best_time) = upload_city(city, :by_map)
    for order in [Order.by_stride, :at_random] {
      (jobs, time) = upload_city(city, order)
      if jobs != expected { panic("the order changed the jobs") }
      if time > best_time * 7 { panic("it's much slower than in map order") }
    }
  }
}
