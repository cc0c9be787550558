// Runs the built server on the largest upload: one terrace of 5,000 houses, in nearly 8 MiB.
import exec
import ./harness { Coverage, House, Job, claim_job, finish, hire, log_in, start, stop, upload }

const house_count = 5_000

// A house 94 m wide, with a zigzag front.
fn house(number: Int) -> House {
  (x, y) = (100_000 + 94 * number, 500_000)
  var outline = List.filled_by(95, i => (x + i, y + i % 2))
  outline.extend([(x + 94, y + 20), (x, y + 20)])
  House { id: "{number}", outline, complexity: 2 }
}

fn main() {
  var server = start()
  meg = log_in("meg")
  _ = hire(meg, "ann")
  ann = log_in("ann")

  upload(meg, List.filled_by(house_count, number => house(number)))
  job = claim_job(ann)
  if job.building_count != house_count { panic("the terrace isn't one job") }

  every_other = List.filled_by(house_count / 2, i => "{2 * i}")
  if finish(ann, job, every_other) != house_count { panic("the pay is wrong") }

  kept = ann.post_json<Job>("/jobs/{job.id}/split", `{}`).building_count

  // All of that is really on the disk.
  _ = exec.stop(server, :kill, 0s)
  server = start()
  Coverage { finished, claimed, open, .. } = meg.get_json<Coverage>("/coverage")
  if [finished.buildings, claimed.buildings, open.buildings]
      != [house_count / 2, kept, house_count / 2 - kept] {
    panic("work was lost")
  }

  stop(server)
}
