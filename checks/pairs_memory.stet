// Lists the pairs of large batches under a limit on memory, and exits with 1 if a call is stopped.

import pairing { Request, Service }
import tasks

const service = Service { seats: 4, seconds_per_block: 20, base_cents: 250, cents_per_block: 45 }

// A day's requests, with one among them that will go at any time and by any way.
fn batch(size: Size, patient_at: Size) -> List<Request> {
  var requests = List.filled_by(size, i => {
    opens = i * 7919 % 86_400
    Request.new((i % 200, i / 200 % 200), (i * 83 % 193, i * 101 % 191), (opens, opens + 60), 30)
  })

  requests.insert(patient_at, Request.new((0, 0), (199, 199), (0, 86_400), 100_000_000))
  requests
}

fn main() -> u8 {
  var status: u8 = 0
  for (size, expected, mebibytes) in [(150_000, 665_629, 48), (20_000, 32_117, 12)] {
    for patient_at in [0, 1, 105, size] {
      requests = batch(size, patient_at)
      pairs = tasks.isolated(
        limits: tasks.Limits { memory: mebibytes << 20 },
        () => pairing.feasible_pairs(service, requests).size,
      ) catch tasks.StopReport(_) {
        0
      }

      Console.print("{size}, patient at {patient_at}: {pairs} pairs within {mebibytes} MiB")
      if pairs != expected or pairs != pairing.feasible_pairs(service, requests).size { status = 1 }
    }
  }

  status
}
