import ./helpers/random_trips { random_sample }
import ./helpers/samples { rover }
import ./models/routes { Sample }

test "a way has no more turns than its zones call for" {
  trip = Trip { arm: rover(), start: [0, 0, 0], goal: [1400, 400, 200] }
  :found(legs) = trip.find_way() else panic("there's a way")
  expect legs.size == 4 and way.length(legs) == 2000
}

test "a trip to where the arm already is has no legs" {
  expect Trip { arm: rover(), start: [600, 250, 0], goal: [600, 250, 0] }.find_way() == :found([])
}

// Returns how many zones it takes to close every way, or 0 if there's a way.
fn check_sample(sample: Sample) -> Int {
  match sample.trip().find_way() {
    :found(legs) => {
      sample.check_way(legs)
      0
    }
    :closed(zones) => {
      needed = sample.trip().needed_zones(zones)
      sample.check_closed_by(needed)
      needed.size
    }
  }
}

test "a way is found, or else zones that close every way with none to spare" (
  seed: u64,
  zones: u8,
) {
  _ = check_sample(random_sample(seed, zones % 80))
}

test "a way or the closing zones are found on fixed trips: open, or closed by one zone or many" {
  counts = List.filled_by(1000, seed => check_sample(random_sample(u64(seed), seed % 80)))
  expect counts.count(zones => zones == 0) >= 200 and counts.count(zones => zones == 1) >= 10
  expect counts.count(zones => zones > 5) >= 20
}
