// The trials of test/clearing.stet, many times over.
import settings
import /test/support/clearing_trials { any_trial, check_clearing, known_trials }

fn main() {
  port = settings.port("PORT") else panic("PORT isn't set")
  for trial in known_trials {
    for seed in 0..10 { check_clearing(port, trial, seed) }
  }

  for seed in 0..200 { check_clearing(port, any_trial(seed), seed) }
}
