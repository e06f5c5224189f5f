// Runs the built server, fills its memory with players, and removes them all while viewers read.
import settings
import ./support/clearing_trials { any_trial, check_clearing, known_trials }

fn main() {
  port = settings.port("PORT") else panic("PORT isn't set")
  for seed, trial in known_trials { check_clearing(port, trial, seed) }
  for seed in 0..12 { check_clearing(port, any_trial(seed), seed) }
}
