// Runs the built server, posts a large burst, and times a game's answers while all of it expires.
import settings
import ./support/expiry_trials { check_burst, million }

fn main() {
  check_burst(settings.port("PORT") else panic("PORT isn't set"), million)
}
