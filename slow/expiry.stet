// The burst of test/expiry.stet with --data, and then one that's three times as large.
import settings
import /test/support/expiry_trials { Burst, check_burst, million }

fn main() {
  port = settings.port("PORT") else panic("PORT isn't set")
  check_burst(port, Burst { ..million, data: "data" })
  check_burst(port, Burst { players: 3_000_000, period: 70s, lag: 60s })
}
