// Runs the floods of test/floods.stet on larger cemeteries, of up to a million people. The gate
// doesn't run this. README.md says how to.
import settings
import /test/floods { check_floods_that_take_every_slot, check_near_floods }
import /test/harness { cemetery_of, with_server }

fn main() {
  port = settings.port("PORT") else panic("PORT isn't set")
  count = 1_000_000
  with_server(cemetery_of(count), port, () => check_near_floods(port, count, 100))
  check_floods_that_take_every_slot(port, 300_000)
}
