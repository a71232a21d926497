// Runs the floods of test/run.stet on larger cemeteries, of up to a million people. The gate
// doesn't run this. After `stet build`, run it from an empty folder, with PROGRAM and PORT as for
// test/run.stet.
import settings
import /test/run

fn main() {
  port = settings.port("PORT") else panic("PORT isn't set")
  count = 1_000_000
  run.with_server(run.cemetery_of(count), port, () => run.check_near_floods(port, count, 100))
  run.check_floods_that_take_every_slot(port, 300_000)
}
