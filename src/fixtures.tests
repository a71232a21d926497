// What the tests of several modules start from.
import time
import ./directory { Directory }
import ./privacy
import ./records { Records }

// The day on which a test judges who is dead. A scene has a clock of its own.
pub const today: time.Date = time.Date { year: 2027, month: 1, day: 6 }

// Returns what a server that started on this day would answer from.
pub fn published(all: Records, day: time.Date = today) -> Directory {
  Directory.new(privacy.publish(all, day))
}
