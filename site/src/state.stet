// The one board that the page shows, which is saved in the browser.
import locale
import storage
import time
import ./rules/sample { sample_board }
import ./rules/schedule

pub var today = local_today()

// This stands in until the first change is saved.
var first_board = sample_board(local_today())

live store = storage.slot("board", @first_board)

pub live board = @store.value
pub live lanes = schedule.lanes(@board, @today)
pub live spares = schedule.spares(@board)

// A board may be left open overnight.
task follow_calendar {
  loop {
    await sleep(1m)
    @today = local_today()
  }
}

fn local_today() -> time.Date {
  locale.local_date(Clock.now()) else panic("the clock is within the calendar")
}
