// How the page puts the rules' answers into words.
import locale
import time
import ./rules/blades { Hold }
import ./rules/forecast { Outlook }

pub fn day(date: time.Date) -> Text { locale.date(date, style: :month_and_day) }

pub fn days(count: Int) -> Text { count.with_noun("day", "days") }

pub fn outlook(forecast: Outlook) -> Text {
  match forecast {
    :installed => "Installed"
    :on_time(_) => "On time"
    :late(count) => "{days(count)} late"
    :damaged => "Damaged blade"
    :unbalanced => "Out of balance"
    :short(missing) => "{missing.with_noun("blade", "blades")} short"
  }
}

// The class that colors an outlook.
pub table tone(forecast: Outlook) -> Literal {
  :installed  => "done"
  :on_time(_) => "success"
  :late(_)    => "warning"
  else        => "danger"
}

pub fn hold(reason: Hold) -> Text {
  match reason {
    :damaged => "Damaged"
    :delayed(until) => "Delayed to {day(until)}"
  }
}
