// How the page puts the rules' answers into words.
import locale
import time
import ./rules/blades { Hold }
import ./rules/board { Refusal }
import ./rules/forecast { Outlook }

pub fn day(date: time.Date) -> Text { locale.date(date, style: :month_and_day) }

pub fn days(count: Int) -> Text { count.with_noun("day", "days") }

pub fn outlook(forecast: Outlook) -> Text {
  match forecast {
    :installed => "Installed"
    :on_time(_) => "On time"
    :late(count) => "{days(count)} late"
    :damaged => "Damaged blade"
    :unbalanced => "Out of balance"
    :short(missing) => "{missing.with_noun("blade", "blades")} short"
  }
}

// The class that colors an outlook.
pub table tone(forecast: Outlook) -> Literal {
  :installed  => "done"
  :on_time(_) => "success"
  :late(_)    => "warning"
  else        => "danger"
}

pub fn hold(reason: Hold) -> Text {
  match reason {
    :damaged => "Damaged"
    :delayed(until) => "Delayed to {day(until)}"
  }
}

pub const out_of_date = "The board changed in the meantime, so nothing was done. Please try again."

pub fn refusal(reason: Refusal) -> Text {
  match reason {
    :unknown(name) => "{name} isn't on the board."
    :name_taken(name) => "{name} is already on the board."
    :installed(serial) => "{serial} is installed, so it stays as it is."
    :held(serial) => "{serial} is on hold. Release it before installing it."
    :wrong_model(serial, turbine) => "{serial} isn't the model that {turbine} takes."
    :set_full(turbine) => "{turbine} already has three blades. Move one to the spares first."
    :not_balanced(turbine) => "{turbine} doesn't have three blades within the tolerance."
    :not_approved(turbine) => "Approve the set for {turbine} before installing its blades."
    :needs_set(serial) => "Put {serial} in a set before sending it to a site."
  }
}
