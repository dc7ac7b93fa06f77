// Turns the forecast's minutes, which are those that really pass, into what the wall clock reads.
import ./minutes

// From this minute on, the clock reads `ahead` minutes more than have passed since the day began.
pub data Setting { from: Int, ahead: Int }

// One day's clock. `begins` is its minute 0, and the settings are in order.
pub data Dial { begins: Moment, settings: List<Setting> }

// Gives "09:05", or "01:10 +1d" for a time on the next day.
pub fn Dial.time(self, minute: Int) -> Text {
  ahead = @settings.last_where(setting => setting.from <= minute)?.ahead else 0
  minutes.as_time(minute + ahead)
}

// For comparing times on different days.
pub fn Dial.moment(self, minute: Int) -> Moment { @begins + 1m * minute }
