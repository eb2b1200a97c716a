// Which week it is.
import tzdata
import ../share/weeks { Week }

// The farms are in Spain, so a week begins at midnight there, wherever the server or the reader is.
pub fn week_at(now: Moment) -> Week {
  spain = tzdata.load("Europe/Madrid") else panic("the time zones are built in")
  weeks.containing(spain.to_local(now).date)
}
