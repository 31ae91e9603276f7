// Converts between moments and what the clock at a house shows.
import tzdata
import zone { LocalTime, Zone }
import ../share/house_details { HouseDetails }

pub fn zone_of(house: HouseDetails) -> Zone {
  tzdata.load(house.time_zone) else panic("a house is only saved with a known time zone")
}

// On the night that the clocks change, a time may come twice or never. This takes the later moment.
pub fn moment_at(house_zone: Zone, wall: LocalTime) -> Moment {
  match house_zone.to_moment(wall) {
    :unique(moment) | :ambiguous(_, moment) | :skipped(_, moment) => moment
  }
}

pub fn next_usual_checkout(house: HouseDetails, now: Moment) -> LocalTime {
  wall = zone_of(house).to_local(now)
  date = wall.date.plus_days(if wall.time < house.usual_checkout { 0 } else { 1 })
    else panic("the calendar doesn't end today")

  LocalTime { date, time: house.usual_checkout }
}
