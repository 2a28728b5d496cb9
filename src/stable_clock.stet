// What the clock on the stable's wall shows.
import tzdata
import ../share/clock { StableTime, minute_of }

// In the hour that's repeated when clocks go back, this stands still. Otherwise minutes that have
// passed, and can no longer be made safe, would come round again.
pub fn read(zone_name: Str, now: Moment) -> StableTime {
  zone = tzdata.load(zone_name) else panic("a zone is looked up before it's saved")
  var wall = zone.to_local(now)
  if zone.to_moment(wall) is :ambiguous(first, _) and now > first {
    change = zone.next_change(first) else panic("clocks changed between the two")
    wall = zone.to_local(change - 1ms)
  }

  StableTime { date: wall.date, minute: minute_of(wall.time) }
}
