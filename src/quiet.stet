// The hours in which the passengers shouldn't have to leave their hotel.
import ./clock { WallTime, day }

// Minutes after midnight.
pub type TimeOfDay = Int where 0 <= it < day

// They include `from` but not `until`, and run over midnight if `until` is the earlier.
pub data QuietHours { from: TimeOfDay, until: TimeOfDay } where from != until

pub fn QuietHours.include(self, wall: WallTime) -> Bool {
  (wall - @from).floor_mod(day) < (@until - @from).floor_mod(day)
}
