// Compares a leveled height with the published one, for a row of results or a line of the report.
import ./units { Height, Metres, Tolerance }

pub type Status =
  // There's a height.
  | ok
  | exceeds_tolerance
  | unpublished
  // There's none. Only the report has the last two.
  | outside_grid
  | not_seen
  | conflicting

pub fn difference_of(leveled: Metres?, published: Height?) -> Metres? {
  (try leveled) - (try published)
}

// Returns the status of a height, which has no difference if it isn't published.
pub fn status_of(difference: Metres?, tolerance: Tolerance) -> Status {
  found = difference else return :unpublished
  if units.exceeds(found, tolerance) { :exceeds_tolerance } else { :ok }
}
