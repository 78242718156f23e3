// Each show's record over all rings, as the browser keeps it.
import storage
import ./act { Act }
import ./playbill { Show }
import ./ride { Ride }

// Each has a slot of its own, so that tabs in different shows can't save over each other. Evening's
// is the one from before there were other shows.
//
// Stet's notice of a failed save would cover the handlebars, so the poster tells of one instead.
live matinee = storage.slot("most-humps-matinee", 0, shows_notice: false)
live evening = storage.slot("most-humps", 0, shows_notice: false)
live gala = storage.slot("most-silk-gala", 0, shows_notice: false)

pub live has_save_failed = @matinee.has_failed or @evening.has_failed or @gala.has_failed

pub fn of(show: Show) -> Int {
  match show {
    :matinee => @matinee.value
    :evening => @evening.value
    :gala => @gala.value
  }
}

// Saves the ride's tally if that beats its show's record, and says whether it did. A ride is kept
// hump by hump, since the page may be closed before the fall.
pub fn keep(ride: Ride) -> Bool {
  tally = ride.tally()
  if tally <= of(ride.show) { return false }
  match ride.show {
    :matinee => @matinee.change(most => most = max(most, tally))
    :evening => @evening.change(most => most = max(most, tally))
    :gala => @gala.change(most => most = max(most, tally))
  }

  true
}

// Another tab may have gone further since this act raised the record.
pub fn is_held_by(act: Act) -> Bool {
  act.has_raised_record and act.ride.tally() >= of(act.ride.show)
}
