// Shared by the tests of the prediction and of the rows.
import ./control { Control }
import ./probe { Probe }
import ./units { Seconds, kilogram }

// Mission control at Heron Flats, with only the report of the release.
pub fn control_at(now: Seconds) -> Control {
  var known = Control.new(:flats, Probe.released(:flats, 10 * kilogram))
  while known.now < now { known.tick() }
  known
}
