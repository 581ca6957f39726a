// Claims that take more than one call, or a particular closure, to state.
import ./packedzones { Time, Zone }

// `each_instant` allocates nothing of its own. The claim isn't on that function, because there it
// would also forbid a caller's `visit` to allocate.
pub fn count_instants(zone: Zone, local: Time) -> Int {
  claim never allocates

  var count = 0
  zone.each_instant(local, _ => count += 1)
  count
}
