// Claims that take more than one call, or a particular closure, to state.
import ./packedzones { Time, Zone }

// `each_instant` allocates nothing of its own. The claim isn't on that function, because there it
// would also forbid a caller's `visit` to allocate.
pub fn count_instants(zone: Zone, local: Time) -> Int {
  claim never allocates

  var count = 0
  zone.each_instant(local, _ => count += 1)
  count
}

// `each_instant` visits every instant that shows a local time, once each and earliest first.
pub fn list_instants(zone: Zone, local: Time) -> List<Int> {
  claim result == zone.instants(local)
  claim never panics
  claim terminates

  var visited = List<Int>()
  spec var calls = 0
  zone.each_instant(local, instant => {
    invariant visited.size == calls and visited.is_prefix_of(zone.instants(local))

    spec calls += 1
    visited.push(instant)
  })

  visited
}
