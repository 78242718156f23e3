// Which ring and show are in use. They're kept in the address, so that a friend can ride the same.
import router
import ./playbill { Show }
import ./ring { RingNumber, ring_count }

// An address that names no ring, or one that doesn't exist, gets one at random.
pub fn requested_ring() -> RingNumber {
  number = router.query("ring")?.to_int() else return any_ring()
  RingNumber.of(number) else any_ring()
}

pub fn requested_show() -> Show {
  name = router.query("show") else return :evening
  Show.from_name(name) else :evening
}

fn any_ring() -> RingNumber { 1 + Random.below(ring_count) }

pub fn other_than(number: RingNumber) -> RingNumber {
  1 + (number + Random.below(ring_count - 1)) % ring_count
}

pub fn announce(number: RingNumber, show: Show) {
  router.replace(
    if show == :evening { "?ring={number}" } else { "?ring={number}&show={show.name}" }
  )
}
