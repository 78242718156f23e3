// Which ring is in use. Its number is kept in the address, so that a friend can ride the same one.
import router
import ./ring { RingNumber, ring_count }

// An address that names no ring, or one that doesn't exist, gets one at random.
pub fn requested() -> RingNumber {
  number = router.query("ring")?.to_int() else return any_ring()
  RingNumber.of(number) else any_ring()
}

fn any_ring() -> RingNumber { 1 + Random.below(ring_count) }

pub fn other_than(number: RingNumber) -> RingNumber {
  1 + (number + Random.below(ring_count - 1)) % ring_count
}

pub fn announce(number: RingNumber) { router.replace("?ring={number}") }
