// The keys and fingers that are holding the handlebars.
import ./ride { Steer }

pub type Grip = keyboard(code: Text) | pointer(id: Int)

var held: List<(Grip, Steer)> = []

// If several are held, the latest wins.
pub live steer = @held.last().map(((_, way)) => way) else Steer.straight

pub fn hold(grip: Grip, way: Steer) {
  release(grip)
  @held.push((grip, way))
}

pub fn release(grip: Grip) { @held.retain(((other, _)) => other != grip) }

pub fn release_all() { @held = [] }

// The bicycle goes counterclockwise, so the middle is on the rider's left, and away from us.
pub table steer_for_key(code: Str) -> Steer? {
  "ArrowLeft" or "ArrowUp" or "KeyA"    => Steer.inward
  "ArrowRight" or "ArrowDown" or "KeyD" => Steer.outward
  else                                  => none
}
