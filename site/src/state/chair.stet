// The barber's chair, which swivels. Angles are in degrees, and at 0 the customer faces us.
import ../head/geometry { mix }

pub table Pose | angle: F64 {
  front        | 0.0
  angled       | 28.0
  side         | 82.0
  back         | 180.0
}

type Motion = still | gliding(to: F64) | spinning

const degrees_a_second = 36.0

pub var angle = Pose.angled.angle
var motion = Motion.still

pub live is_spinning = @motion == :spinning

// Takes the shorter way round.
pub fn turn_to(pose: Pose) {
  if Window.matches_media("(prefers-reduced-motion: reduce)") { return push(pose.angle - @angle) }
  @motion = :gliding(@angle + (pose.angle - @angle + 180.0).floor_mod(360.0) - 180.0)
}

// A hand on the chair stops whatever it was doing.
pub fn push(degrees: F64) {
  @motion = :still
  @angle += degrees
}

pub fn toggle_spinning() {
  @motion = if @is_spinning { :still } else { :spinning }
}

task swivel {
  run while @motion != :still

  var last_frame = await Window.next_frame()
  loop {
    now = await Window.next_frame()
    advance((now - last_frame) / 1000.0)
    last_frame = now
  }
}

fn advance(seconds: F64) {
  match @motion {
    :still => {}
    :spinning => @angle += degrees_a_second * min(seconds, 0.25)
    :gliding(target) => {
      @angle = mix(target, @angle, (-9.0 * seconds).exp())
      if @angle.is_near(target, 1.0) { push(target - @angle) }
    }
  }
}
