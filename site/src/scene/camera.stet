// What part of the world is in the window.
import ../rules/vector { Vector }
import ./picture { units_per_yard }

// The window's size in pixels.
pub data Frame { width: F64, height: F64 }

// `subject` is drawn at the share `across` of the window's width. At a `zoom` of 1, a large window
// shows 25 yards.
pub data Camera { subject: Vector, across: F64, zoom: F64 }

// The subject is this far down the window, which leaves the earth below it for the controls.
const down = 0.62

// The camera keeps up with its subject along the road. In all else it eases toward `goal`.
pub fn Camera.toward(self, goal: Camera, seconds: F64) -> Camera {
  share = 1.0 - (-2.5 * seconds).exp()
  Camera {
    subject: Vector { x: goal.subject.x, y: @subject.y + (goal.subject.y - @subject.y) * share },
    across: @across + (goal.across - @across) * share,
    zoom: @zoom + (goal.zoom - @zoom) * share,
  }
}

// A small window shows fewer yards, so that what's in it can still be seen.
fn pixels_per_unit(frame: Frame) -> F64 {
  yards_across = (frame.width / 40.0).clamp(16.0, 25.0)
  min(frame.width / yards_across, frame.height / 12.0) / units_per_yard
}

// The transform that puts the picture in the window.
pub fn Camera.transform(self, frame: Frame) -> Text {
  scale = pixels_per_unit(frame) * @zoom
  anchor = "{(frame.width * @across).to_fixed(1)},{(frame.height * down).to_fixed(1)}"
  "translate({anchor}) scale({scale.to_fixed(4)}) translate({picture.point(@subject * -1.0)})"
}

// The same for a distant layer, which moves by only the share `nearness` of what the camera does.
pub fn Camera.distant_transform(self, frame: Frame, nearness: F64) -> Text {
  Camera { subject: @subject * nearness, across: 0.5, zoom: 0.83 }.transform(frame)
}

test "the subject is drawn at its place in the window" {
  camera = Camera { subject: Vector { x: 10.0, y: 2.0 }, across: 0.25, zoom: 1.0 }
  expect camera.transform(Frame { width: 1200.0, height: 800.0 })
    == "translate(300.0,496.0) scale(0.4800) translate(-1000.0,200.0)"
}
