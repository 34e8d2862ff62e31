// The sky and the distant mesas. Their colors come from the course, in style.css.
import random
import ./camera { Camera, Frame }

// A row of flat-topped hills, up to `height` tall, as a path that's closed far below the horizon.
fn skyline(seed: Int, height: Int, breadth: Int) -> Text {
  var dice = random.new(seed), x = -6000, path = "M{x},4000 V0"
  while x < 14_000 {
    top = dice.between(height / 3, height)
    (foot, cliff) = (dice.between(breadth / 3, breadth / 2), dice.between(12, 40))
    plateau = dice.between(breadth / 5, breadth)
    shoulder = top * dice.between(40, 65) / 100
    path += " L{x + foot},{-shoulder} L{x + foot + cliff},{-top} h{plateau / 2} l14,12"
    x += foot + cliff + plateau
    path += " H{x} L{x + cliff},{-shoulder} L{x + cliff + foot},{-dice.below(height / 5)}"
    x += cliff + foot + dice.below(breadth)
    path += " L{x},{-dice.below(height / 6)}"
  }

  "{path} V4000 Z"
}

// Each star is a stroke of no length, which its round cap makes a dot.
fn scatter_stars() -> Text {
  var dice = random.new(7), path = ""
  for _ in 0..260 {
    path += "M{dice.between(-3000, 3000)},{-dice.between(200, 2600)}h0"
  }

  path
}

const far_mesas = skyline(3, 520, 520)
const middle_mesas = skyline(11, 330, 620)
const near_mesas = skyline(5, 130, 700)
const stars = scatter_stars()

const clouds = [
  (-1150, -760), (-150, -900), (1150, -700), (2100, -860), (-600, -1400), (500, -1650),
]

pub view Backdrop(camera: Camera, frame: Frame) {
  <g transform={camera.distant_transform(frame, 0.015)}>
    <path class="stars" d={stars}/>
    <g class="sun">
      <circle r="330" opacity="0.1"/>
      <circle r="210" opacity="0.18"/>
      <circle r="120"/>
    </g>
  </g>
  <g transform={camera.distant_transform(frame, 0.04)}>
    for i, (x, y) in clouds key i {
      <path class="cloud" d="M{x},{y} h420 m-330,-44 h190 m-60,88 h330"/>
    }
  </g>
  <path class="far" d={far_mesas} transform={camera.distant_transform(frame, 0.08)}/>
  <path class="middle" d={middle_mesas} transform={camera.distant_transform(frame, 0.18)}/>
  <path class="near" d={near_mesas} transform={camera.distant_transform(frame, 0.38)}/>
}
