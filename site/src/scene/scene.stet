// The whole picture, from back to front.
import ../rules/crate { Splat }
import ../rules/plate { Tilt }
import ../rules/run { Run }
import ../rules/vector { Vector }
import ./asphalt { Asphalt, HeatGradient }
import ./backdrop { Backdrop }
import ./bike_art { RiddenBike, WreckedBike }
import ./camera { Frame }
import ./guides { ChalkLines, Forecast }
import ./haze { Puffs, Steam }
import ./land { Land, Ravines }
import ./landmarks { Landmarks }
import ./paver_art { PaverArt, plate_position }
import ./splats { Splats }
import ./staging { Staging }

// By this many ms on the ride's clock the paver has driven some 37 yards, and out of the picture.
const paver_gone_at = 2000

var frame = window_frame()

fn window_frame() -> Frame {
  (width, height) = Window.size()
  Frame { width: F64(width), height: F64(height) }
}

task fit_window {
  loop {
    await Window.wait_for(["resize"])
    @frame = window_frame()
  }
}

// Once it has finished, the paver drives on out of the picture.
fn paver_position(run: Run) -> Vector {
  edge = plate_position(run.paver, run.now)
  if run.ride is none { return edge }
  seconds = F64(run.now - run.paver.clock) / 1000.0
  edge + Vector { x: 4.0 * seconds + seconds * seconds, y: min(seconds, 0.4) }
}

pub view Scene(run: Run, staging: Staging, tilt: Tilt, splats: [Splat]) {
  live course = run.course
  live is_paving = run.ride is none
  live eggs = run.crate?.whole

  // What stands still is drawn from this, so that it isn't drawn again as the asphalt goes down.
  live bare_road = @course.bare_road()

  <svg class="scene" role="img" aria-label="{@course.title}, seen from the side">
    <Backdrop camera={staging.camera} frame={@frame}/>
    <g class="world" transform={staging.camera.transform(@frame)}>
      <Landmarks course={@course} road={@bare_road}/>
      <Ravines road={@bare_road} is_detour_open={@is_paving}/>
      if @is_paving { <ChalkLines course={@course} road={@bare_road}/> }
      <Steam road={run.paver.road} now={run.now} near={staging.camera.subject.x}/>
      <Puffs puffs={staging.puffs}/>
      // The road is drawn over the bike, so that it hides as much of a tire as has sunk in.
      if staging.bike is some(bike) {
        if staging.thrown_rider is some(rider) {
          <WreckedBike bike={bike} rider={rider} eggs={@eggs}/>
        } else {
          <RiddenBike
            bike={bike}
            road={run.paver.road}
            now={run.now}
            posture={staging.posture}
            eggs={@eggs}
          />
        }
      }
      <Land road={@bare_road}/>
      <HeatGradient road={run.paver.road} now={run.now}/>
      <Asphalt road={run.paver.road}/>
      <Splats splats={splats} course={@course} road={run.paver.road}/>
      if run.ride_time() < paver_gone_at {
        <PaverArt paver={run.paver} edge={paver_position(run)} tilt={tilt}/>
      }
      if @is_paving { <Forecast paver={run.paver} tilt={tilt}/> }
    </g>
  </svg>
}
