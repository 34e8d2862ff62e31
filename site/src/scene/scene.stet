// The whole picture, from back to front.
import ../rules/plate { Tilt }
import ../rules/run { Run }
import ./asphalt { Asphalt, HeatGradient }
import ./backdrop { Backdrop }
import ./camera { Camera, Frame }
import ./guides { ChalkLines, Forecast }
import ./land { Land, Ravines }
import ./landmarks { Landmarks }
import ./paver_art { PaverArt, plate_position }

var frame = window_frame()

fn window_frame() -> Frame {
  (width, height) = Window.size()
  Frame { width: F64(width), height: F64(height) }
}

task fit_window {
  loop {
    await Window.wait_for(["resize"])
    @frame = window_frame()
  }
}

pub view Scene(run: Run, camera: Camera, tilt: Tilt) {
  live course = run.course

  // What stands still is drawn from this, so that it isn't drawn again as the asphalt goes down.
  live bare_road = @course.bare_road()

  <svg class="scene" role="img" aria-label="{@course.title}, seen from the side">
    <Backdrop camera={camera} frame={@frame}/>
    <g class="world" transform={camera.transform(@frame)}>
      <Landmarks course={@course} road={@bare_road}/>
      <Ravines road={@bare_road}/>
      if run.ride is none { <ChalkLines course={@course} road={@bare_road}/> }
      <Land road={@bare_road}/>
      <HeatGradient road={run.paver.road} now={run.now}/>
      <Asphalt road={run.paver.road}/>
      if run.ride is none {
        <PaverArt paver={run.paver} edge={plate_position(run.paver, run.now)} tilt={tilt}/>
        <Forecast paver={run.paver} tilt={tilt}/>
      }
    </g>
  </svg>
}
