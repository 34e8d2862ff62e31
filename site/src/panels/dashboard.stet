// The strip along the top: the hopper, a map of the whole course, and the ride's clock.
import ../rules/crate { Splat, full_crate }
import ../rules/figures
import ../rules/road { Road }
import ../rules/run { Run }
import ./route_map { RouteMap }

// `children` are the buttons at its end.
pub view Dashboard(run: Run, splats: [Splat], children: view()) {
  <header class="dashboard" class.with-eggs={run.crate is not none}>
    <Hopper road={run.paver.road}/>
    <div class="route">
      <h1>{run.course.title}</h1>
      <RouteMap run={run} splats={splats}/>
    </div>
    if run.crate is some(crate) {
      <div class="gauge eggs">
        <small>"Eggs"</small>
        <strong id="eggs">"{crate.whole}"</strong>
        <small id="broken">"{full_crate - crate.whole} broken"</small>
      </div>
    }
    <div class="gauge clock">
      <small>"Ride time"</small>
      <strong id="time">{figures.seconds(run.ride_time())}<small>" s"</small></strong>
      <small id="speed">
        "{figures.miles_per_hour(run.ride?.bike.velocity.length() else 0.0)} mph"
      </small>
    </div>
    <div class="buttons">children()</div>
  </header>
}

view Hopper(road: Road) {
  live amounts = figures.tenths_left_and_laid(road)

  <div class="gauge" class.low={road.hopper * 8 < road.load}>
    <small>"Hopper"</small>
    <strong id="hopper">{figures.tenths(@amounts.0)}<small>" tons"</small></strong>
    <div class="level"><div style.width="{road.hopper * 100 / road.load}%"></div></div>
    <small id="laid">"{figures.tenths(@amounts.1)} laid of {figures.tons(road.load)}"</small>
  </div>
}
