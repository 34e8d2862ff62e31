// The lines that help the player to pave: where the plate is heading, and where a ramp should go.
import ../rules/course { Course }
import ../rules/foreman
import ../rules/paver { Paver }
import ../rules/plate { Tilt }
import ../rules/road { Road }
import ../rules/units { stations_per_yard }
import ./picture { at_station, ground_point, length, points }

const forecast_stations = 24

// Each dot stands over its own station, so the dots don't crawl as the paver moves.
pub view Forecast(paver: Paver, tilt: Tilt) {
  for i, height in paver.forecast(tilt, forecast_stations) key i {
    at = at_station(paver.road.patches.size + i, height)
    <circle class="forecast" cx={length(at.x)} cy={length(0.0 - at.y)} r={9.0 - F64(i) / 6.0}/>
  }
}

// The foreman's line over each gap, with the part that will be the takeoff shaded in.
pub view ChalkLines(course: Course, road: Road) {
  for gap in course.gaps() key gap.near {
    chalk = foreman.chalk(road, gap)
    line = List.filled_by(chalk.heights.size, i => at_station(chalk.first + i, chalk.heights[i]))
    lip = gap.far * stations_per_yard
    <polygon
      class="takeoff"
      points={points([ground_point(road, lip)] + line[lip - chalk.first..])}
    />
    <polyline class="chalk" points={points(line)}/>
  }
}
