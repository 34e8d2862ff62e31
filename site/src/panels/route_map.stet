// The whole course in small, with its heights stretched to fill the map.
import ../rules/crate { Splat }
import ../rules/plate { max_depth }
import ../rules/road { Road }
import ../rules/run { Run }
import ../rules/units { station_x, yards }
import ../rules/vector { Vector }
import ../scene/asphalt
import ../scene/picture { ground_point, length, point, points, solid_spans }
import ../scene/splats { resting_place }

// The heights that the map runs between, in yards.
fn extent(road: Road) -> (F64, F64) {
  heights = road.ground.map(ground => ground.height)
  (yards(heights.min() else 0) - 0.5, yards((heights.max() else 0) + max_depth))
}

fn land(road: Road, bottom: F64) -> List<Text> {
  solid_spans(road, 0, road.ground.size - 1).map(((first, last)) => {
    top = List.filled_by(last - first + 1, i => ground_point(road, first + i))
    points(top + [last, first].map(station => Vector { x: station_x(station), y: bottom }))
  })
}

pub view RouteMap(run: Run, splats: [Splat]) {
  live course = run.course
  live road = run.paver.road
  live bare_road = @course.bare_road()
  live bottom = extent(@bare_road).0
  live top = extent(@bare_road).1
  live x = run.ride?.bike.position.x else station_x(max(@road.patches.size - 1, 0))

  <svg
    class="map"
    viewBox="0 {length(-@top)} {length(F64(@course.yards))} {length(@top - @bottom)}"
    preserveAspectRatio="none"
    role="img"
    aria-label="A map of the whole road"
  >
    for i, outline in land(@bare_road, @bottom) key i { <polygon class="land" points={outline}/> }
    for i, outline in asphalt.outlines(@road) key i { <polygon class="laid" points={outline}/> }
    for i, splat in splats key i {
      dot = "M{point(resting_place(splat, @course, @road))} h0"
      <g class="splat" style.--eggs="{splat.eggs}">
        <path class="white" d={dot}/>
        <path class="yolk" d={dot}/>
      </g>
    }
    <path class="here" d="M{length(@x)},{length(-@top)} V{length(-@bottom)}"/>
  </svg>
}
