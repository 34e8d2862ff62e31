import ./rules/run { Run }
import ./rules/vector { Vector }
import ./scene/camera { Camera }
import ./scene/scene { Scene }

view Page() {
  <main class="dark course-creek">
    <Scene run={Run(:creek)} camera={Camera { subject: Vector {}, across: 0.3, zoom: 1.0 }}/>
  </main>
}
