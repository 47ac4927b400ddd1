// The ground, and the frame that the game's map and the editor's are both drawn in.
import ../screen
import ./geometry
import ./rooms
import ./surface

pub view Stage(label: Str, seed: Int, columns: Int, rows: Int, children: view()) {
  <div class="stage">
    <surface.Surface seed={seed}/>
    <svg
      class="map"
      class.small-map={screen.has_small_map}
      viewBox={geometry.view_box(columns, rows)}
      role="group"
      aria-label={label}
    >
      <rooms.Patterns/>
      children()
    </svg>
  </div>
}
