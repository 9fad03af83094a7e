// A frame in which to zoom in on a diagram. All the frames show the same part of the plant, with
// the same names, so that the diagrams can still be compared.
import extra/zoomable { Zoom, Zoomable }
import ../desk
import ./pipe_names { PipeName }

var zoom = Zoom.new()
var shows_names = false
pub live names: List<PipeName> = if @shows_names { pipe_names.place(desk.plant) } else { [] }

pub view NamesSwitch() {
  <label class="names-switch">
    <input type="checkbox" role="switch" checked={edit @shows_names}/>"Pipe names"
  </label>
}

pub view Viewport(label: Str, children: view()) {
  <Zoomable class="viewport" label="{label} view" zoom={edit @zoom} most={6.0}>children()</Zoomable>
}
