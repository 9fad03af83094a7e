// A frame in which to zoom in on a diagram. All the frames show the same part of the plant, so that
// the diagrams can still be compared.
import extra/zoomable { Zoom, Zoomable }

var zoom = Zoom.new()

pub view Viewport(label: Str, children: view()) {
  <Zoomable class="viewport" label="{label} view" zoom={edit @zoom} most={6.0}>children()</Zoomable>
}
