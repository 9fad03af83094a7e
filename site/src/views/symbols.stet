// The symbols on a diagram. Each is drawn about its own middle.
import ../rules/plant { State, Vessel }
import ./drawing { unit }
import ./sizes

// As on a plant's own drawings, an open valve is hollow and a closed one is solid.
pub view ValveSymbol(state: State?, is_level: Bool = true) {
  if state is none {
    <g class="valve-body unchosen">
      <circle r="12"/>
      <text y="6">"?"</text>
    </g>
  } else {
    <g
      class="valve-body"
      class.closed={state == State.closed}
      transform="rotate({if is_level { 0 } else { 90 }})"
    >
      <path d="M-13 -10L13 10V-10L-13 10Z"/>
      <path class="gate" d="M0 -13V13"/>
    </g>
  }
}

pub view PasteurizerSymbol(is_hot: Bool, faces_left: Bool) {
  (across, up) = (sizes.pasteurizer.half_width, sizes.pasteurizer.half_height)

  <g class="pasteurizer" class.hot={is_hot}>
    <path class="hot-water" d="M0 {-up}V{12 - sizes.pasteurizer.valve_rise}"/>
    <rect x={-across} y={-up} width={2 * across} height={2 * up} rx="6"/>
    <path
      class="plates"
      d="M-24 0h6l4 -12l8 24l8 -24l8 24l4 -12h10m-5 -5l5 5l-5 5"
      transform="scale({if faces_left { -1 } else { 1 }} 1)"
    />
    <text y={sizes.pasteurizer.baseline}>
      if is_hot { "Hot pasteurizer" } else { "Cold pasteurizer" }
    </text>
  </g>
}

pub view VesselSymbol(vessel: Vessel, is_at_risk: Bool) {
  size = sizes.casing_of(vessel.role)
  (across, top, bottom) = (size.half_width, size.top, size.bottom)

  <g
    class="vessel"
    class.at-risk={is_at_risk}
    data-role={vessel.role}
    transform="translate({vessel.at.x * unit} {vessel.at.y * unit})"
  >
    match vessel.role {
      :drain => <path class="casing" d="M{-across} {top}H{across}L3 6V{bottom}H-3V6Z"/>
      :filler => {
        <path class="casing" d="M{-across} {bottom}V-8L-8 -18V{top}H8V-18L{across} -8V{bottom}Z"/>
        <path class="contents" d="M-11 20V0H11V20Z"/>
      }
      else => {
        <rect class="casing" x={-across} y={top} width={2 * across} height={bottom - top} rx="11"/>
        <path class="contents" d="M-18 -9q9 -6 18 0t18 0V13a7 7 0 0 1 -7 7H-11a7 7 0 0 1 -7 -7Z"/>
      }
    }
    <text y={size.baseline}>{vessel.name}</text>
  </g>
}
