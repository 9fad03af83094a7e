// The symbols on a diagram. Each is drawn about its own middle.
import ../rules/plant { State, Vessel }
import ./drawing { unit }

// As on a plant's own drawings, an open valve is hollow and a closed one is solid.
pub view ValveSymbol(state: State?, is_level: Bool = true) {
  if state is none {
    <g class="valve-body unchosen">
      <circle r="12"/>
      <text y="6">"?"</text>
    </g>
  } else {
    <g
      class="valve-body"
      class.closed={state == State.closed}
      transform="rotate({if is_level { 0 } else { 90 }})"
    >
      <path d="M-13 -10L13 10V-10L-13 10Z"/>
      <path class="gate" d="M0 -13V13"/>
    </g>
  }
}

pub view PasteurizerSymbol(is_hot: Bool, faces_left: Bool) {
  <g class="pasteurizer" class.hot={is_hot}>
    <path class="hot-water" d="M0 -22V-40"/>
    <rect x="-32" y="-22" width="64" height="44" rx="6"/>
    <path
      class="plates"
      d="M-24 0h6l4 -12l8 24l8 -24l8 24l4 -12h10m-5 -5l5 5l-5 5"
      transform="scale({if faces_left { -1 } else { 1 }} 1)"
    />
    <text y="40">
      if is_hot { "Hot pasteurizer" } else { "Cold pasteurizer" }
    </text>
  </g>
}

pub view VesselSymbol(vessel: Vessel, is_at_risk: Bool) {
  <g
    class="vessel"
    class.at-risk={is_at_risk}
    data-role={vessel.role}
    transform="translate({vessel.at.x * unit} {vessel.at.y * unit})"
  >
    match vessel.role {
      :drain => {
        <path class="casing" d="M-13 -8H13L3 6V13H-3V6Z"/>
        <text y="31">{vessel.name}</text>
      }
      :filler => {
        <path class="casing" d="M-15 24V-8L-8 -18V-24H8V-18L15 -8V24Z"/>
        <path class="contents" d="M-11 20V0H11V20Z"/>
        <text y="44">{vessel.name}</text>
      }
      else => {
        <rect class="casing" x="-22" y="-26" width="44" height="50" rx="11"/>
        <path class="contents" d="M-18 -9q9 -6 18 0t18 0V13a7 7 0 0 1 -7 7H-11a7 7 0 0 1 -7 -7Z"/>
        <text y="-35">{vessel.name}</text>
      }
    }
  </g>
}
