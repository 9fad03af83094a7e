// How large a diagram's symbols are, in the drawing's units and from each one's own point. They're
// drawn from these, and so are the frame round them and the room that's kept clear of pipes' names.
import ../rules/plant { Role }

// A little room round a symbol or a label, which also takes in a line's thickness.
pub const margin = 2

// Nothing here can measure text, so these are about how wide its letters are, how far they rise
// above the baseline, and how high a line of them is.
pub data Lettering { width: Int, ascent: Int, height: Int }
pub const label = Lettering { width: 9, ascent: 15, height: 20 }
pub const tag = Lettering { width: 11, ascent: 16, height: 21 }

// A vessel's casing, how far its outline may go beyond that, and the baseline of its name.
pub data Casing { half_width: Int, top: Int, bottom: Int, outline: Int, baseline: Int }
pub const drain = Casing { half_width: 13, top: -8, bottom: 13, outline: 2, baseline: 31 }
pub const filler = Casing { half_width: 15, top: -24, bottom: 24, outline: 3, baseline: 44 }
pub const tank = Casing { half_width: 22, top: -26, bottom: 24, outline: 3, baseline: -35 }

pub fn casing_of(role: Role) -> Casing {
  match role {
    :drain => drain
    :filler => filler
    else => tank
  }
}

// A valve has a ring round it, and may have a tick whose middle is this far down and to the left.
pub const ring_radius = 20
pub const tick_offset = 17
pub const tick_radius = 9
pub const tick_reach = tick_offset + tick_radius

// Its tag's baseline is above it on a level pipe. Otherwise the tag starts beside it.
pub const tag_above = -25
pub const tag_beside_left = 24
pub const tag_beside_baseline = 6

// A pasteurizer has its label below it, and its hot water valve is drawn `valve_rise` above it.
pub data Pasteurizer {
  half_width: Int,
  half_height: Int,
  baseline: Int,
  label_half_width: Int,
  valve_rise: Int,
}

pub const pasteurizer = Pasteurizer {
  half_width: 32,
  half_height: 22,
  baseline: 40,
  label_half_width: 58,
  valve_rise: 52,
}
