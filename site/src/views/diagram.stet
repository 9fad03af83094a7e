// A plant's diagram, colored by where each liquid could reach.
import ../rules/danger
import ../rules/flow { Flow, Spot }
import ../rules/plant { Fluid, Pipe, Plant, State }
import ./drawing { unit }
import ./pipe_names { PipeName }
import ./sizes { tick_offset }
import ./symbols { PasteurizerSymbol, ValveSymbol, VesselSymbol }
import ./wording

// How a valve stands in a dispute. It's `:taken` if this diagram's state is the one that's
// proposed.
pub type Ring = plain | disputed | taken | passed_over

// A valve that has no state yet is drawn as a question, and taken to be closed. `marked` has the
// pipes to highlight, and `rings` has an entry for each valve, if they can be picked. `held` has
// the leftovers that are in the pipes as the step begins.
pub view Diagram(
  label: Str,
  plant: Plant,
  choices: List<State?>,
  marked: List<Size> = [],
  held: List<Spot> = [],
  rings: List<Ring> = [],
  names: List<PipeName> = [],
  shows_grid: Bool = false,
  on.pick: Size,
) {
  live states = choices.map(choice => choice else State.closed)
  live wet = Flow(plant, @states)
  live leaks = danger.leaks(plant, @states)
  live frame = drawing.around([drawing.frame(plant)] + names.map(name => name.box))

  <svg
    class="diagram"
    role="group"
    aria-label="{label} diagram"
    viewBox="{@frame.left} {@frame.top} {@frame.width} {@frame.height}"
  >
    if shows_grid { <Grid frame={@frame}/> }
    // A leak wets nearly everything, and highlighting that would only hide its path.
    for pipe in marked if @leaks.is_empty() {
      <path
        class="highlight"
        data-name={plant.pipes[pipe].name}
        d={drawing.outline(plant.pipes[pipe].runs)}
      />
    }
    for i, pipe in plant.pipes key i {
      <PipeLine
        pipe={pipe}
        fluids={@wet.fluids_in(i)}
        held={Fluid.all.filter(fluid => held.has(Spot { pipe: i, fluid }))}
      />
    }
    for i, leak in wording.first_ten(@leaks) key i {
      line = drawing.outline([drawing.trace(plant, @states, leak)])
      <g class="leak"><path d={line}/><path class="drops" data-fluid={leak.fluid} d={line}/></g>
    }
    for i, name in names key i { <NameBeside name={name}/> }
    for i, vessel in plant.vessels key i {
      <VesselSymbol vessel={vessel} is_at_risk={@leaks.any(leak => leak.target == vessel)}/>
    }
    for i, choice in choices key i {
      <ValveOnPipe
        label={label}
        plant={plant}
        index={i}
        state={choice}
        ring={rings.get(i)}
        on.pick={on.pick(i)}
      />
    }
  </svg>
}

// Numbers every other line of the grid, for someone who's writing a diagram.
view Grid(frame: drawing.Frame) {
  (right, bottom) = (frame.left + frame.width, frame.top + frame.height)

  <g class="grid" aria-hidden="true">
    for x in 0..=right / unit by 2 if x * unit > frame.left + unit {
      <path d="M{x * unit} {frame.top + 14}V{bottom}"/>
      <text x={x * unit} y={frame.top + 10}>"{x}"</text>
    }
    for y in 0..=bottom / unit by 2 if y * unit > frame.top + 14 {
      <path d="M{frame.left + 16} {y * unit}H{right}"/>
      <text x={frame.left + 7} y={y * unit + 4}>"{y}"</text>
    }
  </g>
}

// A pipe that several fluids could reach is striped with their colors. What it holds from earlier
// steps is drawn as ticks that stick out on each side, so they show whatever is flowing.
view PipeLine(pipe: Pipe, fluids: List<Fluid>, held: List<Fluid>) {
  line = drawing.outline(pipe.runs)

  <g class="pipe" data-name={pipe.name}>
    <title>
      "{pipe.name}: "
      if fluids.is_empty() { "dry" } else { {fluids.map(it => it.label).join(", ")} }
      if not held.is_empty() {
        ". It holds leftover {wording.listed(held.map(it => it.label))}"
      }
    </title>
    for fluid in held { <path class="leftover" data-held={fluid} d={line}/> }
    <path class="wall" d={line}/>
    <path class="bore" d={line}/>
    for i, fluid in fluids key i {
      <path
        class="liquid"
        data-fluid={fluid}
        d={line}
        stroke-dasharray={if i == 0 { "none" } else { "12 {12 * (fluids.size - 1)}" }}
        stroke-dashoffset={12 * i}
      />
    }
    if fluids == [Fluid.cleaning] { <path class="bubbles" d={line}/> }
  </g>
}

view NameBeside(name: PipeName) {
  (box, leader) = (name.box, name.leader)

  <g class="pipe-name">
    <rect x={leader.left} y={leader.top} width={leader.width} height={leader.height}/>
    <text x={box.left + box.width / 2} y={box.top + 12}>{name.text}</text>
  </g>
}

// A press on a valve is kept from the frame round it, which would take two quick ones for a zoom.
view ValveOnPipe(label: Str, plant: Plant, index: Size, state: State?, ring: Ring?, on.pick) {
  valve = plant.valves[index]
  is_heater = valve.kind is :pasteurizer
  is_level = drawing.is_level(plant, valve) and not is_heater

  <g transform="translate({valve.at.x * unit} {valve.at.y * unit})">
    if is_heater {
      <PasteurizerSymbol
        is_hot={state == State.open}
        faces_left={drawing.faces_left(plant, valve)}
      />
    }
    <g
      class="valve"
      data-ring={ring}
      role={if ring is none { "img" } else { "button" }}
      tabindex={if ring is none { none } else { some(0) }}
      aria-label="{label} {valve.tag}, {state?.name else "not chosen"}"
      transform="translate(0 {if is_heater { -sizes.pasteurizer.valve_rise } else { 0 }})"
      on.click={on.pick()}
      on.pointerdown={if ring is not none { event.stop_propagation() }}
      on.keydown.enter={on.pick()}
      on.keydown.space.prevent={on.pick()}
    >
      <title>"{valve.tag} {valve.purpose}"</title>
      <circle class="ring" r={sizes.ring_radius}/>
      <ValveSymbol state={state} is_level={is_level}/>
      if ring == Ring.taken {
        <g class="tick">
          <circle cx={-tick_offset} cy={tick_offset} r={sizes.tick_radius}/>
          <path d="M{-tick_offset - 4} {tick_offset}l3 3l5 -6"/>
        </g>
      }
      <text
        class="tag"
        class.beside={not is_level}
        x={if is_level { 0 } else { sizes.tag_beside_left }}
        y={if is_level { sizes.tag_above } else { sizes.tag_beside_baseline }}
      >
        {valve.tag}
      </text>
    </g>
  </g>
}
