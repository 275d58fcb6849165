// The map of the pipeline, with the flow through every stretch.
import ../desk/shown
import ../rules/network { Outlet, Source, Station }
import ../rules/request { lowest_priority }
import ../trial
import ./controls { percent, priority_name }
import ./diagram { Pipe, Strand, main_line_y, most_thickness, station_width }

// The deliveries whose strands stand out.
var spotlit = Set<Int>()

// A delivery stands out for as long as this is drawn.
pub view Spotlight(id: Int) {
  task shine {
    restart on id

    lit = id
    @spotlit.add(lit)
    on_exit(() => _ = @spotlit.swap_remove(lit))
    await sleep(forever)
  }
}

pub view FlowMap() {
  live pipes = diagram.pipes(shown.draft)

  <section class="map" aria-label="Flow through the pipeline">
    <div class="scroller">
      <svg viewBox="0 0 {diagram.width} {diagram.height}">
        <pattern
          id="hatch"
          width="5"
          height="5"
          patternUnits="userSpaceOnUse"
          patternTransform="rotate(45)"
        >
          <rect class="hatch" width="2" height="5"/>
        </pattern>
        for pipe in @pipes { <Bundle pipe={pipe}/> }
        for station in Station.all { <StationMark station={station}/> }
        for source in Source.all { <SourceMark source={source}/> }
        for outlet in Outlet.all { <OutletMark outlet={outlet}/> }
        for pipe in @pipes { <FlowTag pipe={pipe}/> }
      </svg>
    </div>
    <footer>
      <p>
        if trial.is_showing {
          "Flows as they'd be after the trial. Red stripes are gas that's cut."
        } else {
          "Dth through each stretch, after fuel. Press a figure to try a cut there."
        }
        <span class="narrow-only">" Swipe to see the rest."</span>
      </p>
      <ul aria-label="Priorities">
        for priority in 1..=lowest_priority {
          <li class="priority-{priority}">"{priority} {priority_name(priority)}"</li>
        }
      </ul>
    </footer>
  </section>
}

view Bundle(pipe: Pipe) {
  <g>
    <path class="bare" d={pipe.ribbon.center_line()}/>
    for strand in pipe.strands key strand.delivery.id { <StrandMark strand={strand}/> }
    <Cap ribbon={pipe.ribbon} stretch={pipe.stretch}/>
  </g>
}

// What a trial would cut is hatched, along the whole of the delivery's route.
view StrandMark(strand: Strand) {
  (delivery, ribbon) = (strand.delivery, strand.ribbon)
  lost = ribbon.thickness * F64(trial.cut_from(delivery)) / F64(delivery.quantity)
  kept = ribbon.slice(0.0, ribbon.thickness - lost)
  is_dim = not @spotlit.has(delivery.id) and shown.draft.deliveries.any(it => @spotlit.has(it.id))

  <g class="strand priority-{delivery.priority}" class.is-dim={is_dim}>
    <path class="gas" d={kept.outline()}/>
    if kept.thickness > 3.0 { <path class="drift" d={kept.center_line()}/> }
    if lost > 0.0 {
      <path class="lost" fill="url(#hatch)" d={ribbon.slice(kept.thickness, lost).outline()}/>
    }
  </g>
}

// The meter at the far end of a feeder or a lateral.
view Cap(ribbon: diagram.Ribbon, stretch: network.Stretch) {
  top = match stretch {
    :feeder(_) => ribbon.start
    :trunk(_) => return
    :lateral(_) => ribbon.end
  }

  <rect
    class="cap"
    x={top.x - 2.5}
    y={top.y - 5.0}
    width="5"
    height={ribbon.thickness + 10.0}
    rx="2.5"
  />
}

view StationMark(station: Station) {
  x = diagram.station_x(station)
  reach = most_thickness / 2.0 + 4.0

  <g class="station">
    <rect
      x={x - station_width / 2.0}
      y={main_line_y - reach}
      width={station_width}
      height={2.0 * reach}
      rx="5"
    />
    <text x={x} y={main_line_y + 4.0} transform="rotate(-90 {x} {main_line_y})">
      {station.label}
    </text>
    <text class="note" x={x} y={main_line_y + reach + 15.0}>{percent(station.fuel_rate)}</text>
    <text class="note" x={x} y={main_line_y + reach + 28.0}>"fuel"</text>
  </g>
}

view SourceMark(source: Source) {
  point = diagram.source_point(source)
  received = trial.outcome.receipts.at(source)

  <g class="source-mark" class.is-off={received != trial.outcome.needed_at(source)}>
    <text x={point.x - 10.0} y={point.y - 3.0}>{source.label}</text>
    <text class="note" x={point.x - 10.0} y={point.y + 13.0}>"{received.with_commas()} in"</text>
  </g>
}

view OutletMark(outlet: Outlet) {
  point = diagram.outlet_point(outlet)
  cut = shown.draft.flow(:lateral(outlet)) - trial.outcome.flow(:lateral(outlet))

  <g class="outlet-mark" class.is-off={cut > 0}>
    <text x={point.x + 10.0} y={point.y + if cut > 0 { -3.0 } else { 5.0 }}>
      {outlet.label}
    </text>
    if cut > 0 {
      <text class="note" x={point.x + 10.0} y={point.y + 13.0}>"loses {cut.with_commas()}"</text>
    }
  </g>
}

// A stretch's flow, which is also the button that tries a cut there.
view FlowTag(pipe: Pipe) {
  middle = pipe.ribbon.middle()
  flow = trial.outcome.flow(pipe.stretch).with_commas()
  half_width = 10.0 + 3.5 * F64(flow.size)

  <g
    class="tag"
    role="button"
    tabindex="0"
    aria-label="{pipe.stretch.label()}: {flow}"
    aria-pressed={trial.is_showing and pipe.stretch == trial.stretch}
    data-tip="Try a cut from {pipe.stretch.label()}"
    on.click={trial.restrict(pipe.stretch)}
    on.keydown.enter={trial.restrict(pipe.stretch)}
    on.keydown.space.prevent={trial.restrict(pipe.stretch)}
  >
    <rect
      x={middle.x - half_width}
      y={middle.y - 11.0}
      width={2.0 * half_width}
      height="22"
      rx="11"
    />
    <text x={middle.x} y={middle.y + 4.5}>{flow}</text>
  </g>
}
