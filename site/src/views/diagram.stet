// Where things go on the map. Each stretch is a bundle of strands, one for each delivery that uses
// it, and a strand is as thick as its quantity is large.
import ../rules/network { Outlet, Source, Station, Stretch, stretches }
import ../rules/request { Delivery, Request }

pub const width = 1020.0
pub const height = 286.0
pub const main_line_y = 145.0
pub const station_width = 22.0

// The busiest station's gas is drawn this thick, unless it has less than `full_flow`.
pub const most_thickness = 80.0
const full_flow = 50_000

pub data Point { x: F64, y: F64 }

pub fn station_x(station: Station) -> F64 { 210.0 + 195.0 * F64(Int(station)) }

pub table source_point(source: Source) -> Point {
  :sage_basin => Point { x: 100.0, y: main_line_y }
  :antelope   => Point { x: 285.0, y: 46.0 }
  :salt_dome  => Point { x: 498.0, y: 244.0 }
}

pub table outlet_point(outlet: Outlet) -> Point {
  :mesa_power => Point { x: 312.0, y: 244.0 }
  :fairview   => Point { x: 520.0, y: 46.0 }
  :elk_river  => Point { x: 715.0, y: 46.0 }
  :fertilizer => Point { x: 715.0, y: 244.0 }
  :lakeport   => Point { x: 908.0, y: 92.0 }
  :glassworks => Point { x: 908.0, y: 214.0 }
}

// A band that curves from one point to another. The points are on its top edge.
pub data Ribbon { start: Point, end: Point, thickness: F64 }

pub data Strand { delivery: Delivery, ribbon: Ribbon }
pub data Pipe { key stretch: Stretch, ribbon: Ribbon, strands: List<Strand> }

// The part of a ribbon that's `offset` below its top edge.
pub fn Ribbon.slice(self, offset: F64, thickness: F64) -> Ribbon {
  Ribbon {
    start: Point { ..@start, y: @start.y + offset },
    end: Point { ..@end, y: @end.y + offset },
    thickness,
  }
}

pub fn Ribbon.middle(self) -> Point {
  Point { x: (@start.x + @end.x) / 2.0, y: (@start.y + @end.y + @thickness) / 2.0 }
}

pub fn Ribbon.outline(self) -> Text {
  bottom = @slice(@thickness, 0.0)
  "M{at(@start)} {curve(@start, @end)} L{at(bottom.end)} {curve(bottom.end, bottom.start)} Z"
}

pub fn Ribbon.center_line(self) -> Text {
  center = @slice(@thickness / 2.0, 0.0)
  "M{at(center.start)} {curve(center.start, center.end)}"
}

fn at(point: Point) -> Text { "{point.x.to_fixed(1)},{point.y.to_fixed(1)}" }

fn curve(from: Point, to: Point) -> Text {
  x = (from.x + to.x) / 2.0
  "C{at(Point { x, y: from.y })} {at(Point { x, y: to.y })} {at(to)}"
}

pub fn pipes(request: Request) -> List<Pipe> {
  busiest = Station.all.map(station => flow_where(request, it => it.enters(station))).max() else 0
  scale = most_thickness / F64(max(busiest, full_flow))
  stretches.map(stretch => pipe(request, stretch, scale))
}

fn flow_where(request: Request, is_counted: fn(Stretch) -> Bool) -> Int {
  stretches.sum(stretch => if is_counted(stretch) { request.flow(stretch) } else { 0 })
}

fn pipe(request: Request, stretch: Stretch, scale: F64) -> Pipe {
  thickness = F64(request.flow(stretch)) * scale
  (start, end) = match stretch {
    :feeder(source) =>
      (top_of(source_point(source), thickness), inlet(request, stretch, source.station, scale))
    :trunk(trunk) =>
      (exit(request, stretch, trunk.from, scale), inlet(request, stretch, trunk.to, scale))
    :lateral(outlet) =>
      (exit(request, stretch, outlet.station, scale), top_of(outlet_point(outlet), thickness))
  }

  ribbon = Ribbon { start, end, thickness }
  var strands = List<Strand>(), offset = 0.0
  for delivery in request.deliveries.sorted_by(delivery => delivery.priority) {
    if delivery.quantity == 0 or not delivery.route.uses(stretch) { continue }
    share = F64(delivery.quantity) * scale
    strands.push(Strand { delivery, ribbon: ribbon.slice(offset, share) })
    offset += share
  }

  Pipe { stretch, ribbon, strands }
}

fn top_of(center: Point, thickness: F64) -> Point {
  Point { ..center, y: center.y - thickness / 2.0 }
}

fn inlet(request: Request, stretch: Stretch, station: Station, scale: F64) -> Point {
  y = stacked_y(request, stretch, scale, other => other.enters(station))
  Point { x: station_x(station) - station_width / 2.0, y }
}

fn exit(request: Request, stretch: Stretch, station: Station, scale: F64) -> Point {
  y = stacked_y(request, stretch, scale, other => other.leaves(station))
  Point { x: station_x(station) + station_width / 2.0, y }
}

// The stretches on one side of a station are stacked in the order of their far ends, so that they
// don't cross.
fn stacked_y(
  request: Request,
  stretch: Stretch,
  scale: F64,
  is_beside: fn(Stretch) -> Bool,
) -> F64 {
  total = flow_where(request, other => is_beside(other))
  above = flow_where(request, other => is_beside(other) and far_y(other) < far_y(stretch))
  main_line_y + (F64(above) - F64(total) / 2.0) * scale
}

fn far_y(stretch: Stretch) -> F64 {
  match stretch {
    :feeder(source) => source_point(source).y
    :trunk(_) => main_line_y
    :lateral(outlet) => outlet_point(outlet).y
  }
}
