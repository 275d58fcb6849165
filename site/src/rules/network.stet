// The pipeline: where gas can enter and leave, and which stretches of pipe it crosses on the way.
// Gas only moves from west to east, along one main line with four compressor stations.

// The stations are listed from west to east. Each keeps a share of the gas that it pumps, which is
// given in hundredths of a percent.
pub table Station | label: Str    | fuel_rate: Int {
  red_butte       | "Red Butte"   | 90
  cottonwood      | "Cottonwood"  | 65
  prairie_hub     | "Prairie Hub" | 55
  millbrook       | "Millbrook"   | 40
}

// A place where gas enters, and the station that it feeds.
pub table Source | label: Str       | station: Station {
  sage_basin     | "Sage Basin"     | :red_butte
  antelope       | "Antelope Plant" | :cottonwood
  salt_dome      | "Salt Dome"      | :prairie_hub
}

// A place where gas leaves, and the station that feeds it.
pub table Outlet | label: Str         | station: Station {
  mesa_power     | "Mesa Power"       | :red_butte
  fairview       | "Fairview Town"    | :cottonwood
  elk_river      | "Elk River Power"  | :prairie_hub
  fertilizer     | "Fertilizer Works" | :prairie_hub
  lakeport       | "Lakeport City"    | :millbrook
  glassworks     | "Glassworks"       | :millbrook
}

// The main line between two neighboring stations.
pub table Trunk | from: Station | to: Station {
  west          | :red_butte    | :cottonwood
  middle        | :cottonwood   | :prairie_hub
  east          | :prairie_hub  | :millbrook
}

pub type Stretch = feeder(Source) | trunk(Trunk) | lateral(Outlet)

pub const stretches: List<Stretch> = Trunk.all.map(trunk => Stretch.trunk(trunk))
  + Source.all.map(source => Stretch.feeder(source))
  + Outlet.all.map(outlet => Stretch.lateral(outlet))

pub fn Stretch.label(self) -> Text {
  match self {
    :feeder(source) => "{source.label} to {source.station.label}"
    :trunk(trunk) => "{trunk.from.label} to {trunk.to.label}"
    :lateral(outlet) => "{outlet.station.label} to {outlet.label}"
  }
}

pub fn can_reach(source: Source, outlet: Outlet) -> Bool {
  Int(source.station) <= Int(outlet.station)
}

pub data Route { source: Source, outlet: Outlet } where can_reach(source, outlet)

pub fn Route.passes(self, station: Station) -> Bool {
  Int(@source.station) <= Int(station) <= Int(@outlet.station)
}

pub fn Route.uses(self, stretch: Stretch) -> Bool {
  match stretch {
    :feeder(source) => @source == source
    :trunk(trunk) => @passes(trunk.from) and @passes(trunk.to)
    :lateral(outlet) => @outlet == outlet
  }
}

pub fn Stretch.enters(self, station: Station) -> Bool {
  match self {
    :feeder(source) => source.station == station
    :trunk(trunk) => trunk.to == station
    :lateral(_) => false
  }
}

pub fn Stretch.leaves(self, station: Station) -> Bool {
  match self {
    :feeder(_) => false
    :trunk(trunk) => trunk.from == station
    :lateral(outlet) => outlet.station == station
  }
}

// A route is one unbroken path. It enters and leaves each station that it passes exactly once, and
// touches no other.
pub proof fn routes_are_unbroken(route: Route, station: Station) {
  spec visits = if route.passes(station) { 1 } else { 0 }
  claim stretches.count(stretch => route.uses(stretch) and stretch.enters(station)) == visits
  claim stretches.count(stretch => route.uses(stretch) and stretch.leaves(station)) == visits
}
