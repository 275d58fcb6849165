// A shipper's request for one day, and its totals. A request can be out of balance or over a
// contract while it's being written. It's day.stet that refuses to file such a one.
import json { Json }
import ./fuel { Quantity }
import ./network { Route, Source, Station, Stretch, stretches }

must not panic

// `limit` is the most that a contract may deliver in a day.
pub table Contract | label: Str | limit: Int {
  annual           | "Annual"   | 40_000
  winter           | "Winter"   | 20_000
  peaking          | "Peaking"  | 10_000
}

pub const lowest_priority = 5

// Priority 1 is the highest, so it's the last to be cut.
pub type Priority = Int where 1 <= it <= lowest_priority

// `quantity` is what comes out at the far end, after fuel.
pub data Delivery {
  id: Int,
  route: Route,
  contract: Contract,
  priority: Priority,
  quantity: Quantity,
}

pub fn Delivery.fuel(self) -> Size {
  // It's the route's share of what goes in, to the nearest unit. A rate is out of 10,000.
  claim (result * 10_000 - (@quantity + result) * fuel.rate(@route)).abs() <= 5_000

  fuel.needed(@quantity, fuel.rate(@route))
}

pub fn Delivery.receipt(self) -> Int { @quantity + @fuel() }

// What the shipper puts in at each source.
pub data Receipts { sage_basin: Size = 0, antelope: Size = 0, salt_dome: Size = 0 }

pub fn Receipts.at(self, source: Source) -> Size {
  match source {
    :sage_basin => @sage_basin
    :antelope => @antelope
    :salt_dome => @salt_dome
  }
}

pub fn Receipts.set(edit self, source: Source, quantity: Size) {
  claim every other: Source {
    @at(other) == if other == source { quantity } else { old @at(other) }
  }

  match source {
    :sage_basin => @sage_basin = quantity
    :antelope => @antelope = quantity
    :salt_dome => @salt_dome = quantity
  }
}

// The pipeline has only 15 routes, so this leaves plenty of room, and no total can overflow.
pub const max_deliveries = 100

pub type Request {
  pub receipts: Receipts = Receipts {},
  pub readonly deliveries: List<Delivery> = [],
} where deliveries.size <= max_deliveries
  // A revision is matched to what has flowed by these ids, so no two may be the same.
  claim every later in 0..@deliveries.size {
    every earlier in 0..later { @deliveries[earlier].id != @deliveries[later].id }
  }

pub Request is Json

pub fn Request.new() -> Request { Request {} }

pub fn Request.find(self, id: Int) -> Delivery? {
  @deliveries.first_where(delivery => delivery.id == id)
}

pub fn Request.is_full(self) -> Bool { @deliveries.size == max_deliveries }

// Replaces the delivery that has this one's id, or else adds it at the end if there's room.
pub fn Request.put(edit self, delivery: Delivery) {
  spec has_room = old (@find(delivery.id) is not none or @deliveries.size < max_deliveries)
  claim every id: Int {
    @find(id) == if id == delivery.id and has_room { some(delivery) } else { old @find(id) }
  }

  claim @receipts == old @receipts

  if @deliveries.find_where(other => other.id == delivery.id) is some(position) {
    @deliveries[position] = delivery
  } else if not @is_full() {
    @deliveries.push(delivery)
  }
}

pub fn Request.remove(edit self, id: Int) {
  claim every other: Int {
    @find(other) == if other == id { none } else { old @find(other) }
  }

  claim @receipts == old @receipts

  position = @deliveries.find_where(delivery => delivery.id == id) else return
  _ = @deliveries.remove(position)
}

// A copy in which each delivery is smaller by the amount at its position in `cuts`.
pub fn Request.reduced_by(self, cuts: [Quantity]) -> Request {
  require cuts.size == @deliveries.size
  require every i, delivery in @deliveries { cuts[i] <= delivery.quantity }

  deliveries = List.filled_by(cuts.size, i => Delivery {
    ..@deliveries[i],
    quantity: @deliveries[i].quantity - cuts[i],
  })

  Request { receipts: @receipts, deliveries }
}

pub fn Request.received(self) -> Int { Source.all.sum(source => @receipts.at(source)) }
pub fn Request.delivered(self) -> Int { @deliveries.sum(delivery => delivery.quantity) }
pub fn Request.fuel(self) -> Int { @deliveries.sum(delivery => delivery.fuel()) }

// The gas that crosses a stretch. Fuel is kept back where the gas enters, so it isn't counted.
pub fn Request.flow(self, stretch: Stretch) -> Int {
  @deliveries.sum(delivery => if delivery.route.uses(stretch) { delivery.quantity } else { 0 })
}

pub fn Request.load(self, contract: Contract) -> Int {
  @deliveries.sum(delivery => if delivery.contract == contract { delivery.quantity } else { 0 })
}

pub fn Request.is_within_contracts(self) -> Bool {
  Contract.all.all(contract => @load(contract) <= contract.limit)
}

pub fn Request.fuel_at(self, source: Source) -> Int {
  @deliveries.sum(delivery => if delivery.route.source == source { delivery.fuel() } else { 0 })
}

// What has to go in at a source, to cover the deliveries that draw on it and their fuel.
pub fn Request.needed_at(self, source: Source) -> Int {
  claim result
    == @deliveries.sum(it => if it.route.source == source { it.quantity + it.fuel() } else { 0 })

  @flow(:feeder(source)) + @fuel_at(source)
}

// Each source has to balance by itself, since spare gas at one can't make up for another.
pub fn Request.is_balanced(self) -> Bool {
  Source.all.all(source => @receipts.at(source) == @needed_at(source))
}

// Puts in exactly what the deliveries need.
pub fn Request.balance(edit self) {
  claim @is_balanced()
  claim identical(@deliveries, old @deliveries)

  @receipts = Receipts {
    sage_basin: @needed_at(:sage_basin),
    antelope: @needed_at(:antelope),
    salt_dome: @needed_at(:salt_dome),
  }
}

// If each source balances, then so does the whole request, with no unit left over.
pub proof fn receipts_are_deliveries_plus_fuel(request: Request) {
  claim if request.is_balanced() { request.received() == request.delivered() + request.fuel() }
}

// The flows neither make nor lose gas: all that reaches a station leaves it.
pub proof fn stations_lose_nothing(request: Request, station: Station) {
  spec inlets = stretches.filter(stretch => stretch.enters(station))
  spec exits = stretches.filter(stretch => stretch.leaves(station))
  claim inlets.sum(stretch => request.flow(stretch)) == exits.sum(stretch => request.flow(stretch))

  prove every route: Route {
    inlets.count(stretch => route.uses(stretch)) == exits.count(stretch => route.uses(stretch))
  } by {
    network.routes_are_unbroken(route, station)
  }

  flows_by_delivery(request, inlets)
  flows_by_delivery(request, exits)
}

proof fn flows_by_delivery(request: Request, pipes: [Stretch]) {
  claim pipes.sum(stretch => request.flow(stretch))
    == request.deliveries.sum(it => it.quantity * pipes.count(stretch => it.route.uses(stretch)))

  if pipes.size > 0 { flows_by_delivery(request, pipes[1..]) }
}
