import ../rules/example

fn pipe_for(request: Request, stretch: Stretch) -> Pipe {
  pipes(request).first_where(pipe => pipe.stretch == stretch) else panic("every stretch is drawn")
}

fn tenths(length: F64) -> Text { length.to_fixed(1) }

test "strands are in order of priority, and 625 Dth to the pixel" {
  strands = pipe_for(example.request(), :trunk(:middle)).strands
  expect strands.map(strand => strand.delivery.id) == [1, 4, 5, 6]
  expect strands.map(strand => tenths(strand.ribbon.thickness)) == ["28.8", "19.2", "7.7", "9.6"]
}

test "the stretches that leave a station are stacked edge to edge" {
  // Prairie Hub passes on 48,300, which is 77.3 thick and centered on 145.
  exits: List<Stretch> = [:lateral(:elk_river), :trunk(:east), :lateral(:fertilizer)]
  expect exits.map(exit => tenths(pipe_for(example.request(), exit).ribbon.start.y))
    == ["106.4", "125.6", "174.0"]
}

test "a huge request is scaled to fit" {
  var request = example.request()
  request.put(Delivery { ..request.deliveries[0], quantity: 999_999 })
  expect pipes(request).all(pipe => pipe.ribbon.thickness <= most_thickness)
}
