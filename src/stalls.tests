import ./samples

fn oak(revision: Str = "r1") -> Edition { oak_job("t1", revision).target.edition() }

fn oak_job(tablet: Str, revision: Str = "r1") -> Job {
  Job { target: samples.target(tablet, "oak", 1, revision), crew: "north", weight: 1 }
}

fn stalled_oak() -> Stalls {
  var stalls = Stalls()
  stalls.note_list([oak_job("t1")])
  stalls.note_request(oak(), 0)
  stalls.note_timeout(oak(), 0)
  stalls
}

test "a timeout only stalls a map if none of its chunks has come since that request was sent" {
  var stalls = Stalls()
  for chunk in 0..2 { stalls.note_request(oak(), chunk) }
  stalls.note_arrival(oak())
  stalls.note_request(oak(), 2)
  stalls.note_timeout(oak(), 0)
  expect stalls.maps.is_empty()

  stalls.note_timeout(oak(), 2)
  expect stalls.maps == Set.of([oak()])
}

test "a map is stalled until one of its own chunks arrives" {
  var stalls = stalled_oak()
  for other in [oak("r0"), Edition { ..oak(), map: "elm" }] { stalls.note_arrival(other) }
  expect stalls.maps.has(oak())
  stalls.note_arrival(oak())
  expect stalls.maps.is_empty()
}

test "of the changes to the list, only a new revision ends a stall" {
  var stalls = stalled_oak()
  stalls.note_list([])
  stalls.note_list([Job { ..oak_job("t1"), is_emergency: true }])
  expect stalls.maps.has(oak())

  for revision in ["r2", "r1"] { stalls.note_list([oak_job("t1", revision)]) }
  expect stalls.maps.is_empty()
}

test "a new revision for one tablet doesn't end the stall of another's" {
  var stalls = stalled_oak()
  stalls.note_list([oak_job("t2", "r2")])
  stalls.note_list([oak_job("t1", "r2"), oak_job("t3")])
  expect stalls.maps.has(oak())
}
