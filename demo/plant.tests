fn next_alarms(edit plant: Plant, count: Size) -> List<Fault> {
  var alarms = List<Fault>()
  for _ in 0..count { alarms.push(plant.next_alarm()) }
  alarms
}

test fault_name {
  0       => "line 1 depalletizer, sensor 1: jam"
  116_194 => "line 3 filler, sensor 120: leak"
  999_999 => "line 20 palletizer, sensor 500: no signal"
}

test "there are a million kinds of fault, and any of them can be a chronic one" {
  expect kinds_of_fault == 1_000_000 and scatter.gcd(kinds_of_fault) == 1
}

test "a seed repeats its alarms, and each is a known fault" (seed: Int) {
  var plant = Plant.new(seed), twin = Plant.new(seed)
  alarms = next_alarms(edit plant, 200)
  expect alarms == next_alarms(edit twin, 200) and alarms.all(fault => fault < kinds_of_fault)
}

test "a part is quiet when it's new, loud when it's worn, and then replaced" {
  var plant = Plant.new(1)
  worn = Fault(plant.worn_fault)
  expect not next_alarms(edit plant, 1000).has(worn)

  plant.wear = service_interval - 1000
  expect 100 < next_alarms(edit plant, 1000).count(fault => fault == worn) < 200
  expect not next_alarms(edit plant, 1000).has(worn)
}

test "chatter repeats one fault until it ends" {
  var plant = Plant { ..Plant.new(1), upset: :chatter(42), upset_left: 300 }
  expect next_alarms(edit plant, 1000).count(fault => fault == 42) == 300
}

test "a flood raises many different faults on one line" {
  var plant = Plant { ..Plant.new(1), upset: :flood(2), upset_left: 5000 }
  alarms = next_alarms(edit plant, 1000)
  expect Set.of(alarms.filter(fault => fault_name(fault).starts_with("line 3 "))).size > 700
}

test "upsets start by themselves, and some are floods" {
  var plant = Plant.new(1), chatters = 0, floods = 0
  for _ in 0..1_000_000 {
    was_calm = plant.upset_left == 0
    _ = plant.next_alarm()
    if not was_calm or plant.upset_left == 0 { continue }
    match plant.upset {
      :chatter(_) => chatters += 1
      :flood(_) => floods += 1
    }
  }

  expect chatters > floods > 0
}
