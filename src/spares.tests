import cores

locked port Counts = Spares<Int>

test "a core gets its own spare back, and another's only once there are enough" {
  var spares = Spares.new<Int>(2)
  expect spares.take_for(0) is none
  spares.put(Spare { core: 0, value: 10 })
  expect spares.take_for(1) is none
  spares.put(Spare { core: 1, value: 11 })
  expect spares.take_for(1) == 11 and spares.take_for(1) == 10
  expect not spares.can_supply()
}

test "cores that share the spares never lose one, or hold the same one" {
  with Counts = Spares.new(2) {
    simulate(() => cores.each(4, _ => {
      for _ in 0..5 {
        var spare = get(Counts, () => 0)
        _ = tasks.sleep(1ms)
        spare.value += 1
        Counts.put(spare)
      }
    }))

    expect List.filled_by(4, _ => get(Counts, () => 0).value).sum() == 20
  }
}

test "a spare that never comes back holds nobody up for long" {
  with Counts = Spares.new(1) {
    expect get(Counts, () => 1).value + get(Counts, () => 2).value == 3
  }
}
