import ./riders { pump, ride }

test "a finished lap has a speed for every place and a gain for every hump" {
  record = ride(Plaza(1), current => pump(current)).speed_trace
  expect record.speeds.size == plaza.finish / sample_spacing + 1
  expect record.gains().size == Plaza(1).humps.size

  // The gains add up to the change from the first speed to the last.
  change = record.speeds[record.speeds.size - 1] - record.speeds[0]
  expect (record.gains().sum() - change).abs() < centimeter
}

test "the one hump that's pumped the wrong way round is the one that took the most" {
  place = Plaza(1)
  botched = each(3, 4, 5, 8, 9, 12)
  hump = place.humps[botched]
  ended = ride(place, current => {
    x = current.skater.x()
    if hump.from < x < hump.to {
      if x < hump.crest { :crouch } else { :stand }
    } else {
      pump(current)
    }
  })

  expect took_most(ended.speed_trace.gains()) == botched
}

test "without pumping no hump gives anything, and the one that stops the board takes the most" {
  ended = ride(Plaza(1), _ => :crouch)
  gains = ended.speed_trace.gains()
  furthest = (ended.speed_trace.speeds.size - 1) * sample_spacing
  expect gave_most(gains) is none
  expect took_most(gains) == ended.plaza.humps.find_where(hump => furthest < hump.to)
}

test "a tie goes to the earlier hump" {
  expect gave_most([1, 3, -2, 3, -2]) == 1 and took_most([1, 3, -2, 3, -2]) == 2
}
