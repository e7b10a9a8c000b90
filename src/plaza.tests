test "the humps follow each other from the ramp to the finish" (stage: Stage) {
  humps = Plaza(stage).humps
  expect humps[0].from == 0 and humps[humps.size - 1].to == finish
  for i in 1..humps.size { expect humps[i].from == humps[i - 1].to }
}

test "a hollow is level and bends up, and a crest is level and bends down" (stage: Stage) {
  plaza = Plaza(stage)
  for hump in plaza.humps {
    hollow = plaza.ground_at(hump.from)
    crest = plaza.ground_at(hump.crest)
    expect hollow.height == 0 and hollow.tangent.up == 0 and hollow.bend > 0
    expect crest.height == hump.height and crest.tangent.up == 0 and crest.bend < 0
  }
}

test "the tangent and the bend agree with the heights" {
  plaza = Plaza(each(1, 10, last_stage))
  for x in start - meter..finish + meter by 7 * centimeter {
    here = plaza.ground_at(x)
    ahead = plaza.ground_at(x + centimeter)
    angle = F64(here.tangent.up).atan2(F64(here.tangent.across))
    expect (F64(ahead.height - here.height).atan2(F64(centimeter)) - angle).abs() < 0.004

    // The bend jumps where two curves meet, so the turn lies between the bends at its two ends.
    turn = F64(ahead.tangent.up).atan2(F64(ahead.tangent.across)) - angle
    bend = turn / (0.01 / angle.cos()) * 1e6
    expect F64(min(here.bend, ahead.bend) - 2000) < bend < F64(max(here.bend, ahead.bend) + 2000)
  }
}

test "the start is on a slope, and the ground is level past the finish" {
  expect Plaza(1).ground_at(start).tangent.up < -one / 4
  expect Plaza(1).ground_at(finish) == Ground(0, 0, 0)
}

test "every hump is higher at each of the first thousand stages, but never by much" {
  for stage in 1..1000 {
    (before, after) = (Plaza(stage), Plaza(stage_after(stage)))
    for i, hump in after.humps {
      expect 0 < hump.height - before.humps[i].height < 13 * centimeter
      expect (hump.crest - before.humps[i].crest).abs() < 25 * centimeter
    }
  }
}

test "the hump that has risen most is found, once there's a stage before" {
  expect Plaza(1).most_lifted() is none
  expect Plaza(2).most_lifted() == (11, 85 * centimeter / 7)
}
