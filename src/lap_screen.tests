import ./units { meter }

test "a landing's report names its slope, and the speed that was kept" {
  (slope, start) = each(
    (skater.Slope.downward, "Landed down the slope"),
    (:level, "Landed flat"),
    (:rising, "Landed uphill"),
  )
  expect landing_report(Landing { slope, speed_before: 5 * meter, speed_after: 2 * meter })
    == "{start}, and kept 7.2 of 18.0 km/h."
}
