// This takes a minute or two, so the gate leaves it out. After a change to site/src/circuit, run
//
//     stet test --optimized slow/every_reading.tests
import /site/src/circuit/faults
import /site/src/circuit/readings { expect_model_readings }
import /site/src/circuit/wiring { Point }

test "every reading that can be taken matches the model" {
  set_time_limit(10m)
  expect_model_readings(each(faults.all()), Point.all.size * Point.all.size)
}
