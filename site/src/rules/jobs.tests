import ../circuit/model { Model }
import ../fingerprints { fingerprint }
import ../wording
import ./hunt { Hunt }

fn round_from(course: Course, first: Int, size: Size) -> List<Job> {
  List.filled_by(size, i => numbered(course, first + i))
}

test "each round of 50 Basic trailers has every one of its faults, with all the switches on" {
  met = round_from(:basic, each(1, 51, 101), 50)
  expect Course.basic.suspects()
    .all(fault => met.has(Job { course: :basic, fault, arrival: all_on }))
}

test "each round of 111 Advanced trailers has every job once, going by the model" {
  met = round_from(:advanced, each(1, 112, 223), 111)
  var job_count = 0
  for fault in faults.all() {
    for switch in Switch.all {
      var switches_on = [false; 3]
      switches_on[Int(switch)] = true
      arrival = Setup { switches_on }
      is_job = Model(fault, arrival).shows(:look) != Model(none, arrival).shows(:look)
      times = met.count(job => job == Job { course: :advanced, fault, arrival })
      expect times == if is_job { 1 } else { 0 }
      job_count += times
    }
  }

  expect job_count == 111
}

test "an Advanced complaint shows something wrong, and its switch tells no suspect from another" {
  set_time_limit(120s)
  met = round_from(:advanced, 1, 111)
  for job in met {
    notebook = Hunt(job).notebook
    expect notebook.complaint().outcome != Model(none, job.arrival).shows(:look)
    for fault in notebook.suspects {
      expect met.count(other => other == Job { ..job, fault }) == 1
    }
  }
}

// If one of these two fails, mend the change, and not the test. A hunt that's under way would
// reopen with a different fault, and different readings in its notebook.
test "each Basic trailer keeps the fault that saved hunts were played with" {
  expect [1, 5, 6, 25, 50, 51, 52].map(number => numbered(:basic, number).fault) == [
    :broken(:yellow_rear), :broken(:tail_switch), :corroded(:negative_cable),
    :broken(:left_tail_lead), :broken(:left_bolt), :broken(:green_front), :corroded(:white_wire),
  ]
  expect fingerprint(round_from(:basic, 1, 1000).map(job => job.fault.label()))
    == "207943351e507f41"
}

test "each Advanced trailer keeps its fault and its switch" {
  lines = round_from(:advanced, 1, 1110)
    .map(job => "{job.fault.label()}, {wording.setup_text(job.arrival)}")
  expect lines[..5] == [
    "Corroded left yellow lamp pin, Left turn on",
    "Left pigtails touching, Tail on",
    "Corroded positive cable, Right turn on",
    "Broken left ground bolt, Left turn on",
    "Shorted right brown pigtail, Tail on",
  ]
  expect lines[111..222] != lines[222..333]
  expect fingerprint(lines) == "fdcd4670832d9d74"
}
