// The trailers that each course sends in, and their order.
//
// A class compares notes by trailer number, and a saved hunt gets its fault from here. So no update
// may change this order, as a new fault or another resistance could. jobs.tests would notice.
import random
import ../circuit/faults { Fault, Level }
import ../circuit/readings { Check, outcome_of, sound_lamps }
import ../circuit/setup { Setup, all_on, only_on }
import ../circuit/wiring { Switch }

// A fault, and how the bench stood when the customer complained.
pub data Job { level: Level, fault: Fault, arrival: Setup } where level.teaches(fault.kind())

const basic_jobs: List<Job> = Level.basic.suspects().map(basic)

const advanced_jobs: List<Job> = faults.all()
  .flat_map(fault => Switch.all.map(switch => advanced(fault, switch)))
  .filter(job => job.shows_trouble())

// Basic opens with one fault of each kind, and then a ground that's lost altogether.
const openers: List<Job> = [
  basic(:broken(:yellow_rear)),
  basic(:corroded(:left_bolt)),
  basic(:shorted(:right_brown_pigtail)),
  basic(:broken(:strap)),
  advanced(:corroded_feed(:left_turn_pin), :left_turn),
  advanced(:touching(:left_pigtails), :tail),
  advanced(:corroded_feed(:positive_cable), :right_turn),
  advanced(:broken(:left_bolt), :left_turn),
  advanced(:shorted(:right_brown_pigtail), :tail),
]

pub fn basic(fault: Fault) -> Job { Job { level: :basic, fault, arrival: all_on } }

pub fn advanced(fault: Fault, switch: Switch) -> Job {
  Job { level: :advanced, fault, arrival: only_on(switch) }
}

// Whether the fuse blows, or some bulb looks different from a sound trailer's.
fn Job.shows_trouble(self) -> Bool {
  outcome_of(@fault, Check { setup: @arrival, method: :look }) != sound_lamps(@arrival)
}

pub fn of_level(level: Level) -> List<Job> {
  if level == :basic { basic_jobs } else { advanced_jobs }
}

// Trailers are numbered from 1.
pub fn numbered(level: Level, trailer_number: Int) -> Job {
  size = of_level(level).size
  round(level, (trailer_number - 1) / size)[(trailer_number - 1) % size]
}

// Each round has every job once. They're numbered from 0.
fn round(level: Level, number: Int) -> List<Job> {
  var order = of_level(level)
  var generator = random.new(number)
  generator.shuffle(edit order)
  if number == 0 { order.sort_by(job => openers.find(job) else openers.size) }
  order
}
