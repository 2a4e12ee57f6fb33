// The trailers that each course sends in, and their order.
//
// A class compares notes by trailer number, and a saved hunt gets its fault from here. So no update
// may change this order, as a new fault or another resistance could. jobs.tests would notice.
import random
import ../circuit/faults { Fault }
import ../circuit/readings { Check, agree, outcome_of, sound_lamps }
import ../circuit/setup { Setup, all_on, only_on }
import ../circuit/wiring { Switch }
import ./course { Course }

// A fault, and how the bench stood when the customer complained.
pub data Job { course: Course, fault: Fault, arrival: Setup } where course.teaches(fault.kind())

const basic_jobs: List<Job> = Course.basic.suspects().map(basic)

const advanced_jobs: List<Job> = faults.all()
  .flat_map(fault => Switch.all.map(switch => advanced(fault, switch)))
  .filter(job => job.shows_trouble())

// Basic opens with one fault of each kind, and then a ground that's lost altogether.
const openers: List<Job> = [
  basic(:broken(:yellow_rear)),
  basic(:corroded(:left_bolt)),
  basic(:shorted(:right_brown_pigtail)),
  basic(:broken(:strap)),
  advanced(:corroded_feed(:left_turn_pin), :left_turn),
  advanced(:touching(:left_pigtails), :tail),
  advanced(:corroded_feed(:positive_cable), :right_turn),
  advanced(:broken(:left_bolt), :left_turn),
  advanced(:shorted(:right_brown_pigtail), :tail),
]

pub fn basic(fault: Fault) -> Job { Job { course: :basic, fault, arrival: all_on } }

pub fn advanced(fault: Fault, switch: Switch) -> Job {
  Job { course: :advanced, fault, arrival: only_on(switch) }
}

// Whether the fuse blows, or some bulb looks different from a sound trailer's.
fn Job.shows_trouble(self) -> Bool {
  outcome_of(@fault, Check { setup: @arrival, method: :look }) != sound_lamps(@arrival)
}

pub fn of_course(course: Course) -> List<Job> {
  if course == :basic { basic_jobs } else { advanced_jobs }
}

// Trailers are numbered from 1.
pub fn numbered(course: Course, trailer_number: Int) -> Job {
  claim of_course(course).has(result)

  size = of_course(course).size
  round(course, (trailer_number - 1) / size)[(trailer_number - 1) % size]
}

// Each round has every job once. They're numbered from 0.
fn round(course: Course, number: Int) -> List<Job> {
  claim is_permutation(result, of_course(course))

  var order = of_course(course)
  var generator = random.new(number)
  generator.shuffle(edit order)
  if number == 0 { order.sort_by(job => openers.find(job) else openers.size) }
  order
}

// Cut into rounds, a course's trailers have each of its jobs as often as its list does.
pub proof fn trailers_come_in_rounds(course: Course, number: u32, position: u32, job: Job) {
  spec size = of_course(course).size

  require position < size

  claim numbered(course, Int(number) * size + position + 1) == round(course, number)[position]
  claim round(course, number).count_of(job) == of_course(course).count_of(job)
}

// An Advanced complaint always shows something wrong, and every suspect that fits it is in the list
// once with that same switch. The prover can't run the solver, so the build tries every case.
claim are_complaints_fair

const are_complaints_fair: Bool = is_fair(advanced_jobs)

fn is_fair(list: [Job]) -> Bool {
  Set.of(list.map(job => job.arrival)).all(arrival => {
    look = Check { setup: arrival, method: :look }
    sights = Map.of(faults.all(), fault => (fault, outcome_of(fault, look)))
    list.filter(job => job.arrival == arrival).all(job => {
      complaint = outcome_of(job.fault, look)
      is_once_each = sights.all((suspect, sight) => {
        not agree(sight, complaint)
          or list.count(other => other == Job { ..job, fault: suspect }) == 1
      })

      job.course == :advanced and complaint != sound_lamps(arrival) and is_once_each
    })
  })
}
