// The two courses, and the faults that each one teaches.
import ../circuit/faults { Fault, Kind }

pub table Course | label: Str {
  basic          | "Basic"
  advanced       | "Advanced"
}

pub fn Course.teaches(self, kind: Kind) -> Bool {
  self == :advanced or kind is :broken | :shorted | :corroded
}

// The faults that one of this course's trailers may have.
pub fn Course.suspects(self) -> List<Fault> {
  claim every fault: Fault { result.has(fault) == @teaches(fault.kind()) }

  faults.all().filter(fault => @teaches(fault.kind()))
}
