// The parts of the diagram that the pointer and focus code has to find. Each name here is used both
// where its part is drawn and where it's looked up, so rename it here, and in its style sheet.
import page
import ../state/meter { Probe }

pub const diagram_id = "diagram"
pub const floor_class = "floor"
pub const pressable_class = "pressable"
pub const probe_class = "probe"
pub const grip_class = "grip"

pub const diagram = "#{diagram_id}"
pub const enabled_pressable = ".{pressable_class}[aria-disabled=false]"

// These match the shapes inside a part, since it's a shape that a pointer lands on.
pub const on_floor = ".{floor_class} *"
pub const on_pressable_or_grip = ".{pressable_class} *, .{grip_class} *"

pub fn on_grip_of(probe: Probe) -> Text { ".{probe_class}.{probe.name} .{grip_class} *" }

// Zoomable draws these, and has no other way to be measured.
pub const zoom_frame = ".zoomable-frame"
pub const unzoomed_picture = ".zoomable-fit"
pub const zoom_buttons = ".zoomable-buttons"

pub fn box_of(part: Str) -> page.Rect { page.rect(part) else panic("the frame has lost a part") }
