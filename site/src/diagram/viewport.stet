// What part of the diagram is in its frame.
import extra/gestures { Motion }
import extra/zoomable { Zoom }
import extra/zoomable/zoom { Extent }
import ./landmarks { box_of }

pub const most_zoom = 4.0

// Zoomable glides to the zoom that a button, a key or a double tap asks for. That would leave the
// diagram trailing behind a finger or the focus, so it's turned off while `is_steered`.
pub data Viewport { zoom: Zoom = Zoom.new(), is_steered: Bool = false }

pub fn Viewport.is_zoomed(self) -> Bool { @zoom.scale > 1.0 }

// The motion is in the window's pixels.
pub fn Viewport.steered_by(self, motion: Motion) -> Viewport {
  (frame, picture) = (box_of(landmarks.zoom_frame), box_of(landmarks.unzoomed_picture))
  var moved = Viewport { zoom: @zoom, is_steered: true }
  moved.zoom.follow(
    Motion { ..motion, x: motion.x - frame.x, y: motion.y - frame.y },
    Extent(frame.width, picture.width),
    Extent(frame.height, picture.height),
    most_zoom,
  )
  moved
}
