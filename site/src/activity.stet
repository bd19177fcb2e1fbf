// What's under way, and isn't yet a step to undo. typing.stet and gestures.stet begin and end it.
import ./drags { Drag }
import ./entries { Entry }
import ./request { Field, Request }

// What's been typed in a field, and not yet entered. The field doesn't keep this, since a finger
// can change the request without taking the focus from it.
pub data Typing { field: Field, entry: Entry }

// A drag is on the plot, and a slide is of Tilt.
pub type Gesture = drag(Drag) | slide

// Once a gesture has moved, its preview is the request as it would be if the gesture ended now.
pub type Activity = idle | typing(Typing) | gesture(Gesture, preview: Request?)

pub var current = Activity.idle

// These are values of their own, so that a key doesn't redraw the plot, or a drag every field.
pub live typed: Typing? = if @current is :typing(it) { it } else { none }
pub live preview: Request? = if @current is :gesture(_, it) { it } else { none }

pub fn set(activity: Activity) { @current = activity }
