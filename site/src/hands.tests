// Every test makes its drags and slides with these.
import test_tabs { BrowserTab, css }

pub table Pointer | finger_number: Int? {
  mouse           | none
  finger          | 1
  second_finger   | 2
}

pub type Place =
  // A wavelength, this share of the way down the upper or the lower pane, while they aren't zoomed.
  | upper(wavelength: Int, down: F64)
  | lower(wavelength: Int, down: F64)
  // Where the middle of Tilt's thumb is at this tilt.
  | tilt(degrees: Int)
  // A share of the way across something, and of the way down it.
  | share_of(target: Text, across: F64, down: F64)

// Where to begin each kind of gesture in Diamond sensor: a slide, a new band and a band's move.
pub fn gesture_starts(tilt: Int = 0) -> List<Place> {
  [:tilt(tilt), :lower(815, 0.4), :share_of(css(".pass .grip-whole"), 0.2, 0.6)]
}

// A pointer that's down.
pub type Hand { tab: BrowserTab, pointer: Pointer, start: Pixel }

pub fn press(tab: BrowserTab, place: Place, pointer: Pointer = :mouse) -> Hand {
  start = place.pixel_in(tab)
  if pointer.finger_number is some(finger) {
    tab.finger_down(start.target, start.x, start.y, finger: finger)
  } else {
    tab.point_at(start.target, start.x, start.y)
    tab.pointer_down()
  }

  Hand { tab, pointer, start }
}

pub fn Hand.move_to(self, place: Place) { @go_to(place.pixel_in(@tab)) }

// In pixels from where it was pressed.
pub fn Hand.move_by(self, across: F64, down: F64 = 0.0) {
  @go_to(Pixel { ..@start, x: @start.x + across, y: @start.y + down })
}

pub fn Hand.lift(self) {
  match @pointer.finger_number {
    some(finger) => @tab.finger_up(finger: finger)
    none => @tab.pointer_up()
  }
}

// The browser takes the touch away, as for an incoming call.
pub fn Hand.interrupt(self) {
  expect @pointer != :mouse
  @tab.cancel_touch()
}

// A drag or a slide that's still under way.
pub fn hold(tab: BrowserTab, from: Place, to: Place, pointer: Pointer = :mouse) -> Hand {
  hand = press(tab, from, pointer: pointer)
  hand.move_to(to)
  hand
}

pub fn drag(tab: BrowserTab, from: Place, to: Place, pointer: Pointer = :mouse) {
  hold(tab, from, to, pointer: pointer).lift()
}

pub fn hover(tab: BrowserTab, place: Place) {
  pixel = place.pixel_in(tab)
  tab.point_at(pixel.target, pixel.x, pixel.y)
}

fn Hand.go_to(self, pixel: Pixel) {
  match @pointer.finger_number {
    some(finger) => @tab.finger_move(pixel.target, pixel.x, pixel.y, finger: finger)
    none => @tab.point_at(pixel.target, pixel.x, pixel.y)
  }
}

data Pixel { target: Text, x: F64, y: F64 }

fn Place.pixel_in(self, tab: BrowserTab) -> Pixel {
  match self {
    :upper(wavelength, down) => on_pane(css(".pane-linear"), wavelength, down).pixel_in(tab)
    :lower(wavelength, down) => on_pane(css(".pane-log"), wavelength, down).pixel_in(tab)
    :tilt(degrees) => {
      // The middle of the thumb stays 8 pixels from either end.
      travel = tab.bounding_box("Tilt").width - 16.0
      Pixel { target: "Tilt", x: 8.0 + travel * F64(degrees) / 45.0, y: 8.0 }
    }
    :share_of(target, across, down) => {
      box = tab.bounding_box(target)
      Pixel { target, x: across * box.width, y: down * box.height }
    }
  }
}

fn on_pane(pane: Text, wavelength: Int, down: F64) -> Place {
  :share_of(pane, F64(wavelength - 350) / 750.0, down)
}
