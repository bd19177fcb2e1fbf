// The numbers of a request that can be typed.
import ./bands { Band, Tenths }
import ./filters { Millimeters, Mount }
import ./numbers { Quantity }
import ./request { Request }

// A band's field has that band's index.
pub type Field = depth | from(Int) | to(Int) | percent(Int) | density(Int)

pub fn Field.label(self) -> Text {
  match self {
    :depth => "Depth in mm"
    :from(index) => "Band {index + 1} from"
    :to(index) => "Band {index + 1} to"
    :percent(index) => "Band {index + 1} least percent"
    :density(index) => "Band {index + 1} least density"
  }
}

pub fn Field.quantity(self) -> Quantity {
  match self {
    :depth => :depth
    :from(_) | :to(_) => :edge
    :percent(_) => :percent
    :density(_) => :density
  }
}

// The number has to be one of this field's quantity.
pub fn Field.set_in(self, request: Request, number: Tenths) -> Request {
  match self {
    :depth => Request {
      ..request,
      mount: Mount { ..request.mount, depth: Millimeters.units(number.units) },
    }
    :from(i) => request.replacing(i, request.bands[i].starting_at(number))
    :to(i) => request.replacing(i, request.bands[i].ending_at(number))
    :percent(i) =>
      request.replacing(i, Band { ..request.bands[i], demand: :pass(number.units / 10) })
    :density(i) => request.replacing(i, Band { ..request.bands[i], demand: :block(number) })
  }
}
