// All that someone has asked for, and the numbers in it that can be typed.
import ./bands { Band }
import ./filters { Mount }
import ./numbers { Quantity, Tenths }
import ./optics { Tilt }

pub data Request {
  bands: List<Band> = [],
  tilt: Tilt = 0,
  mount: Mount = Mount { diameter: :standard, depth: 7.0 },
}

pub fn Request.adding(self, band: Band) -> Request { Request { ..self, bands: @bands + [band] } }

pub fn Request.replacing(self, index: Int, band: Band) -> Request {
  Request { ..self, bands: @bands[..index] + [band] + @bands[index + 1..] }
}

pub fn Request.removing(self, index: Int) -> Request {
  Request { ..self, bands: @bands[..index] + @bands[index + 1..] }
}

// A band's field has that band's index.
pub type Field = depth | from(Int) | to(Int) | percent(Int) | density(Int)

pub fn Field.label(self) -> Text {
  match self {
    :depth => "Depth in mm"
    :from(index) => "Band {index + 1} from"
    :to(index) => "Band {index + 1} to"
    :percent(index) => "Band {index + 1} least percent"
    :density(index) => "Band {index + 1} least density"
  }
}

pub fn Field.quantity(self) -> Quantity {
  match self {
    :depth => :depth
    :from(_) | :to(_) => :edge
    :percent(_) => :percent
    :density(_) => :density
  }
}

// The number has to be one of this field's quantity.
pub fn Field.set_in(self, request: Request, number: Tenths) -> Request {
  match self {
    :depth => Request { ..request, mount: Mount { ..request.mount, depth: number } }
    :from(i) => request.replacing(i, request.bands[i].starting_at(number))
    :to(i) => request.replacing(i, request.bands[i].ending_at(number))
    :percent(i) =>
      request.replacing(i, Band { ..request.bands[i], demand: :pass(number.to_int(:down)) })
    :density(i) => request.replacing(i, Band { ..request.bands[i], demand: :block(number) })
  }
}
