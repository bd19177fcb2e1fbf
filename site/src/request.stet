// All that someone has asked for.
import ./bands { Band }
import ./filters { Mount }
import ./optics { Tilt }

pub data Request {
  bands: List<Band> = [],
  tilt: Tilt = 0,
  mount: Mount = Mount { diameter: :standard, depth: 7.0 },
}

pub fn Request.adding(self, band: Band) -> Request { Request { ..self, bands: @bands + [band] } }

pub fn Request.replacing(self, index: Int, band: Band) -> Request {
  Request { ..self, bands: @bands[..index] + [band] + @bands[index + 1..] }
}

pub fn Request.removing(self, index: Int) -> Request {
  Request { ..self, bands: @bands[..index] + @bands[index + 1..] }
}
