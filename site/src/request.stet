// All that someone has asked for.
import ./bands { Band }
import ./filters { Mount }
import ./optics { Tilt }

pub data Request {
  bands: List<Band> = [],
  tilt: Tilt = 0,
  mount: Mount = Mount { diameter: :standard, depth: 7.0 },
}
