// A filter with whatever curve a test needs.
import ./filters { Diameter, Filter, Tilted }
import ./numbers { Depth }
import ./optics { Design }
import ./spectrum { Curve, Density, Wavelength }

// The design only gives it a name, such as "Longpass 30" for one that costs $30.
pub fn stub(
  code: Str,
  density_at: fn(Wavelength) -> Density,
  thickness: Depth,
  diameter: Diameter = :standard,
  price: Int = 1,
) -> Tilted {
  design = Design { shape: :longpass(price), make: :hard, od: 1.0 }
  Tilted {
    filter: Filter { code, source: :catalog(design), diameter, thickness, price },
    curve: Curve.tabulate(density_at),
  }
}
