// The marks that set my filters and their figures apart, in the table and the datasheet.
import ./spectrum { Curve, Wavelength }

pub view Mine() { <span class="badge mine">"Mine"</span> }

pub view NotMeasured(curve: Curve, at: Wavelength) {
  if not curve.is_measured_at(at) { " " <em class="not-measured">"not measured"</em> }
}
