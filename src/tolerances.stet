// Production tolerances, as the designer's file gives them.
import json { Json }
import ./amounts { NonNegative }
import ./extremes { Extreme }

pub data Tolerance is Json { minus: NonNegative, plus: NonNegative }

pub data Tolerances is Json {
  foil_radius_mm: Tolerance? = none,
  tension_n_per_m: Tolerance? = none,
  gap_um: Tolerance? = none,
  backplate_radius_mm: Tolerance? = none,
  profile_depth_percent: Tolerance? = none,
  hole_diameter_mm: Tolerance? = none,
  bias_v: Tolerance? = none,
}

pub table Quantity      | heading: Str | unit: Str {
  foil_radius_mm        | "foil"       | "mm"
  tension_n_per_m       | "tension"    | "N/m"
  gap_um                | "gap"        | "µm"
  backplate_radius_mm   | "plate"      | "mm"
  profile_depth_percent | "depth"      | "%"
  hole_diameter_mm      | "holes"      | "mm"
  bias_v                | "bias"       | "V"
}

// How far a quantity is from nominal at one of its extremes.
pub fn Tolerances.offset(self, quantity: Quantity, extreme: Extreme) -> F64 {
  given = match quantity {
    :foil_radius_mm => @foil_radius_mm
    :tension_n_per_m => @tension_n_per_m
    :gap_um => @gap_um
    :backplate_radius_mm => @backplate_radius_mm
    :profile_depth_percent => @profile_depth_percent
    :hole_diameter_mm => @hole_diameter_mm
    :bias_v => @bias_v
  }

  tolerance = given else return 0.0
  match extreme {
    :low => -tolerance.minus
    :high => tolerance.plus
  }
}

// Each quantity's extremes are the `minus` and `plus` that the file gives under its own name.
pub proof fn offsets_are_as_written(written: Tolerances) {
  claim spans(written, :foil_radius_mm, written.foil_radius_mm)
    and spans(written, :tension_n_per_m, written.tension_n_per_m)
    and spans(written, :gap_um, written.gap_um)
    and spans(written, :backplate_radius_mm, written.backplate_radius_mm)
    and spans(written, :profile_depth_percent, written.profile_depth_percent)
    and spans(written, :hole_diameter_mm, written.hole_diameter_mm)
    and spans(written, :bias_v, written.bias_v)
}

spec fn spans(written: Tolerances, quantity: Quantity, tolerance: Tolerance?) -> Bool {
  (low, high) = (written.offset(quantity, :low), written.offset(quantity, :high))
  given = tolerance else return low == 0.0 and high == 0.0
  low == -given.minus and high == given.plus
}

// The quantities that have two extremes. Any other would only list each capsule twice.
pub fn Tolerances.varied(self) -> List<Quantity> {
  claim every quantity: Quantity {
    result.has(quantity) == (@offset(quantity, :low) != @offset(quantity, :high))
  }

  claim every i in 0..result.size {
    every j in 0..i { result[i] != result[j] }
  }

  Quantity.all.filter(quantity => @offset(quantity, :low) != @offset(quantity, :high))
}

// An offset as it's written on a drawing, such as +0.5.
pub fn Tolerances.offset_text(self, quantity: Quantity, extreme: Extreme) -> Text {
  sign = if extreme == :low { "-" } else { "+" }
  "{sign}{@offset(quantity, extreme).abs()}"
}
