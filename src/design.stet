// The designer's file.
import json { Json }
import ./amounts { NonNegative, Positive }
import ./backplate { Backplate }
import ./capsule { Capsule }
import ./margin { Trial }
import ./tolerances { Tolerances }

pub data Design is Json {
  foil: Foil,
  gap_um: Positive,
  backplate: Backplate,
  bias_v: Positive,
  margin_percent: NonNegative,
  stray_capacitance_pf: NonNegative = 0.0,
  back_volume_mm3: Positive? = none,
  tolerances: Tolerances = Tolerances {},
  search: Search = Search {},
}

pub data Foil is Json {
  radius_mm: Positive,
  tension_n_per_m: Positive,
  mass_g_per_m2: Positive? = none,
}

// What `search` tries, and the limits that it has to meet. A missing list means the design's own
// value.
pub data Search is Json {
  tension_n_per_m: Choices? = none,
  backplate_radius_mm: Choices? = none,
  min_resonance_khz: Positive? = none,
  max_spread_db: Positive? = none,
}

pub type Choices = List<Positive>
  where 1 <= it.size <= 20 and are_different(it), "must have 1 to 20 different values"

fn are_different(values: [Positive]) -> Bool {
  every i in 0..values.size {
    every j in 0..i { values[i] != values[j] }
  }
}

pub data BadDesign { reason: Text }

// Unknown names are refused, since a misspelled one would describe another capsule.
pub fn parse(source: [u8]) -> Design {
  json.decode_strict<Design>(source) catch e { fail BadDesign { reason: "{e}" } }
}

// The capsule as drawn.
pub fn Design.nominal(self) -> Trial {
  claim if succeeds { result.capsule.flaw() is none }
  claim if succeeds {
    result.capsule.foil_radius_mm == @foil.radius_mm
      and result.capsule.tension_n_per_m == @foil.tension_n_per_m
      and result.capsule.gap_um == @gap_um
      and identical(result.capsule.backplate, @backplate)
      and result.capsule.stray_capacitance_pf == @stray_capacitance_pf
      and result.capsule.back_volume_mm3 == @back_volume_mm3
      and result.bias_v == @bias_v
      and result.margin_percent == @margin_percent
  }

  capsule = Capsule {
    foil_radius_mm: @foil.radius_mm,
    tension_n_per_m: @foil.tension_n_per_m,
    gap_um: @gap_um,
    backplate: @backplate,
    stray_capacitance_pf: @stray_capacitance_pf,
    back_volume_mm3: @back_volume_mm3,
  }

  if capsule.flaw() is some(reason) { fail BadDesign { reason } }
  Trial { capsule, bias_v: @bias_v, margin_percent: @margin_percent }
}
