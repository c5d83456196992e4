// The arithmetic of the gaps that `gap` and `search` try.
import ./design { Design }

// Gaps are counted in hundredths of a micron, so the one that's printed is exactly the one that
// passed.
pub type Hundredths = Int where 1 <= it <= 100_000_000

pub type Microns = Decimal(2)

// Spacers come in whole multiples of this. Its `units` are hundredths.
pub type Step = Microns where 0.01 <= it <= 100, "must be from 0.01 to 100"

pub fn in_microns(gap: Hundredths) -> F64 { F64(gap) / 100.0 }

pub fn with_gap(drawn: Design, gap: Hundredths) -> Design {
  Design { ..drawn, gap_um: in_microns(gap) }
}

pub fn round_up(gap: Hundredths, step: Step) -> Int { gap.round_up(step.units) }

pub fn round_down(gap: Size, step: Step) -> Int { gap - gap % step.units }

// The foil's radius, or the nearest gap to it that a design can have at its high extreme.
pub fn widest(drawn: Design) -> Hundredths {
  most_um = 1e6 - drawn.tolerances.offset(:gap_um, :high).ceil()
  min(drawn.foil.radius_mm * 1e5, most_um * 100.0).round().to_int_clamped(1, 100_000_000)
}
