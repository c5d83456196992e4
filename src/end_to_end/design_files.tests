// Design files to give the command. They're JSON and not Designs, so they can hold mistakes.
import json
import server/scenarios { CommandResult, run_command }
import ../samples { half_inch_json }

pub type DesignFile { tree: json.Tree }

pub fn DesignFile.new(source: [u8]) -> DesignFile { DesignFile { tree: json.parse(source).tree() } }

// Adds or replaces the value at a path such as "backplate.holes.0.count". The value is in JSON.
pub fn DesignFile.set(take self, path: Str, value: Str) -> DesignFile {
  is_set = @tree.put_at(path.split('.').list(), json.parse(value).tree())
  expect is_set
  self
}

pub fn DesignFile.without(take self, path: Str) -> DesignFile {
  removed = @tree.remove_at(path.split('.').list())
  expect removed is not none
  self
}

// `search` needs a mass for the foil. This one is 5 µm of nickel.
pub fn DesignFile.with_mass(take self) -> DesignFile { @set("foil.mass_g_per_m2", "44.5") }

// Gives the foil a mass, and the design a `search` with these members.
pub fn DesignFile.with_search(take self, members: Str) -> DesignFile {
  @with_mass().set("search", "\{{members}}")
}

// Runs a command such as "gap --step 5", with this design on its standard input.
pub fn DesignFile.run(self, command: Str) -> CommandResult {
  run_command("{command} -", input: @tree.json())
}

pub fn example() -> DesignFile { DesignFile(half_inch_json) }

pub fn example_with_no_margin() -> DesignFile { example().set("margin_percent", "0") }

// The textbook disc, at a bias that hardly changes its gap.
pub fn disc() -> DesignFile {
  DesignFile("""
    \{
      "foil": \{ "radius_mm": 4.5, "tension_n_per_m": 3000 }, "gap_um": 20,
      "backplate": \{ "radius_mm": 4.5 }, "bias_v": 1, "margin_percent": 0
    }
    """)
}

pub fn two_large_holes() -> DesignFile {
  DesignFile("""
    \{
      "foil": \{ "radius_mm": 4.45, "tension_n_per_m": 3160 }, "gap_um": 21,
      "backplate": \{
        "radius_mm": 3.6, "holes": [\{ "circle_radius_mm": 1.6, "count": 2, "diameter_mm": 3 }]
      },
      "bias_v": 200, "margin_percent": 50
    }
    """)
}
