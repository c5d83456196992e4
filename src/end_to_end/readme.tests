// The examples in README.md run as they're shown.
import server/scenarios { run_command }
import ../main { with_files }
import ../samples { half_inch_json }

const readme: [u8] = embed "../../README.md"
const search_json: [u8] = embed "../../examples/search.json"

fn with_examples(scene: fn()) {
  with_files(
    [("examples/half-inch.json", half_inch_json), ("examples/search.json", search_json)],
    scene,
  )
}

fn is_shown(lines: [Str]) -> Bool {
  readme.contains(lines.map(line => if line.is_empty() { "" } else { "    {line}" }).join("\n"))
}

test "every command in README.md succeeds" with scenarios {
  commands = readme.split('\n').filter_map(line => line.utf8()?.strip_prefix("    tmp/pullin "))
  expect not commands.is_empty()
  with_examples(
    () => for command in commands {
      (arguments, _comment) = command.cut('#')
      expect run_command(arguments).exit_code == 0
    }
  )
}

test "README.md shows the report of gap, and the start of that of search" with scenarios {
  with_examples(() => {
    expect is_shown(run_command("gap examples/half-inch.json").stdout.lines())
    expect is_shown(run_command("search examples/search.json").stdout.lines()[..8])
  })
}
