import tasks
import ./corners

const example: [u8] = embed "../examples/half-inch.json"

test "a mistyped design is solved or refused, with no panic or hang" (position: u16, key: u8) {
  keys = "0123456789.e-,".bytes
  digits = List.filled_by(example.size, at => at).filter(at => example[at].is_digit())
  var source = copy example
  source[digits[Int(position) % digits.size]] = keys[Int(key) % keys.size]
  corner_count = tasks.isolated(limits: tasks.Limits { cpu: :total(5s) }, () => {
    corners.solve_all(parse(source), 10).size catch BadDesign(_) { 0 }
  })

  expect corner_count is 0 | 8
}
