import smooth { Function, capture, constant, identity, load }
import ./helpers { signed, spoiled_in_the_middle }

fn coarse_sign() -> Function {
  capture(0.0, 1.0, x => (x - 0.3).abs() - 0.2, tolerance: 1e-2).map(y => y.sign())
}

fn forged(text: Str, from: Str, to: Str) -> Text {
  lines = text.lines()
  expect lines[1].contains(from)
  signed(lines[0], lines[1].replace(from, to))
}

test "a function loads as it was saved, and saves as the same text" {
  functions = [
    capture(0.0, 1.0, x => x.sqrt()),
    capture(-1.0, 1.0, x => x.sin() / x),
    capture(0.0, 1.0, x => 1.0 / x.powi(12)),
    coarse_sign(),
    spoiled_in_the_middle(),
    spoiled_in_the_middle().antiderivative(),
  ]

  for f in functions {
    loaded = load(f.save())
    expect loaded.interval == f.interval and loaded.pieces == f.pieces
    expect loaded.roots() == f.roots() and loaded.integral() == f.integral()
    expect loaded.sample_count() == f.sample_count()
    expect loaded.ran_out_of_budget() == f.ran_out_of_budget()
    expect loaded.save() == f.save()
    expect loaded.derivative().save() == f.derivative().save()
  }
}

test "a loaded function keeps its marks, and the roots beside its jumps" {
  expect not load(capture(0.0, 1.0, x => 1.0 / x.powi(12)).save()).integral().is_resolved()
  expect load(coarse_sign().save()).roots().value().map(root => root.x.round_to(1)) == [0.1, 0.5]
}

test "every bit of a number is kept" (drawn: u64) {
  for value in [F64.from_bits(drawn), -0.0, 5e-324, F64.max_value()].filter(x => x.is_finite()) {
    loaded = load(constant(-0.0, 1.0, value).save())
    expect loaded.pieces[0].coefficients()[0].bits() == value.bits()
    expect loaded.interval.low.bits() == (-0.0).bits()
  }
}

test "Windows line ends and white space at the end do no harm" {
  text = capture(-1.0, 1.0, x => x.exp()).save()
  expect load(text.replace("\n", "\r\n") + "\r\n\r\n").save() == text
  expect load("{text.trim_end()}{each("", " \t\n \n", "\u{b}\u{a0}")}").save() == text
}

test "a text that's cut short, or has any character changed, is damaged" {
  text = capture(-1.0, 1.0, x => x.exp()).save()
  for at in 0..text.size - 1 {
    expect load(text[..at]) fails :damaged
    for other in ["1", "2", " ", "\n", "é"] {
      changed = "{text[..at]}{other}{text[at + 1..]}"
      if changed != text { expect load(changed) fails :damaged }
    }
  }
}

test "a mark that's changed to resolved is refused" {
  text = capture(0.0, 10.0, x => x.sin().abs(), budget: 50).save()
  expect load(text.replace(`"is_resolved":false`, `"is_resolved":true`)) fails :damaged
}

test "an unknown version is refused" {
  text = identity(0.0, 1.0).save()
  body = text.lines()[1]
  expect signed("smooth 1", body) == text
  expect load(signed("smooth 2", body)) fails :unknown_version(2)
  expect load(signed("rough 1", body)) fails :damaged
}

test "pieces that make no sense are refused, even with the right checksum" {
  text = signed(
    "smooth 1",
    `{"low":0,"high":3,"pieces":[`
      + `{"low":0,"high":1,"is_resolved":true,"is_in_doubt":false,"error":0.5,"coefficients":[7]},`
      + `{"low":1,"high":3,"is_resolved":true,"is_in_doubt":false,"error":0,"coefficients":[1,2]}]}`,
  )

  expect load(text).at(2.5) == :resolved(2.0)
  (from, to) = each(
    (`"low":1`, `"low":1.5`),
    (`"low":1`, `"low":0.5`),
    (`:1,`, `:4,`),
    (`:1,`, `:3,`),
    (`:1,`, `:"NaN",`),
    (`"high":3`, `"high":"Infinity"`),
    (`"high":3,"pieces"`, `"high":4,"pieces"`),
    (`"low":0,"high":3`, `"low":-1,"high":3`),
    (`[7]`, `[]`),
    (`[7]`, `["NaN"]`),
    (`[7]`, `[1e308,1e308]`),
    (`0.5`, `-0.5`),
    (`0.5`, `"NaN"`),
    (`"error":0,`, ""),
  )

  expect load(forged(text, from, to)) fails :damaged
  expect load(signed("smooth 1", `{"low":0,"high":3,"pieces":[]}`)) fails :damaged
}

test "a memory that makes no sense is refused, even with the right checksum" {
  text = capture(0.0, 2.0, x => x, tolerance: 0.125, breaks: [1.0]).save()
  (from, to) = each(
    (`"breaks":[1]`, `"breaks":[3]`),
    (`"breaks":[1]`, `"breaks":["NaN"]`),
    (`"tolerance":0.125`, `"tolerance":1`),
    (`"tolerance":0.125`, `"tolerance":"NaN"`),
    (`"x":0.5,`, `"x":-0.5,`),
    (`"x":0.5,`, `"x":"NaN",`),
  )

  expect load(forged(text, from, to)) fails :damaged
}

test "a text that the first release wrote loads, and can be carried on" {
  text = "smooth 1\n"
    + `{"low":0,"high":2,"pieces":[{"low":0,"high":2,"is_resolved":false,"is_in_doubt":false,`
    + `"error":7.999999999999986,"coefficients":[1,0.9999999999999982]}],`
    + `"capture":{"breaks":[],"tolerance":1e-14,"ran_out_of_budget":true,"samples":[`
    + `{"x":1.7763568394002505e-15,"y":1.7763568394002505e-15},`
    + `{"x":1.9999999999999982,"y":1.9999999999999982},`
    + `{"x":0.642001081040334,"y":0.642001081040334},`
    + `{"x":1.736785641195074,"y":1.736785641195074}]}}`
    + "\ncrc32 e5e913dc\n"
  expect load(text).save() == text
  line = load(text).carried_on(x => x)
  expect line.is_resolved() and line.sample_count() == 19
}
