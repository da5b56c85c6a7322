import ./counting { Entry }
import ./runs { runs_of }

fn shape_of(value: Str) -> Shape { Shape.new(runs_of(value, 1), [Entry { value, count: 1 }]) }
fn joined(a: Str, b: Str) -> Text { join(shape_of(a), shape_of(b)).mask().text() }

test joined {
  "AB-1234", "CD-5678"               => "AA-9999"
  "AB-1234", "ABC-12"                => "A\{2,3}-9\{2,4}"
  "AB-1234", "ab-1234"               => "[Aa]\{2}-9999"
  "12/31/2020", "1-2-2021"           => "9\{1,2}[/-]9\{1,2}[/-]9999"
  "-12.50", "3.75"                   => "-\{0,1}9\{1,2}.99"
  "3f2a9c-77", "ab12e4-01"           => "[a9]\{6}-99"
  "ann.lee@ab.org", "robert@xyz.com" => "[a.]\{6,7}@a\{2,3}.aaa"
  "", "123"                          => "9\{0,3}"
  "", ""                             => "''"
}

test "a different length is closer than a different layout" {
  code = shape_of("AB-1234")
  expect bits_lost(code, shape_of("AB-12345")) < bits_lost(code, shape_of("1234-AB"))
}

test "every value still fits after its shape is joined with others" (first: Text, others: [Text]) {
  var shape = shape_of(first)
  for other in others { shape = join(shape, shape_of(other)) }
  expect shape.mask().fits(first) and others.all(other => shape.mask().fits(other))
}

test "the end of a very long shape becomes one run" {
  value = "a1".repeat(500)
  expect shape_of(value).mask().text() == "a9".repeat(19) + "a[a9]\{961}"
  expect shape_of(value).mask().fits(value)
}
