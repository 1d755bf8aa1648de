test cents_of {
  "12"                    => 1_200
  "-12.5"                 => -1_250
  "+.05"                  => 5
  "007."                  => 700
  "1.2500"                => 125
  "-92233720368547758.08" => Int.min_value()
}

test "a number with an exponent is refused, even if it comes to whole cents" {
  expect cents_of(each("1e3", "1.23457E+11", "125e-2", "0E0")) is none
}

test "signs and points alone don't make a number" {
  expect cents_of(each("", "-", ".", "-.", "--1", "1-", ".-5", "1.2.3", "2027-01-08")) is none
}
