test "reads lengths in metres and kilometres" {
  expect parse_length(each("2400m", "2400 m", "2.4km", "2.40000 km")) == 2_400_000
  expect parse_length("0.01 m") == 10
  expect parse_length("1000 km") == max_length
  expect parse_elevation("-12.5m") == -12_500
}

test "refuses a length that it would have to guess at or round" {
  expect parse_length(each("", "m", "12", "12 ft", "1,5 km", "5 mm", "1.001m", "0m", "-3m")) is none
  expect parse_length(each("1000.00001 km", "90000000000000000 m", "90000000000000 km")) is none
  expect parse_elevation("1km") is none
}

test "reads frequencies and percentages" {
  expect parse_frequency(each("5.8 GHz", "5800MHz")) == 5_800_000
  expect parse_frequency(each("5.8", "0.9 MHz", "1001 GHz", "-5 GHz")) is none
  expect parse_percent("60%") == 60
  expect parse_percent(each("60", "101%", "-1%")) is none
}

test "writes numbers without spare zeros" {
  expect [metres(0), metres(-12_500), metres(820_000)] == ["0 m", "-12.5 m", "820 m"]
  expect [distance(333_350), distance(2_400_499)] == ["333.4 m", "2.4 km"]
  expect [frequency(868_100), frequency(5_800_000)] == ["868.1 MHz", "5.8 GHz"]
}

test "refuses metres with a point between the thousands" {
  expect parse_length(each("2.500m", "12.000 m")) is none
  expect parse_elevation(each("1.200m", "1.250 m", "-1.000m")) is none
}

type Thousands = Int where 1 <= it <= 999
type Remainder = Int where 0 <= it <= 999

test "however thousands are set apart, metres keep their value or are refused" (
  thousands: Thousands,
  rest: Remainder,
) {
  separator = each("", ".", ",", " ", "'", "_")
  text = "{thousands}{separator}{rest.zero_pad(3)}m"
  millimetres = (1_000 * thousands + rest) * 1_000
  expected = if separator.is_empty() { some(millimetres) } else { none }
  expect parse_length(text).map(length => Int(length)) == expected
  expect parse_elevation(text).map(height => Int(height)) == expected
}

test "metres are read exactly, to the centimetre" (centimetres: u16) {
  text = "{centimetres / 100}.{(centimetres % 100).zero_pad(2)}m"
  expect parse_elevation(text).map(height => Int(height)) == 10 * Int(centimetres)
}
