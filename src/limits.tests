import ./helpers { head, refusal }
import ./inputs

const drawing = "Ash  Elm\n|____|\n"

fn heights_in(text: Str) -> List<(Text, Int)> {
  inputs.read(text).limits_by_mast.map((name, limit) => (copy name, Int(limit.height)))
}

test "a limit is a height in metres, from 0 to 300 m" {
  expect Limit.read("0m") == Limit { height: 0 }
  expect Limit.read(each("9.25m", "9.25 m")) == Limit { height: 9_250 }
  expect Limit.read("300m") == Limit { height: 300_000 }
  expect Limit.read(each("", "30", "-0.01m", "300.01m", "0.1km", "9.500m", "tall")) is none
}

test "a limit may stand anywhere, and changes no view" {
  text = "limit: Elm 9.5 m\n{head}view: One\nnote: x\n{drawing} limit :Ash \t 40m \n"
  expect heights_in(text) == [("Elm", 9_500), ("Ash", 40_000)]
  expect heights_in("\u{feff}{text}".replace("\n", "\r\n")) == heights_in(text)
  expect sections.split("{head}view: One\nlimit: Ash 0m\n{drawing}").sections
    == sections.split("{head}view: One\nnote: x\n{drawing}").sections

  expect heights_in("{head}view: limit: Ash 1m\nnote: limit: Ash 1m\n{drawing}").is_empty()
}

test "refuses a bad limit at its line" {
  value = each("", "Ash", "9m", "Ash 9", "Ash9m", "Ash -1m", "Ash 300.01 m", "Ash Elm 9m")
  expect refusal(() => heights_in("{head}{drawing}limit: {value}"))
    == "line 6, column 1: expected a mast and a height such as Knoll 9.5 m, from 0 m to 300 m"
}

test "refuses a second limit for a mast, even the same one" {
  expect refusal(() => heights_in("limit: Ash 9m\n{head}{drawing}limit: Ash 9m"))
    == "line 7, column 1: Ash already has a limit"
}

test "refuses a limit for a name that no mast has" {
  name = each("Oak", "ash", "Village")
  expect refusal(() => heights_in("{head}limit: {name} 9m\n{drawing}Village\n"))
    == "line 4, column 1: no mast is called {name}"
}
