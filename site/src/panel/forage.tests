import test_tabs { css }
import ../rules/geometry { Point }
import ../steps { open_small }

with test_tabs

test "the figures and the hatching follow the foraging range" {
  tab = open_small([Point(150, 286)])
  expect tab.texts(css("#coverage")) == ["10 of 200 trees · 5%"]
  expect tab.texts(css(".order small")) == ["10% covered", "0% covered"]

  // The hatching skips four trees in the apples' ninth row, and six in their tenth.
  last_rows = "M100 265h30M170 265h30M400 265h100M100 275h20M180 275h20M400 275h100"
  expect (tab.attribute(css(".hatching"), "d") else "").ends_with("M400 255h100{last_rows}")

  tab.type("Foraging range", "120")
  expect tab.texts(css("#coverage")) == ["100 of 200 trees · 50%"]
  expect tab.attribute(css(".range"), "r") == "120"
  expect tab.attribute(css(".hatching"), "d")
    == List.filled_by(10, row => "M400 {185 + row * 10}h100").join("")
  expect tab.has_text(css("#range"), "Two together reach 170 m, and four 240 m.")
}

test "a stack of four is drawn with twice the range" {
  tab = open_small([Point(150, 286); 4])
  expect tab.attribute(css(".range"), "r") == "60"
}
