const story: List<Str> = ["Sea views.", "The pool is approx. 8 m long.", "Warm."]
const warnings: List<Str> = ["No parties.", "Steep steps."]

test "a description loses whole sentences from its end, and never a notice" {
  whole = "Sea views. The pool is approx. 8 m long. Warm. No parties. Steep steps."
  expect description_within(story, warnings, 71) == whole
  expect description_within(story, warnings, 70) == whole.replace(" Warm.", "")
  expect description_within(story, warnings, 34) == "No parties. Steep steps."
  expect description_within(story, warnings, 24) == "No parties. Steep steps."
  expect description_within(story, warnings, 23) is none
}

test "a short sentence isn't kept once the one before it is dropped" {
  expect description_within(story, [], 20) == "Sea views."
}

test "a description with nothing that fits is empty" {
  expect description_within(story, [], 5) == ""
  expect description_within([], [], 5) == ""
}

test "lengths are in characters" {
  expect description_within(["¡Señorial!"], [], 10) == "¡Señorial!"
  expect first_title_within(["Cañón"], 5) == "Cañón"
}

test "the first title that fits is chosen, and none is cut" {
  titles: List<Str> = ["Casa Azul by the sea", "Azul", "Casa Azul"]
  expect first_title_within(titles, 20) == "Casa Azul by the sea"
  expect first_title_within(titles, 19) == "Azul"
  expect first_title_within(titles, 3) is none
}
