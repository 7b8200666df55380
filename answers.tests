import ./samples { deed }

test "a deed or an answer that's offered again isn't kept again" {
  deeds = [deed("Ann", "Bob", "1990"), deed("Bob", "Cy", "2010")]
  var answers = Answers()
  for number in 0..50 { answers.keep(number, deeds[..1 + number % 2]) }
  expect answers.deeds.size == 2 and answers.lists.size == 2
  expect answers.get(48) == deeds[..1] and answers.get(49) == deeds
}
