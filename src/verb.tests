import ./samples { swahili, swahili_verb }

test "a verb takes exactly one part of each slot" {
  ids = each(
    "",
    "we,past,see",
    "we,they,you,see",
    "we,we,you,see",
    "we,past,you,fly",
    "we,past,you,see,eat",
  )
  expect Verb.parse(swahili(), ids) fails error.Error { status: 400, .. }
}

test "a verb's key depends on neither the order of its ids nor that of the slots" {
  verb = swahili_verb("we,past,you,see")
  var reordered = swahili()
  reordered.slots.reverse()
  expect Verb.parse(reordered, "past,see,we,you") == verb
  expect Verb.parse(reordered, verb.key()) == verb
  expect verb.in_order(reordered).map(piece => piece.part).join(" ") == "see you past we"
}
