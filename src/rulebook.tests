import ./helpers { flat }

test "the rules give each tier's points and prizes" {
  expect flat(rules_page()).contains("Challenger 75 75 44 22 12 6 +4 $200 $700 $9,000")
}

test "the rules of entry end by saying that there are no alternates" {
  entry = flat(rules_page().cut_text("\nBody").0)
  expect entry.ends_with(
    "A withdrawal moves the rest of that list up, but nobody who was turned down gets back in."
  )
}
