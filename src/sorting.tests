import ./helpers { mark }

// Sorts one item through a run of handovers, and returns each verdict with its date. A word such
// as "gf" is a handover at which the outgoing keeper said good and the incoming one faulty, and
// "repair" is a repair between two handovers.
fn sorted(story: Str) -> Text {
  var past = Past {}, verdicts = List<Text>()
  for word in story.words() {
    if word == "repair" {
      past.is_repaired = true
      continue
    }

    line = compare(mark(word[0]), mark(word[1]), past, verdicts.size + 1)
    verdicts.push(
      if line.since is some(since) { "{line.verdict.name} {since}" } else { "{line.verdict.name}" }
    )
    past = Past { line }
  }

  verdicts.join(", ")
}

test "a fault is new once, and every later shift inherits it" {
  expect sorted("gg ff ff ff") == "good, new 2, inherited 2, inherited 2"
}

test "a fault at an item's first check is nobody's" {
  expect sorted("mm mm") == "inherited 1, inherited 1"
}

test "any two marks that differ are a dispute" {
  expect sorted("gg {each("gf", "fg", "gm", "mg", "fm", "mf")}") == "good, disputed 2"
}

test "a fault that was disputed isn't blamed on the next shift" {
  expect sorted("gg {each("gf", "fg")} ff") == "good, disputed 2, inherited 2"
}

test "one keeper's word doesn't end a fault or change its date" {
  expect sorted("gg ff gf ff") == "good, new 2, disputed 2, inherited 2"
}

test "a fault is new again after a repair, or after the item was agreed good" {
  expect sorted("ff repair ff ff") == "inherited 1, new 2, inherited 2"
  expect sorted("mm gg mm") == "inherited 1, good, new 3"
}

test "a faulty item that goes missing is still the same fault" {
  expect sorted("gg ff mm") == "good, new 2, inherited 2"
}
