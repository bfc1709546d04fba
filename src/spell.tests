import ./samples { chance, changing }

fn spell_of(text: Str) -> Spell { fraction.read(text) else panic("that's a spell") }

fn drifting_text(spell: Str, before: Str, now: Str) -> Text? {
  drifting(spell_of(spell), chance(before), chance(now))?.exact_text()
}

test "the longer the spell, the likelier a lapse is to go on" {
  expect staying(spell_of("1")).exact_text() == "0"
  expect staying(spell_of("2.5")).exact_text() == "3/5"
}

test "new lapses make up for those that end" {
  expect drifting_text("3", "15%", "15%") == "1/17"
  expect drifting_text("2", "10%", "80%") == "5/6"

  // This is how long a lapse lasts by chance alone.
  expect drifting_text("1.25", "20%", "20%") == "1/5"
}

test "a chance of drifting may be just 0 or 1, and no further" {
  expect drifting_text("4", "40%", "30%") == "0"
  expect drifting_text("4", "40%", "29.9999999999999999999999%") is none
  expect drifting_text("1", "50%", "50%") == "1"
  expect drifting_text("1", "50%", "50.0000000000000000000001%") is none
}

test "after a certain lapse, only the chance of staying fits" {
  expect drifting_text("2", "100%", "50%") is not none
  expect drifting_text("2", "100%", each("0%", "49%", "51%", "100%")) is none
}

test "a misfit is found however late it is" {
  last = i32.max_value()
  expect first_misfit(spell_of("2"), changing("10%", [(last, "80%")])) == Int(last) + 1
  expect first_misfit(spell_of("2"), changing("10%", [(last, "60%")])) is none
}

test "the first misfit is named, in whatever order the lines were given" {
  expect first_misfit(spell_of("4"), changing("40%", [(9, "0"), (3, "10%")])) == 3
  expect first_misfit(spell_of("1"), changing("60%", [(9, "0")])) == 2
}
