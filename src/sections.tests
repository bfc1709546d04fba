fn mistake_in(text: Str) -> Text {
  _ = read(text) catch mistake { return "{mistake.line else 0}: {mistake.message}" }
  "no mistake"
}

test "comments, spacing, case and Windows line endings don't matter" {
  text = "\u{feff}# About\r\n\r\n[ Listener  Ann Lee ] # six\r\n  Hears   20 :\u{a0}5% # soft\r\n[limits]"
  expect read(text) == [
    Section {
      line: 3,
      kind: "listener",
      name: "Ann Lee",
      settings: [Setting { line: 4, key: "hears 20", value: "5%" }],
    },
    Section { line: 5, kind: "limits", name: "", settings: [] },
  ]
}

test "each mistake has its line" {
  expect mistake_in("\ncap: 3") == "2: expected a heading, such as [limits]"
  expect mistake_in("[limits") == "1: a heading has to end with ]"
  expect mistake_in("[a]\ncap 3") == `2: expected a [heading], or a setting such as "cap: 30"`
  expect mistake_in("[a]\ncap: 3\nCap: 3") == `3: "cap" was already given on line 2`
  expect mistake_in("[listener \u{1b}[2J]") == "1: a name can't have control characters"
}

test "a missing or unknown setting is a mistake" {
  section = read("[procedure A]\ncpa: 3")[0]
  expect section.required("cap") fails Mistake {
    line: 1,
    message: `[procedure A] needs a line for "cap"`,
  }

  expect section.check_keys(key => key == "cap") fails Mistake {
    line: 2,
    message: `"cpa" isn't a setting of [procedure]`,
  }
}
