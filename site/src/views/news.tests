test "a chip or an overheating is reported by the throw that did it, and not again" {
  before = [Record { heat: 90 }, Record { heat: 100, is_chipped: true }, Record {}, Record {}]
  after = [
    Record { heat: 100 },
    Record { heat: 120, is_chipped: true },
    Record { is_chipped: true },
    Record { ash: 3 },
  ]

  expect describe_changes(before, after)
    == "That stick reached pots 1, 2 and 4. It chipped pot 3. It overheated pot 1."
  expect describe_changes(after, after) == "That stick reached no pots."
}
