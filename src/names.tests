fn declare(groups: [List<Text>]) -> Names { Names(groups.map(spellings => Variants { spellings })) }

test "every spelling leads to the first of each script" {
  names = declare([["Ibn Sina", "Avicenna", "ابن سينا", "الشيخ الرئيس"]])
  spelling: Text = each("Ibn Sina", "Avicenna", "ابن سينا", "الشيخ الرئيس")
  expect names.heading(spelling, :english) == "Ibn Sina"
  expect names.heading(spelling, :arabic) == "ابن سينا"
}

test "a spelling that wasn't declared stands alone, however close it is" {
  names = declare([["Ibn Sina", "ابن سينا"]])
  spelling: Text = each("ibn Sina", "Ibn Sīnā", "Ibn Sina ")
  expect names.heading(spelling, :english) == spelling
  expect names.heading(spelling, :arabic) is none
}

test "two people who share a spelling stay apart" {
  names = declare([["Ibn Rushd", "Averroes"], ["Ibn Rushd al-Jadd", "Ibn Rushd"]])
  spelling: Text = each("Ibn Rushd", "Averroes", "Ibn Rushd al-Jadd")
  expect names.heading(spelling, :english) == spelling
  expect names.ambiguous.keys() == ["Ibn Rushd"]
}

test "repeating a spelling or a whole declaration is harmless" {
  spellings: List<Text> = ["Ibn Sina", "Avicenna", "Avicenna"]
  names = declare([spellings, [], spellings])
  expect names.heading("Avicenna", :english) == "Ibn Sina"
  expect names.ambiguous.is_empty()
}
