import ./stories { brine }

test "any point in the story reads back as it was saved" (minutes: u16) {
  var story = Lineage()
  story.suggest(brine, 5, :rest)
  story.pass_minutes(minutes % 9000)
  expect json.try_decode<Lineage>(json.encode(story)) == story
}
