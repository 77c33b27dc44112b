test "any point in the story reads back as it was saved" (minutes: u16) {
  var story = Lineage()
  story.suggest(1, 5, :rest)
  for _ in 0..minutes % 9000 { _ = story.pass_minute() }
  expect json.try_decode<Lineage>(json.encode(story)) == story
}
