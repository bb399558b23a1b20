test "a village has roads, houses and fields, and depends on its seed" {
  picture = village(7).text()
  expect picture.starts_with("<svg") and picture.ends_with("</svg>")
  expect [road[0], house[1], field[0]].all(block => picture.contains(block.color))
  expect picture != village(8).text()
}
