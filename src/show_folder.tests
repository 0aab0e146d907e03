test "a show's folder follows its path" {
  (path, expected) = each(
    ("week.1.json", "week.1"),
    (".//2026/./fall.json", "2026/fall"),
    ("../week.1.json", "_../_week.1"),
    ("/band/fall.json", "_root/band/fall"),
    ("fall.txt", "_other/_fall.txt"),
  )

  expect "{ShowFolder.of(path)}" == expected
}

test "of all short paths with awkward names, no two have the same folder" {
  names = [
    "a", "a.json", "a.json.json", "_a.json", "_a", "..", "_..", ".json", "...json", "_root",
    "_other",
  ]
  var starts: List<Text> = ["", "/"], seen = Set<Text>()
  for _ in 0..4 {
    paths = starts.flat_map(start => names.map(name => "{start}{name}"))
    for path in paths {
      folder = ShowFolder.of(path)
      expect seen.add("{folder}") and folder.under("sheets").is_valid()
    }

    starts = paths.map(path => "{path}/")
  }
}
