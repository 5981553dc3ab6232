test "each reason for a blot has its own note" {
  fates: List<Fate> = [
    :blotted(:fence),
    :blotted(:obstacle(:pond)),
    :blotted(:obstacle(:haystack)),
    :blotted(:obstacle(:tree)),
    :blotted(:piece(:plum)),
    :walks,
  ]
  expect fates.filter_map(fate_text)
    == ["hits the fence", "hits the pond", "hits the hay", "hits a tree", "plum blocks it"]
}
