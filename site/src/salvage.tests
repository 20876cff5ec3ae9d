data Saved is Json { best: Map<Text, u32> }

test "every entry that's written is read back" (saved: Saved) {
  found = entries<u32>(json.encode(saved), "best") else panic("nothing was read")
  expect found.keys() == saved.best.keys()
  expect found.all((name, best) => best == saved.best.get(name))
}

test "a sound entry may be spelled in any way that JSON allows" {
  found = entries<u32>(` {"x":1, "x":2, "best": {"\u0061": 5.0, "b": "5"}} `, "best")
  expect found?.into_list() == [("a", some(5)), ("b", none)]
}
