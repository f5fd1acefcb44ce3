test "a piece that doesn't fit starts a new row, and only one that's too long for that is broken" {
  expect pack(["Use", "Ctrl-K"], 10) == ["Use Ctrl-K"]
  expect pack(["Use", "Ctrl-K"], 9) == ["Use", "Ctrl-K"]
  expect pack(["界界界", "ab"], 8) == ["界界界", "ab"]
  expect pack(["a", "Frimpomaa Asante", "b"], 8) == ["a", "Frimpoma", "a Asante", "b"]
}
