test "Undo takes back any change, even one that's been saved and read back" (
  start: Notebook,
  change: Change,
) {
  var notebook = start
  step = notebook.apply(change)
  var loaded = json.decode<Notebook>(json.encode(notebook))
  expect loaded.undo(step) and loaded == start
}
