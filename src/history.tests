import ./fixtures { model_of, small_profile }

test "a history has just the lines of the log that name the entry" (seed: u64) {
  model = model_of(seed, small_profile())
  var log = List<Text>(), paths = List<Text>()
  replay(model, 150, (operation, before) => {
    log.push(steps.describe(operation, before))
    if steps.of(operation, before).new_path() is some(path) { paths.push(path) }
  })

  histories = of(model, 150, paths)
  for path in paths {
    (id, lines) = (names.subject_of(path), histories[path])
    expect lines == log.filter(line => {
      // A symbolic link's text only mentions a file, and doesn't touch it.
      touching = if line.contains(" symlink ") { line.cut_text(" to ").0 } else { line }
      touching.split_in(ascii_set(" ,")).any(word => names.subject_of(word) == id)
    })
  }
}
