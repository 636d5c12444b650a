import ./fixtures { model_of, small_profile }
import ./names

test "a history has just the lines of the log that name the entry" (seed: u64) {
  model = model_of(seed, small_profile())
  var log = List<Text>()
  replay(model, 150, (operation, before) => log.push(steps.describe(operation, before)))

  for id, lines in of(model, 150, List.filled_by(150, at => Id(at + 1))) {
    expect lines == log.filter(line => {
      // A symbolic link's text only mentions a file, and doesn't touch it.
      touching = if line.contains(" symlink ") { line.cut_text(" to ").0 } else { line }
      touching.split_in(ascii_set(" ,")).any(word => names.subject_of(word) == id)
    })
  }
}
