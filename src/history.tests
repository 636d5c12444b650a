import ./fixtures { model_of, small_profile, with_rewrites }

test "a history has just the lines of the log that name the entry" (seed: u64) {
  model = model_of(seed, each(small_profile(), with_rewrites(small_profile())))
  var log = List<Text>(), paths = List<Text>()
  replay(model, 150, (operation, before) => {
    log.push(steps.describe(operation, before))
    if steps.of(operation, before).new_path() is some(path) { paths.push(path) }
  })

  histories = of(model, 150, paths)
  for path in paths {
    (id, lines) = (names.subject_of(path), histories[path])
    expect lines == log.filter(line => {
      // A symbolic link's text only mentions a file, and doesn't touch it.
      touching = if line.contains(" symlink ") { line.cut_text(" to ").0 } else { line }
      touching.split_in(ascii_set(" ,")).any(word => names.subject_of(word) == id)
    })
  }
}

// A copy, and a rewrite of a piece that it had from its source's rewrite.
data Inherited { number: Id, source: Id, copy_id: Id, piece: Piece, first_key: u64 }

test "only what a piece held in its own file makes a rewrite lost, and not what a source held" {
  model = model_of(1, with_rewrites(small_profile(), files: 12))
  var sources = Map<Id, Id>(), found: Inherited? = none
  replay(model, 2000, (operation, before) => {
    if operation.action is :copy_file(source, _) { sources[operation.number] = source }
    :rewrite(id, piece) = operation.action else return
    source = sources.swap_remove(id) else return
    recipe = before.file(id).recipe
    if found is none and recipe.key_at(piece.offset) != recipe.key {
      found = Inherited {
        number: operation.number,
        source,
        copy_id: id,
        piece: Piece { ..piece, key: recipe.key_at(piece.offset) },
        first_key: recipe.key,
      }
    }
  })

  Inherited { number, source, copy_id, piece, first_key } = found else panic("this seed has one")
  var later = copy model
  while later.operations < number { later.apply(planner.next_operation(later)) }
  key = each(piece.key, first_key)
  paths = [names.file(source), names.file(copy_id)]
  histories = of(later, number, paths, stale: Set.of([(copy_id, Piece { ..piece, key })]))
  expect paths.map(path => histories[path].count(line => line.ends_with(" (lost)")))
    == [0, Int(key == piece.key)]
}
