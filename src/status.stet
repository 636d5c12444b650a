// Sets the present mix beside the target.
import printf
import unicode
import ./model { Model }
import ./units { WrittenSpan, format_age }

pub fn summary(model: Model) -> Text {
  inventory = model.inventory
  "operation {model.operations}, age {format_age(model.clock)}, "
    + "{inventory.entries.size} of {inventory.allowance.entries} entries, "
    + "{format_size(inventory.bytes)} of {format_size(inventory.allowance.bytes)}"
}

pub fn mix(model: Model) -> Text {
  target = model.target
  folders = model.folders_by_depth[1..].sum(ids => Int(ids.size))
  var rows: List<List<Text>> = [
    ["", "present", "target"],
    row("files", model.files, target.files),
    row("folders", folders, target.folders()),
    row("files with holes", model.sparse_files, target.holes.files),
    row("hard links", model.hard_links, target.hard_links),
    row("symbolic links", model.symlinks, target.symlinks),
  ]

  if target.rewrites is some(rewrites) {
    rows.push(row("busy files", model.busy_files.size, rewrites.files))
  }

  for at, wanted in target.files_by_size() {
    present = model.files_by_class[at].sum(ids => Int(ids.size))
    rows.push(row("size up to {format_size(target.sizes[at].high)}", present, wanted))
  }

  for at, wanted in target.files_by_lifetime() {
    present = model.files_by_class.sum(by_lifetime => Int(by_lifetime[at].size))
    limit = WrittenSpan { seconds: target.lifetimes[at].high }
    rows.push(row("lifetime up to {limit}", present, wanted))
  }

  for depth, wanted in target.files_by_depth {
    rows.push(row("depth {depth}", model.files_by_depth[depth], wanted))
  }

  unicode.format_table(rows, [:left, :right, :right])
}

fn row(label: Str, present: Int, wanted: Int) -> List<Text> { [label, "{present}", "{wanted}"] }

fn format_size(bytes: Int) -> Text { printf.format_size(bytes, :binary) }
