// The ways in which a tree can differ from its model, and how they're reported.
import printf
import system { FileKind, FsError }
import ./history
import ./inventory { Id }
import ./model { Model }

pub data Difference { path: Text, problem: Problem }

pub type Problem =
  | missing
  | unexpected
  | unreadable(FsError)
  | wrong_kind(found: FileKind, expected: FileKind)
  | wrong_size(found: Int, expected: Int)
  | wrong_bytes(WrongBytes)
  | wrong_link_text(found: Text, expected: Text)
  | wrong_link_count(found: Int, expected: Int)
  | not_linked_to(file_path: Text)

// `found` and `expected` are the bytes at offset `first`.
pub data WrongBytes { count: Int, first: Int, last: Int, found: u8, expected: u8 }

fn Problem.describe(self) -> Text {
  match self {
    :missing => "is missing"
    :unexpected => "shouldn't exist"
    :unreadable(reason) => "can't be read: {reason}"
    :wrong_kind(found, expected) => "is a {found.name}, and should be a {expected.name}"
    :wrong_size(found, expected) => "has {found} bytes, and should have {expected}"
    :wrong_bytes(wrong) => "has {wrong.count.with_noun("wrong byte", "wrong bytes")} at offsets "
      + "{wrong.first} to {wrong.last}; the first is 0x{wrong.found.hex(2)}, "
      + "and should be 0x{wrong.expected.hex(2)}"
    :wrong_link_text(found, expected) => "points to {found}, and should point to {expected}"
    :wrong_link_count(found, expected) => "has a link count of {found}, and should have {expected}"
    :not_linked_to(file_path) => "isn't the same file as {file_path}"
  }
}

// Lists each difference, with the operations up to `begun` that touched its file.
pub fn report(model: Model, found: [Difference], begun: Id) -> Text {
  paths = found.map(difference => difference.path)
  histories = history.of(model, begun, paths, mark: " (cut short)")
  var text = ""
  for difference in found {
    // A stray name or a link's text may hold anything.
    shown = if difference.path.is_empty() { "." } else { difference.path }
    text.add(printf.replace_control_chars("{shown} {difference.problem.describe()}") + "\n")
    for line in histories[difference.path] { text.add("    {line}\n") }
  }

  text + "{found.size.with_noun("difference", "differences")} after operation {model.operations}\n"
}
