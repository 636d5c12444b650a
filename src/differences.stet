// The ways in which a tree can differ from its model, and how they're reported.
import printf
import system { FileKind, FsError }
import ./history
import ./inventory { Id }
import ./model { Model }

pub data Difference { path: Text, problem: Problem }

pub type Problem =
  | missing
  | unexpected
  | unreadable(FsError)
  | wrong_kind(found: FileKind, expected: FileKind)
  | wrong_size(found: Int, expected: Int)
  | wrong_bytes(WrongBytes)
  | wrong_link_text(found: Text, expected: Text)
  | wrong_link_count(found: Int, expected: Int)
  | not_linked_to(file_path: Text)

// `found` and `expected` are the bytes at offset `first`.
pub data WrongBytes { count: Int, first: Int, last: Int, found: u8, expected: u8 }

fn Problem.describe(self) -> Text {
  match self {
    :missing => "is missing"
    :unexpected => "shouldn't exist"
    :unreadable(reason) => "can't be read: {reason}"
    :wrong_kind(found, expected) => "is a {found.name}, and should be a {expected.name}"
    :wrong_size(found, expected) => "has {found} bytes, and should have {expected}"
    :wrong_bytes(wrong) => "has {wrong.count.with_noun("wrong byte", "wrong bytes")} at offsets "
      + "{wrong.first} to {wrong.last}; the first is 0x{wrong.found.hex(2)}, "
      + "and should be 0x{wrong.expected.hex(2)}"
    :wrong_link_text(found, expected) => "points to {found}, and should point to {expected}"
    :wrong_link_count(found, expected) => "has a link count of {found}, and should have {expected}"
    :not_linked_to(file_path) => "isn't the same file as {file_path}"
  }
}

// A difference in words, which is how it's saved.
pub data Finding { path: Text, complaint: Text }

pub fn Difference.finding(self) -> Finding {
  Finding { path: @path, complaint: @problem.describe() }
}

pub fn findings(found: [Difference]) -> List<Finding> {
  claim result.size == found.size and every at, finding in result { finding.path == found[at].path }

  found.map(difference => difference.finding())
}

// Lists each difference, with the operations up to `begun` that touched its file.
pub fn report(model: Model, found: [Difference], begun: Id) -> Text {
  report_findings(model, findings(found), begun)
}

pub fn report_findings(model: Model, found: [Finding], begun: Id) -> Text {
  paths = found.map(finding => finding.path)
  histories = history.of(model, begun, paths, mark: " (cut short)")
  var text = ""
  for finding in found {
    // A stray name or a link's text may hold anything.
    shown = if finding.path.is_empty() { "." } else { finding.path }
    text.add(printf.replace_control_chars("{shown} {finding.complaint}") + "\n")
    for line in histories[finding.path] { text.add("    {line}\n") }
  }

  text + "{found.size.with_noun("difference", "differences")} after operation {model.operations}\n"
}
