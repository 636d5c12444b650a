// The ways in which a tree can differ from its model, and how they're reported.
import printf
import system { FileKind, FsError }
import ./contents { Piece }
import ./history
import ./inventory { Id }
import ./model { Model }
import ./names

pub data Difference { path: Text, problem: Problem }

pub type Problem =
  | missing
  | unexpected
  | unreadable(FsError)
  | wrong_kind(found: FileKind, expected: FileKind)
  | wrong_size(found: Int, expected: Int)
  | wrong_bytes(WrongBytes)
  | wrong_link_text(found: Text, expected: Text)
  | wrong_link_count(found: Int, expected: Int)
  | not_linked_to(file_path: Text)

// `found` and `expected` are the bytes at offset `first`. `stale` has each wrong piece that's
// wholly some other key's data. Only the file's history can tell whether it ever had that key.
pub data WrongBytes {
  count: Int,
  first: Int,
  last: Int,
  found: u8,
  expected: u8,
  stale: List<Piece> = [],
}

// What to report when a quick look has found something, and a fuller one has followed. A drive that
// answers rightly the second time has still given a wrong answer.
pub fn after_second_look(
  take first: List<Difference>,
  take second: List<Difference>,
) -> List<Difference> {
  claim if result.is_empty() { (old first).is_empty() and (old second).is_empty() }

  if second.is_empty() { first } else { second }
}

fn Problem.describe(self) -> Text {
  match self {
    :missing => "is missing"
    :unexpected => "shouldn't exist"
    :unreadable(reason) => "can't be read: {reason}"
    :wrong_kind(found, expected) => "is a {found.name}, and should be a {expected.name}"
    :wrong_size(found, expected) => "has {found} bytes, and should have {expected}"
    :wrong_bytes(wrong) => "has {wrong.count.with_noun("wrong byte", "wrong bytes")} at offsets "
      + "{wrong.first} to {wrong.last}; the first is 0x{wrong.found.hex(2)}, "
      + "and should be 0x{wrong.expected.hex(2)}"
    :wrong_link_text(found, expected) => "points to {found}, and should point to {expected}"
    :wrong_link_count(found, expected) => "has a link count of {found}, and should have {expected}"
    :not_linked_to(file_path) => "isn't the same file as {file_path}"
  }
}

// A difference in words, which is how it's saved.
pub data Finding { path: Text, complaint: Text, stale: List<Piece> = [] }

pub fn Difference.finding(self) -> Finding {
  stale: List<Piece> = if @problem is :wrong_bytes(wrong) { wrong.stale } else { [] }
  Finding { path: @path, complaint: @problem.describe(), stale }
}

pub fn findings(found: [Difference]) -> List<Finding> {
  claim result.size == found.size and every at, finding in result { finding.path == found[at].path }

  found.map(difference => difference.finding())
}

// Lists each difference, with the operations up to `begun` that touched its file.
pub fn report(model: Model, found: [Difference], begun: Id) -> Text {
  report_findings(model, findings(found), begun)
}

pub fn report_findings(model: Model, found: [Finding], begun: Id) -> Text {
  paths = found.map(finding => finding.path)
  var stale = Set<(Id, Piece)>()
  for finding in found {
    file = names.subject_of(finding.path) else continue
    for piece in finding.stale { stale.add((file, piece)) }
  }

  histories = history.of(model, begun, paths, mark: " (cut short)", stale: stale)
  var text = ""
  for finding in found {
    // A stray name or a link's text may hold anything.
    shown = if finding.path.is_empty() { "." } else { finding.path }
    text.add(printf.replace_control_chars("{shown} {finding.complaint}") + "\n")
    for line in histories[finding.path] { text.add("    {line}\n") }
  }

  text + "{found.size.with_noun("difference", "differences")} after operation {model.operations}\n"
}
