// Names for the entries. Each is made from an id, so the model stores none, no name is ever used
// for two entries, and even a name that shouldn't exist leads to its history.
import splitmix

const folder_words: List<Text> = [
  "archive", "assets", "backup", "build", "clients", "data", "docs", "downloads", "drafts", "misc",
  "music", "old", "photos", "projects", "shared", "src", "work",
]

const file_words: List<Text> = [
  "budget.xlsx", "capture.bin", "clip.mp4", "config.json", "draft.docx", "export.csv", "IMG.jpg",
  "index.html", "invoice.pdf", "main.c", "message.eml", "notes.txt", "package.zip", "scan.png",
  "session.log", "store.db", "track.mp3",
]

fn word(words: [Text], id: Int) -> Str { words[Int(splitmix.mix(u64(id)) % u64(words.size))] }

fn file_name(id: Int, mark: Str) -> Text { word(file_words, id).replace(".", "-{id}{mark}.") }

pub fn folder(id: Int) -> Text { "{word(folder_words, id)}-{id}" }
pub fn file(id: Int) -> Text { file_name(id, "") }
pub fn hard_link(file_id: Int, id: Int) -> Text { file_name(file_id, "-link{id}") }
pub fn symlink(id: Int) -> Text { "shortcut-{id}" }

pub fn join(folder_path: Str, name: Str) -> Text {
  if folder_path.is_empty() { name } else { "{folder_path}/{name}" }
}

pub fn last_name(path: Str) -> Str { path.cut_last('/').1 else path }

// The id in a path's last name. For a hard link, that's its file's.
pub fn subject_of(path: Str) -> Int? {
  after_word = try last_name(path).split('-').get(1)
  Int.of(try after_word.cut('.').0.parse_digits(10))
}
