fn wording(problem: Problem) -> Text { problem.describe() }

test wording {
  :missing                    => "is missing"
  :unreadable(:denied)        => "can't be read: access is denied"
  :wrong_kind(:pipe, :folder) => "is a pipe, and should be a folder"
  :wrong_size(3, 4)           => "has 3 bytes, and should have 4"
  :wrong_link_text("a", "b")  => "points to a, and should point to b"
  :wrong_link_count(1, 2)     => "has a link count of 1, and should have 2"
  :not_linked_to("a/b")       => "isn't the same file as a/b"
}
