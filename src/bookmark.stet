// Where a page of results ended. The library's cursor won't do, since it only works after a row
// with long sort keys while that row stays as it was, and reviewers mark mutants as they page.
import bytes { Bytes }
import codec
import ./mutants { Mutant, Verdict }
import ./search { Search }

// The page's last mutant. Its code may be too long for a URL, but never changes, so that's looked
// up again. What a verdict changes is kept here, as it was shown.
pub type Bookmark {
  sort: Text,
  pub readonly mutant_id: Int,
  verdict: Verdict,
  note: StoredText,
  reviewer: StoredText?,
  marked_at: StoredTime?,
}

// A caller can make up a bookmark, so these keep out what the database couldn't compare.
type StoredText = Text where not it.has(0)
type StoredTime = Moment where 0 <= it.seconds() < 253_402_300_800  // The years 1970 to 9999

Bookmark is Bytes

pub fn Bookmark.new(wanted: Search, last: Mutant) -> Bookmark {
  Bookmark {
    sort: wanted.sort_text(),
    mutant_id: last.id,
    verdict: last.verdict,
    note: if wanted.sorts_by("note") { last.note } else { "" },
    reviewer: last.reviewer,
    marked_at: last.marked_at,
  }
}

pub fn Bookmark.text(self) -> Text { codec.base64_url(bytes.encode(self)) }

// Returns none unless the text is a bookmark in that search's order.
pub fn Bookmark.parse(text: Str, wanted: Search) -> Bookmark? {
  found = try bytes.try_decode<Bookmark>(try codec.from_base64_exact(text, codec.base64_url_safe))
  if found.sort == wanted.sort_text() { found } else { none }
}

// Returns the mutant with the sort keys that it had when it was shown.
pub fn Bookmark.as_shown(self, take now: Mutant) -> Mutant {
  Mutant { ..now, verdict: @verdict, note: @note, reviewer: @reviewer, marked_at: @marked_at }
}
