import keys { FakeKeys }
import server/scenarios
import ./helpers { file_of, new_desk, query_of, with_server }

with scenarios
with Keys, KeyChecks = FakeKeys.with_keys([("DATABASE_URL", "".bytes)])

test "a page's next only works while its query has the same sort, and only has a note for that" {
  with_server(() => {
    desk = new_desk()
    found = desk.mutants(desk.upload([file_of(["a < 1", "b < 2"])]))
    expect desk.mark(desk.owner, found[0], :ignored, "n".repeat(2_000)).status() == 200
    query = desk.save_query(desk.owner, query_of("", "line"))
    next = desk.owner.get("{query}/results?limit=1").text_at("next")
    expect next.size < 200

    for (sort, status) in [("-line", 400), ("note", 400), ("", 400), ("line", 200)] {
      expect desk.owner.put(query, query_of("line > 0", sort)).status() == 200
      expect desk.owner.get("{query}/results?after={next}").status() == status
    }
  })
}

// This is written as a Bookmark is, but can hold anything.
data Forged is Bytes {
  sort: Text = "note,reviewer,marked_at,id",
  mutant_id: Int = 3,
  verdict: Verdict = :untriaged,
  note: Text = "",
  reviewer: Text? = none,
  marked_at: Moment? = none,
}

test "a made-up bookmark is refused, unless it's a place in that run" {
  with_server(() => {
    (desk, files) = (new_desk(), [file_of(["a < 1", "b < 2"])])
    (_, run) = (desk.upload(files), desk.upload(files))
    query = desk.save_query(desk.owner, query_of("", "note,reviewer,marked_at"))
    for (forged, status) in [
      (Forged {}, 200),
      (Forged { marked_at: Moment.from_ms(253_402_300_799_999) }, 200),
      (Forged { marked_at: Moment.from_ms(253_402_300_800_000) }, 400),
      (Forged { marked_at: Moment.from_ms(-500_000_000_000_000) }, 400),
      (Forged { mutant_id: 1 }, 400),  // That's in the other run.
      (Forged { mutant_id: Int.max_value() }, 400),
      (Forged { note: "\u{0}" }, 400),
      (Forged { reviewer: "\u{0}" }, 400),
    ] {
      after = "{run}.{codec.base64_url(bytes.encode(forged))}"
      expect desk.owner.get("{query}/results?after={after}").status() == status
    }
  })
}
