import server/scenarios
import ./scenes {
  analyst, answer, enrolled, is_conflict, opened, successors, verdict, with_server, withdraw_worker,
  won_dispute,
}

with scenarios

test "a proof's pages all come from one proof" {
  with_server(() => {
    dispute = won_dispute()
    cursor = analyst().get("{dispute}/proof?limit=2").text_at("next")
    last = analyst().get("{dispute}/proof?from={cursor}")
    expect last.text_at("positions.0.board") == "reply" and last.json_at("next") == "null"
    for bad in ["nonsense", "{cursor}9"] {
      expect analyst().get("{dispute}/proof?from={bad}").status() == 400
    }

    _ = withdraw_worker("bamba")
    expect analyst().get("{dispute}/proof?from={cursor}").text_at("error") == "proof_changed"
  })
}

fn second_page(dispute: Str) -> Text { analyst().get("{dispute}/proof?limit=1").text_at("next") }

test "a cursor ends with a report in its own dispute, and with no other" {
  with_server(() => {
    (dispute, demba) = (won_dispute(), enrolled("demba"))
    cursor = second_page(dispute)
    _ = answer(demba, opened("elsewhere"), 0, verdict("draw"))
    expect analyst().get("{dispute}/proof?from={cursor}").text_at("positions.0.board") == "good"

    // This adds no position, and the proof keeps its size, but it's no longer a win.
    _ = answer(demba, dispute, 3, verdict("draw"))
    expect analyst().get("{dispute}/proof?from={cursor}").text_at("error") == "proof_changed"
  })
}

test "a cursor doesn't continue the proof of another position, or of another dispute" {
  with_server(() => {
    (ami, dispute, other) = (enrolled("ami"), opened("root"), opened("elsewhere"))
    for each in [dispute, other] {
      for at in [0, 1] { _ = answer(ami, each, at, successors(["{at}"])) }
    }

    for path in ["{dispute}/proof?position=1", "{other}/proof?position=0"] {
      expect analyst().get("{path}&from={second_page(dispute)}").text_at("error") == "proof_changed"
    }
  })
}

test "a cursor from a release whose rules gave other proofs doesn't continue today's" {
  edition = each(
    "",    // A draw against a loss was open.
    "2-",  // No list was outvoted.
    "3-",  // The first witness named every move.
  )

  with_server(() => {
    dispute = won_dispute()
    rest = "{analyst().get(dispute).text_at("id")}-0-5-1"
    expect second_page(dispute) == "4-{rest}"
    expect is_conflict(analyst().get("{dispute}/proof?from={edition}{rest}"), "proof_changed")
  })
}

test "pages of any size add up to the whole proof" {
  with_server(() => {
    dispute = won_dispute()
    whole = analyst().get("{dispute}/proof")
    for limit in 1..=4 {
      var cursor = ""
      for start in 0..3 by limit {
        page = analyst().get("{dispute}/proof?limit={limit}&from={cursor}")
        expect page.int_at("positions.size") == min(limit, 3 - start)
        for i in 0..page.int_at("positions.size") {
          expect page.json_at("positions.{i}") == whole.json_at("positions.{start + i}")
        }

        expect (page.json_at("next") == "null") == (start + limit >= 3)
        if start + limit < 3 { cursor = page.text_at("next") }
      }
    }
  })
}
