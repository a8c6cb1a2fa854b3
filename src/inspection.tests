import json
import server/scenarios { Reply, checkpoint, wait }
import ./scenes {
  analyst, answer, enrolled, is_conflict, opened, send_report, successors, verdict, with_server,
  withdraw_worker,
}

with scenarios

// White wins by "good", to which Black has only "reply". Bamba and Coumba both judged that.
fn won_dispute() -> Text {
  (ami, dispute) = (enrolled("ami"), opened("root"))
  _ = answer(ami, dispute, 0, successors(["bad", "good"]))
  _ = answer(ami, dispute, 1, verdict("draw"))
  _ = answer(ami, dispute, 2, successors(["reply"]))
  for name in ["bamba", "coumba"] {
    _ = answer(enrolled(name), dispute, 3, verdict("white_wins"))
  }

  dispute
}

test "a proof shows the winning line, and who supplied each part" {
  with_server(() => {
    proof = analyst().get("{won_dispute()}/proof")
    expect proof.text_at("status") == "won" and proof.int_at("size") == 3
    expect proof.json_at("positions.0.moves") == `[{"move":"to good","to":2,"status":"won"}]`
    expect proof.json_at("positions.1.supplied_by") == `["ami"]`
    expect proof.text_at("positions.2.board") == "reply"
    expect proof.text_at("positions.2.verdict") == "white_wins"
    expect proof.json_at("positions.2.supplied_by") == `["bamba","coumba"]`
  })
}

test "a withdrawn worker leaves the proof, but stays on the position's record" {
  with_server(() => {
    dispute = won_dispute()
    _ = withdraw_worker("bamba")
    expect analyst().get("{dispute}/proof").json_at("positions.2.supplied_by") == `["coumba"]`
    _ = withdraw_worker("coumba")
    proof = analyst().get("{dispute}/proof")
    expect proof.text_at("status") == "open" and proof.json_at("positions.2.supplied_by") == "[]"

    _ = enrolled("demba").post("{dispute}/claims", "")
    shown = analyst().get("{dispute}/positions/3")
    expect shown.text_at("held_by") == "demba" and shown.int_at("reports.size") == 2
    expect shown.text_at("reports.0.worker") == "bamba"
    expect shown.text_at("reports.0.verdict") == "white_wins"
    expect shown.json_at("reports.0.is_withdrawn") == "true"
  })
}

test "a proof shows neither the verdict nor the moves of a withdrawn worker who came first" {
  with_server(() => {
    (ami, bamba, dispute) = (enrolled("ami"), enrolled("bamba"), opened("root", "black"))
    _ = answer(ami, dispute, 0, successors(["a"], prefix: "wrongly to"))
    _ = answer(ami, dispute, 1, verdict("draw"))
    _ = answer(bamba, dispute, 0, successors(["a", "missed"]))
    for at in [1, 2] { _ = answer(bamba, dispute, at, verdict("white_wins")) }
    _ = withdraw_worker("ami")

    proof = analyst().get("{dispute}/proof")
    expect [0, 1].map(i => proof.text_at("positions.0.moves.{i}.move")) == ["to a", "to missed"]
    expect proof.text_at("positions.1.verdict") == "white_wins"
    for word in ["ami", "wrongly", "draw"] { expect not proof.body.contains(word) }
  })
}

test "any position can be inspected, with the moves that the proof leaves out" {
  with_server(() => {
    dispute = won_dispute()
    expect analyst().get("{dispute}/positions/0").text_at("reports.0.moves.0.status") == "not_won"
    expect analyst().get("{dispute}/proof?position=1").text_at("positions.0.verdict") == "draw"
    for path in ["{dispute}/positions/4", "{dispute}/proof?position=4", "/disputes/none/proof"] {
      expect analyst().get(path).status() == 404
    }
  })
}

// Lets an hour pass, and returns a time that's within a minute of whatever is done next.
fn an_hour_later() -> Moment {
  wait(1h)
  Moment.from_ms(checkpoint().at)
}

fn is_dated(reply: Reply, path: Str, start: Moment) -> Bool {
  start <= json.decode<Moment>(reply.json_at(path)) < start + 1m
}

test "the record says who did each thing, and when" {
  with_server(() => {
    (enrolled_at, ami) = (an_hour_later(), enrolled("ami"))
    (opened_at, dispute) = (an_hour_later(), opened("root"))
    _ = ami.post("{dispute}/claims", "")
    (reported_at, _) = (an_hour_later(), send_report(ami, dispute, 0, verdict("draw")))
    (withdrawn_at, _) = (an_hour_later(), withdraw_worker("ami"))
    _ = an_hour_later()

    (workers, shown) = (analyst().get("/workers"), analyst().get(dispute))
    expect workers.text_at("workers.0.enrolled_by") == "awa"
    expect is_dated(workers, "workers.0.enrolled_at", enrolled_at)
    expect is_dated(workers, "workers.0.withdrawal.at", withdrawn_at)
    expect shown.text_at("title") == "Dakar 1961" and is_dated(shown, "opened_at", opened_at)
    expect is_dated(analyst().get("{dispute}/positions/0"), "reports.0.reported_at", reported_at)
  })
}

test "a proof's pages all come from one proof" {
  with_server(() => {
    dispute = won_dispute()
    cursor = analyst().get("{dispute}/proof?limit=2").text_at("next")
    last = analyst().get("{dispute}/proof?from={cursor}")
    expect last.text_at("positions.0.board") == "reply" and last.json_at("next") == "null"
    for bad in ["nonsense", "{cursor}9"] {
      expect analyst().get("{dispute}/proof?from={bad}").status() == 400
    }

    _ = withdraw_worker("bamba")
    expect analyst().get("{dispute}/proof?from={cursor}").text_at("error") == "proof_changed"
  })
}

fn second_page(dispute: Str) -> Text { analyst().get("{dispute}/proof?limit=1").text_at("next") }

test "a cursor ends with a report in its own dispute, and with no other" {
  with_server(() => {
    (dispute, demba) = (won_dispute(), enrolled("demba"))
    cursor = second_page(dispute)
    _ = answer(demba, opened("elsewhere"), 0, verdict("draw"))
    expect analyst().get("{dispute}/proof?from={cursor}").text_at("positions.0.board") == "good"

    // This adds no position, and the proof keeps its size, but it's no longer a win.
    _ = answer(demba, dispute, 3, verdict("draw"))
    expect analyst().get("{dispute}/proof?from={cursor}").text_at("error") == "proof_changed"
  })
}

test "a cursor doesn't continue the proof of another position, or of another dispute" {
  with_server(() => {
    (ami, dispute, other) = (enrolled("ami"), opened("root"), opened("elsewhere"))
    for each in [dispute, other] {
      for at in [0, 1] { _ = answer(ami, each, at, successors(["{at}"])) }
    }

    for path in ["{dispute}/proof?position=1", "{other}/proof?position=0"] {
      expect analyst().get("{path}&from={second_page(dispute)}").text_at("error") == "proof_changed"
    }
  })
}

test "a cursor from a release whose rules gave other proofs doesn't continue today's" {
  edition = each(
    "",    // A draw against a loss was open.
    "2-",  // No list was outvoted.
    "3-",  // The first witness named every move.
  )

  with_server(() => {
    dispute = won_dispute()
    rest = "{analyst().get(dispute).text_at("id")}-0-5-1"
    expect second_page(dispute) == "4-{rest}"
    expect is_conflict(analyst().get("{dispute}/proof?from={edition}{rest}"), "proof_changed")
  })
}

test "pages of any size add up to the whole proof" {
  with_server(() => {
    dispute = won_dispute()
    whole = analyst().get("{dispute}/proof")
    for limit in 1..=4 {
      var cursor = ""
      for start in 0..3 by limit {
        page = analyst().get("{dispute}/proof?limit={limit}&from={cursor}")
        expect page.int_at("positions.size") == min(limit, 3 - start)
        for i in 0..page.int_at("positions.size") {
          expect page.json_at("positions.{i}") == whole.json_at("positions.{start + i}")
        }

        expect (page.json_at("next") == "null") == (start + limit >= 3)
        if start + limit < 3 { cursor = page.text_at("next") }
      }
    }
  })
}
