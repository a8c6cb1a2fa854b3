import json
import server/scenarios { Reply, checkpoint, wait }
import ./scenes {
  analyst, enrolled, opened, send_report, verdict, with_server, withdraw_worker, won_dispute,
}

with scenarios

test "any position can be inspected, with the moves that the proof leaves out" {
  with_server(() => {
    dispute = won_dispute()
    expect analyst().get("{dispute}/positions/0").text_at("reports.0.moves.0.status") == "not_won"
    expect analyst().get("{dispute}/proof?position=1").text_at("positions.0.verdict") == "draw"
    for path in ["{dispute}/positions/4", "{dispute}/proof?position=4", "/disputes/none/proof"] {
      expect analyst().get(path).status() == 404
    }
  })
}

// Lets an hour pass, and returns a time that's within a minute of whatever is done next.
fn an_hour_later() -> Moment {
  wait(1h)
  Moment.from_ms(checkpoint().at)
}

fn is_dated(reply: Reply, path: Str, start: Moment) -> Bool {
  start <= json.decode<Moment>(reply.json_at(path)) < start + 1m
}

test "the record says who did each thing, and when" {
  with_server(() => {
    (enrolled_at, ami) = (an_hour_later(), enrolled("ami"))
    (opened_at, dispute) = (an_hour_later(), opened("root"))
    _ = ami.post("{dispute}/claims", "")
    (reported_at, _) = (an_hour_later(), send_report(ami, dispute, 0, verdict("draw")))
    (withdrawn_at, _) = (an_hour_later(), withdraw_worker("ami"))
    _ = an_hour_later()

    (workers, shown) = (analyst().get("/workers"), analyst().get(dispute))
    expect workers.text_at("workers.0.enrolled_by") == "awa"
    expect is_dated(workers, "workers.0.enrolled_at", enrolled_at)
    expect is_dated(workers, "workers.0.withdrawal.at", withdrawn_at)
    expect shown.text_at("title") == "Dakar 1961" and is_dated(shown, "opened_at", opened_at)
    expect is_dated(analyst().get("{dispute}/positions/0"), "reports.0.reported_at", reported_at)
  })
}
