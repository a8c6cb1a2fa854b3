// Workers who give back positions that have no answer, and so aren't handed them for a while.
// checks.tests has the tests of giving back a check.
import server/scenarios { kill, start, wait }
import ./scenes {
  answer, ask, ask_during, claim_by_number, enrolled, give_back, jobs, opened, queued, rekeyed,
  set_witnesses, successors, verdict, with_server, withdraw_worker,
}

with scenarios

test "a worker isn't handed what it gave back for half an hour, even across a restart" {
  with_server(() => {
    (ami, bamba, dispute) = (enrolled("ami"), enrolled("bamba"), opened("root"))
    _ = answer(ami, dispute, 0, successors(["x", "y", "z"]))
    for at in 1..=3 {
      expect ask(ami, dispute) == [at]
      give_back(ami, dispute, at)
    }

    expect ask(ami, dispute).is_empty()
    kill()
    start([])
    expect ask(ami, dispute).is_empty() and queued(dispute) == [1, 2, 3]
    expect ask(bamba, dispute) == [1]
    give_back(bamba, dispute, 1)
    wait(29m)
    expect ask(ami, dispute).is_empty()
    wait(1m)
    expect ask(ami, dispute) == [1]
  })
}

type Spot = Int where 1 <= it <= 3
type Who = Int where 0 <= it <= 1
type Minutes = Int where 1 <= it <= 40

type Event = asks(Who) | tries(Who, Spot) | gets_new_key(Who) | time_passes(Minutes) | restart

// Whatever a worker is handed or tries by number, it gives back at once.
test "a worker is handed all that's free, but for what it gave back in the last half hour" (
  events: [Event; 16],
) {
  set_time_limit(5m)
  with_server(() => {
    var workers = [enrolled("ami"), enrolled("bamba")]
    dispute = opened("root")
    _ = answer(workers[0], dispute, 0, successors(["x", "y", "z"]))
    var minute = 0, given_back_at = Map<(Int, Int), Int>()
    for event in events {
      match event {
        :asks(who) => {
          due = [1, 2, 3].filter(at => {
            not (given_back_at.get((who, at)) is some(then) and minute - then < 30)
          })

          given = ask(workers[who], dispute, 2)
          expect given == due.first_items(2)
          for at in given {
            give_back(workers[who], dispute, at)
            given_back_at[(who, at)] = minute
          }
        }
        :tries(who, at) => {
          expect claim_by_number(workers[who], dispute, at).status() == 200
          give_back(workers[who], dispute, at)
          given_back_at[(who, at)] = minute
        }
        :gets_new_key(who) => workers[who] = rekeyed(workers[who].name)
        :time_passes(minutes) => {
          wait(1m * minutes)
          minute += minutes
        }
        :restart => {
          kill()
          start([])
        }
      }

      expect queued(dispute) == [1, 2, 3]
    }
  })
}

test "giving a position back again starts the half hour afresh, even after the claim has expired" {
  with_server(() => {
    (ami, dispute) = (enrolled("ami"), opened("root"))
    expect ask(ami, dispute) == [0]
    give_back(ami, dispute, 0)
    expect ask(ami, opened("root")) == [0]
    expect claim_by_number(ami, dispute, 0).status() == 200
    wait(1h)
    give_back(ami, dispute, 0)
    wait(29m)
    expect ask(ami, dispute).is_empty()
    wait(1m)
    expect ask(ami, dispute) == [0]
  })
}

test "giving a position back as a check neither ends the half hour nor starts it afresh" {
  with_server(() => {
    (ami, dispute) = (enrolled("ami"), opened("root"))
    _ = set_witnesses(dispute, 2)
    expect ask(ami, dispute) == [0]
    give_back(ami, dispute, 0)
    _ = answer(enrolled("bamba"), dispute, 0, verdict("draw"))
    wait(20m)
    expect jobs(dispute) == [(0, true)] and ask(ami, dispute) == [0]
    give_back(ami, dispute, 0)

    _ = withdraw_worker("bamba")
    expect ask(ami, dispute).is_empty() and queued(dispute) == [0]
    wait(10m)
    expect ask(ami, dispute) == [0]
  })
}

test "a position that's given back while a claim is being ranked is passed over for the next" {
  with_server(() => {
    (ami, dispute) = (enrolled("ami"), opened("root"))
    _ = answer(ami, dispute, 0, successors(["x", "y"]))
    expect ask(ami, dispute) == [1]
    wait(30m)
    expect ask_during(ami, dispute, () => give_back(ami, dispute, 1)) == [2]
  })
}
