// No month is closed that pays for one vehicle on two trips at once.
import json
import keys
import tasks
import server/scenarios { Reply, TestClient }
import ./main { with_server }
import ./scenes {
  ask, challenge, close, dec_1, dec_2, decide, local, new_account, new_company, new_contract,
  new_operator, new_order, record, rule, send, set_clock, test_keys, weekdays,
}
import ./shown_days { view }

with scenarios
with Keys, keys.KeyChecks = test_keys()

// Returns the operator of a new company, which has one order.
fn operator_of(route: Str, departures: Str) -> TestClient {
  company_id = new_company(route)
  _ = new_order(new_contract(route, company_id), route, dec_1, weekdays(departures))
  new_operator(route, company_id)
}

fn is_clash(reply: Reply, first: Int, second: Int) -> Bool {
  reply.status() == 409
    and reply.text_at("code") == "vehicle_clash"
    and reply.contains("Records {first} and {second} ")
}

fn pays_only_the_first(closed: Reply) -> Bool {
  closed.text_at("status") == "closed"
    and closed.int_at("payments.0.payable_centavos") == 5000
    and closed.int_at("payments.1.payable_centavos") == 0
    and closed.int_at("payments.1.uncollected_centavos") == 500
}

test "a month stays open while two companies would be paid for one vehicle at one time" {
  with_server(() => {
    (first, second) = (operator_of("A", "12:00"), operator_of("B", "12:00"))
    ana = new_account("ana", "auditor")
    expect send(first, [record("A", "RIO2A18", local(dec_1, "12:00"))]).int_at("added") == 1
    expect send(second, [record("B", "RIO2A18", local(dec_1, "12:00"))]).int_at("added") == 1
    expect is_clash(close(ana, "2026-12"), 1, 2)
    draft = ana.get("/months/2026-12")
    expect draft.text_at("status") == "open"
    expect [0, 1].map(i => draft.int_at("payments.{i}.payable_centavos")) == [5000, 5000]

    expect second.delete("/records/2").status() == 204
    expect pays_only_the_first(close(ana, "2026-12"))
  })
}

test "a record that satisfies no trip clashes with none" {
  with_server(() => {
    _ = send(operator_of("A", "12:00"), [record("A", "RIO2A18", local(dec_1, "12:00"))])
    expect send(operator_of("B", "12:00"), [record("B", "RIO2A18", local(dec_1, "12:20"))]).status()
      == 200
    expect pays_only_the_first(close(new_account("ana", "auditor"), "2026-12"))
  })
}

test "a clash is the last reason to refuse a closing, and striking either record clears it" {
  with_server(() => {
    for route in ["A", "B"] {
      _ = send(operator_of(route, "12:00"), [record(route, "RIO2A18", local(dec_1, "12:00"))])
    }

    (ana, id) = (new_account("ana", "auditor"), each(1, 2))
    _ = challenge(new_account("rui", "representative"), id, dec_1, "12:00")
    set_clock("2027-01-04T02:59:59-03:00")
    expect close(ana, "2026-12").text_at("code") == "grace_period"
    set_clock("2027-01-04T03:00:00-03:00")
    expect close(ana, "2026-12").text_at("code") == "open_challenges"
    _ = rule(ana, 1, "upheld", [id])
    expect close(ana, "2026-12").status() == 200
  })
}

test "an auditor clears a clash alone, and a grant doesn't spare the false record's trip" {
  with_server(() => {
    (first, second) = (operator_of("A", "12:00"), operator_of("B", "12:00"))
    ana = new_account("ana", "auditor")
    _ = send(first, [record("A", "RIO2A18", local(dec_1, "12:00"))])
    _ = send(second, [record("B", "RIO2A18", local(dec_1, "12:00"))])
    _ = ask(second, 2, dec_1, "12:00 12:00")
    expect close(ana, "2026-12").text_at("code") == "open_excuses"
      and decide(ana, 1, "granted").status() == 200
    refused = close(ana, "2026-12")
    expect is_clash(refused, 1, 2)
    for id in [1, 2] {
      expect refused.contains("record {id} on order {id}'s 12:00 of 2026-12-01")
    }

    _ = rule(ana, challenge(ana, 2, dec_1, "12:00").int_at("id"), "upheld", [2])
    closed = close(ana, "2026-12")
    expect pays_only_the_first(closed) and closed.int_at("payments.1.waived_centavos") == 0
  })
}

test "a clash names the service day and scheduled time of each trip, and not when its bus left" {
  with_server(() => {
    (first, second) = (operator_of("A", "12:00 02:50"), operator_of("B", "12:00"))
    _ = new_order(2, "C", dec_2)
    _ = send(second, [record("C", "RIO2A18", local(dec_2, "08:04"))])
    _ = send(first, [record("A", "V1", local(dec_1, "12:00"))])
    _ = send(first, [record("A", "RIO2A18", local(dec_2, "02:53"), takes: 6h)])
    expect close(new_account("ana", "auditor"), "2026-12").text_at("error")
      == "Records 3 and 1 have one vehicle on two trips at once: "
        + "record 3 on order 1's 02:50 of 2026-12-01, and record 1 on order 3's 08:00 of 2026-12-02."
  })
}

test "trips of two service days can clash, but not if one leaves as the other arrives" {
  with_server(() => {
    overlap = each(0s, 1us)
    (first, second) = (operator_of("A", "02:50"), operator_of("B", "12:00"))
    _ = new_order(2, "C", dec_2)
    (night, morning) = (local(dec_2, "02:50"), local(dec_2, "07:30"))
    _ = send(second, [record("C", "RIO2A18", morning)])
    _ = send(first, [record("A", "RIO2A18", night, takes: morning - night + overlap)])
    reply = close(new_account("ana", "auditor"), "2026-12")
    expect if overlap == 0s { reply.status() == 200 } else { is_clash(reply, 2, 1) }
  })
}

test "a clashing upload that races a closing either stops it or is refused" {
  set_time_limit(120s)
  with_server(() => {
    _ = send(operator_of("A", "12:00"), [record("A", "RIO2A18", local(dec_1, "12:00"))])
    (second, ana) = (operator_of("B", "12:00"), new_account("ana", "auditor"))
    replies = simulate(only: [], () => tasks.map_index(2, i => {
      if i == 0 {
        close(ana, "2026-12")
      } else {
        send(second, [record("B", "RIO2A18", local(dec_1, "12:00"))])
      }
    }))

    if replies[1].status() == 200 {
      expect is_clash(replies[0], 1, 2)
    } else {
      expect pays_only_the_first(replies[0]) and replies[1].text_at("code") == "month_closed"
    }
  })
}

// ## Drawn days

type OneOfTwo = Int where 0 <= it <= 1

// Times are in steps of ten minutes from noon, so that they often touch or tie.
type Steps = Int where 0 <= it <= 6

data Bus { company: OneOfTwo, vehicle: OneOfTwo, leaves: Steps, more_steps: Steps }

fn Bus.is_out_during(self, step: Int) -> Bool { @leaves <= step <= @leaves + @more_steps }

// Returns each pair of paid records, by their ids, whose vehicle is out for both during some step.
fn clashes(buses: Map<Int, Bus>) -> List<(Int, Int)> {
  unpaid = [1, 2].flat_map(
    order => json.decode<List<Int>>(view(order, dec_1).json_at("unmatched_record_ids"))
  )
  var pairs = List<(Int, Int)>()
  for id, bus in buses {
    for other_id, other in buses {
      if id == other_id or bus.vehicle != other.vehicle or unpaid.has(id) or unpaid.has(other_id) {
        continue
      }

      for step in 0..=12 {
        if bus.is_out_during(step) and other.is_out_during(step) {
          pairs.push_unique((id, other_id))
        }
      }
    }
  }

  pairs
}

test "a month closes exactly when no vehicle is paid for twice at once" (drawn: [Bus; 10]) {
  set_time_limit(120s)
  with_server(() => {
    operators = ["0", "1"].map(route => operator_of(route, "12:00 12:20 12:40"))
    ana = new_account("ana", "auditor")
    var buses = Map<Int, Bus>()
    for bus in drawn {
      departed_at = local(dec_1, "12:00") + 10m * bus.leaves
      sent = record("{bus.company}", "V{bus.vehicle}", departed_at, 10m * (bus.more_steps + 1))

      // One that overlaps another of its own company's isn't added.
      if send(operators[bus.company], [sent]).contains(`"added":1`) {
        buses[ana.get("/records").int_at("items.{buses.size}.id")] = bus
      }
    }

    // A withdrawal may let a spare bus take the trip, and that can clash in its turn.
    loop {
      pairs = clashes(buses)
      (id, _) = pairs.first() else break
      refused = close(ana, "2026-12")
      expect pairs.any(((first, second)) => is_clash(refused, first, second))
      bus = buses.swap_remove(id) else panic("it was sent")
      expect operators[bus.company].delete("/records/{id}").status() == 204
    }

    expect close(ana, "2026-12").status() == 200
  })
}
