// Runs generated requests on the server and on a plain model, across the end of a month.
import keys
import server/scenarios { Reply }
import ./main { with_server }
import ./scenes {
  Week, ask, challenge, close, decide, feb_1, local, new_account, new_company, new_contract,
  new_operator, new_order, record, rule, send, test_keys, timetable, usual_week,
}

with scenarios
with Keys, keys.KeyChecks = test_keys()

// Each company is ordered these trips, which both leave on 1 February by the calendar, and three
// more on that day that it never runs.
table Trip   | month: Size | day: Str     | scheduled: Str | fine: Int {
  last_night | 0           | "2027-01-31" | "02:50"        | 500
  first_rush | 1           | "2027-02-01" | "08:00"        | 2000
}

const other_fines = [0, 3000]
const week = Week { ..usual_week, sunday: timetable("02:50") }

type Company = Int where 0 <= it <= 1

type Verb =
  | run_whole
  | run_short
  | withdraw
  | challenge
  | uphold
  | dismiss
  | ask
  | retract
  | grant
  | refuse
  | close

type Steps = [(Verb, Company, Trip); 36]

data Known {
  record: (Int, Int)? = none,  // Its id and meters.
  challenge_id: Int? = none,
  is_evidence: Bool = false,
  verdict: Verb? = none,
  has_false_record: Bool = false,
  excuse_id: Int? = none,
  decision: Verb? = none,
}

// Returns the status that the server owes for a step in an open month.
fn Known.status_of(self, verb: Verb) -> Int {
  match verb {
    :run_whole | :run_short => if @record is some((_, meters)) and meters != meters_of(verb) {
      409
    } else {
      200
    }
    :withdraw => if @is_evidence { 409 } else { 204 }
    :challenge => if @challenge_id is none { 201 } else { 409 }
    :uphold | :dismiss => if @verdict is none { 200 } else { 409 }
    :ask => if @excuse_id is none { 201 } else { 409 }
    :retract => if @decision is none { 204 } else { 409 }
    :grant | :refuse => if @decision is none { 200 } else { 409 }
    :close => if @is_unsettled() { 409 } else { 200 }
  }
}

fn Known.is_unsettled(self) -> Bool {
  (@challenge_id is not none and @verdict is none) or (@excuse_id is not none and @decision is none)
}

fn Known.is_repeat(self, verb: Verb) -> Bool {
  verb is :run_whole | :run_short and @record is some((_, meters)) and meters == meters_of(verb)
}

fn meters_of(verb: Verb) -> Int {
  if verb == :run_whole { 10_000 } else { 4000 }
}

fn Known.is_paid(self) -> Bool { @record is not none and @verdict != some(:uphold) }

fn Known.balance(self, trip: Trip) -> Int {
  if @record is some((_, meters)) and @verdict != some(:uphold) {
    meters / 2
  } else {
    @waived(trip) - trip.fine
  }
}

fn Known.waived(self, trip: Trip) -> Int {
  if @decision == some(:grant) and not @has_false_record and not @is_paid() { trip.fine } else { 0 }
}

fn balance_in(statement: Reply, company: Int) -> Int {
  statement.int_at("payments.{company}.payable_centavos")
    - statement.int_at("payments.{company}.uncollected_centavos")
}

test "the server agrees with a plain model of two companies' trips" (steps: Steps) {
  set_time_limit(120s)
  with_server(() => {
    operators = ["0", "1"].map(route => {
      company_id = new_company(route)
      _ = new_order(new_contract(route, company_id), route, "2027-01-31 2027-02-01", week)
      new_operator(route, company_id)
    })

    (rider, auditor) = (new_account("rui", "representative"), new_account("ana", "auditor"))

    var model = [[Known {}; 2]; 2], is_closed = [false; 2]
    for number, (verb, company, trip) in steps {
      // An early closing would leave the other steps nothing to change.
      if verb == :close and number < 21 { continue }

      (operator, month) = (copy operators[company], "2027-0{trip.month + 1}")
      expected = if is_closed[trip.month] and not model[trip.month][company].is_repeat(verb) {
        409
      } else if verb == :close
          and trip == :first_rush
          and model[trip.month].all(each => each.is_paid()) {
        409
      } else if verb == :close {
        max(model[trip.month][0].status_of(verb), model[trip.month][1].status_of(verb))
      } else {
        model[trip.month][company].status_of(verb)
      }

      edit known = model[trip.month][company]
      reply = match verb {
        :run_whole | :run_short => {
          // At night each company has its own vehicle, but at rush hour both report the same one.
          vehicle = if trip == :last_night { "N{company}" } else { "BOTH" }
          departed_at = local(feb_1, trip.scheduled)
          sent =
            record("{company}", vehicle, departed_at, meters: meters_of(verb), reference: trip.name)
          send(operator, [sent])
        }
        :withdraw => operator.delete("/records/{(known.record else continue).0}")
        :challenge => challenge(rider, company + 1, trip.day, trip.scheduled)
        :uphold => {
          false_ids: List<Int> = if known.record is some((id, _)) { [id] } else { [] }
          rule(auditor, known.challenge_id else continue, "upheld", false_ids)
        }
        :dismiss => rule(auditor, known.challenge_id else continue, "dismissed")
        :ask => ask(operator, company + 1, trip.day, "{trip.scheduled} {trip.scheduled}")
        :retract => operator.delete("/excuses/{known.excuse_id else continue}")
        :grant => decide(auditor, known.excuse_id else continue, "granted")
        :refuse => decide(auditor, known.excuse_id else continue, "refused")
        :close => close(auditor, month)
      }

      expect reply.status() == expected
      if expected != 409 {
        match verb {
          :run_whole | :run_short => known.record =
            (operator.get("/records?day={trip.day}").int_at("items.0.id"), meters_of(verb))
          :withdraw => known.record = none
          :challenge => {
            known.challenge_id = reply.int_at("id")
            known.is_evidence = known.record is not none
          }
          :uphold => {
            known.verdict = verb
            known.has_false_record = known.record is not none
            known.is_evidence = known.record is not none
          }
          :dismiss => known.verdict = verb
          :ask => known.excuse_id = reply.int_at("id")
          :retract => known.excuse_id = none
          :grant | :refuse => known.decision = verb
          :close => is_closed[trip.month] = true
        }
      }

      statement = auditor.get("/months/{month}")
      for each_company, owed in model[trip.month] {
        expect balance_in(statement, each_company) == owed.balance(trip) - other_fines[trip.month]
        expect statement.int_at("payments.{each_company}.waived_centavos") == owed.waived(trip)
      }
    }
  })
}
