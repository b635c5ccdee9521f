// Asking to leave, and canceling.
import error
import json { Json }
import settings
import server/account
import server/http { Created, Reply, Request, Response, SignedIn }
import server/members
import server/verbs { Verbs }
import ./state { database, Departure, State }

// Other members choose how many disputes there are to discard, and mustn't be able to make that
// take too long to be allowed.
pub const discards_disputes = http.Options { cpu: 60s, memory: 4 << 30 }

pub fn add_routes(edit router: http.Router<Text>) {
  router.with(members.slow, group => group.write("POST /departure", leave))
  router.read("GET /departure", show)
  router.with(discards_disputes, group => group.write("DELETE /departure", cancel))
}

pub data GracePeriod { length: Duration }

pub fn grace_period_setting() -> GracePeriod {
  length = settings.duration("GRACE_PERIOD") else (24h * 14)
  if not 1s <= length <= 24h * 3650 {
    fail settings.invalid("GRACE_PERIOD", "it has to be from a second to ten years")
  }

  GracePeriod { length }
}

data Confirmation is Json { password: account.Password }
data DepartureView is Json { grace_ends: Moment }

// This takes the password, so that a stolen session can't erase someone.
fn leave(caller: SignedIn<Text>, request: Request, confirmation: Confirmation) -> Response {
  members.confirm_password(request, caller, confirmation.password, database)
  grace = settings.Given<GracePeriod>.get().length
  database.write(request, caller, (state, tx) => {
    if state.is_away(tx.user_id) {
      fail error.conflict("you're already leaving", code: "leaving")
    }

    tx.allow_when_full()
    grace_ends = tx.now + grace
    state.departures.insert(tx.user_id, Departure { grace_ends })
    Created(DepartureView { grace_ends }).respond()
  })
}

fn show(caller: SignedIn<Text>) -> DepartureView {
  departure = error.found(database.state().departures.get(caller.id))
  DepartureView { grace_ends: departure.grace_ends }
}

fn cancel(caller: SignedIn<Text>, request: Request) -> Response {
  database.write(request, caller, (state, tx) => {
    tx.allow_when_full()
    withdraw(edit state, tx.user_id, tx.now)
    http.empty(204)
  })
}

pub fn withdraw(edit state: State, member: Str, now: Moment) {
  claim succeeds
    == ((old state).departures.row(member) is some(was)
      and was.stage is :grace
      and now < was.grace_ends)
  claim if succeeds { not state.is_away(member) }
  claim if succeeds {
    every id: Int {
      every at: Int { state.verdicts.row((member, id, at)) is none }
    }
  }

  // The verdicts about anyone else who is leaving stay as they were.
  claim every key: (Text, Int, Int) {
    key.0 == member or state.verdicts.row(key) == (old state).verdicts.row(key)
  }

  // So do their records, and this member's is gone.
  claim if succeeds {
    every key: (Text, Int) {
      state.records.row(key) == if key.0 == member { none } else { (old state).records.row(key) }
    }
  }

  // So do the claims and objections, and none is left about this member.
  claim state.disputes.has_same_origin((old state).disputes)
  claim if succeeds {
    every id: Int {
      state.disputes_in(id).is_all_but((old state).disputes_in(id), member)
    }
  }

  claim if fails { identical(state, old state) }
  claim identical(state, State {
    ..old state,
    departures: state.departures,
    verdicts: state.verdicts,
    records: state.records,
    disputes: state.disputes,
  })

  claim state.departures.differs_only_at(old state.departures, member)

  departure = error.found(state.departures.get(member))
  if not departure.can_cancel(now) {
    fail error.conflict("the grace period is over", code: "too_late")
  }

  state.departures.remove(member)
  _ = state.verdicts.remove_range(:under(member))
  _ = state.records.remove_range(:under(member))
  discard_disputes(edit state, member)
}

fn discard_disputes(edit state: State, member: Str) {
  claim identical(state, State { ..old state, disputes: state.disputes })
  claim state.disputes.has_same_origin((old state).disputes)
  claim every id: Int {
    state.disputes_in(id).is_all_but((old state).disputes_in(id), member)
  }

  ids = state.disputes.all_with_key(it => it.party, member).keys()
  for done, id in ids {
    invariant every other: Int {
      state.disputes_in(other).is_all_but((old state).disputes_in(other), member)
        or (ids[done..].has(other)
          and identical(state.disputes.row(other), (old state).disputes.row(other)))
    }

    state.set_disputes(id, state.disputes_in(id).without(member))
  }
}
