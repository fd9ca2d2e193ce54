// The routes for reading and changing the rules.
import error
import json { Json }
import server/http { Request, Response }
import server/saved_state
import server/verbs { Verbs }
import ./access { Author, Lead }
import ./flag { Flag }
import ./prepared { Trial }
import ./repeats { unless_repeat }
import ./report { Report }
import ./ruleset { Ruleset }
import ./search_slots { in_slot }
import ./solver { BoardLimit, default_board_limit }
import ./state { database, State }
import ./turns

pub fn add_routes(edit router: http.Router<Text>) {
  router.read("GET /rules", show)

  // These replay every level twice. With all of the sizes at their limits, that takes minutes,
  // a proposal is 330 KB of JSON, and writing a report's 58 MB takes half a second.
  router.with(http.Options { time_limit: 10m, max_body: 1 << 20, cpu: 5s }, group => {
    group.with(http.Options { memory: solver.max_memory }, searching => {
      // allow(mass-assignment): nothing is saved.
      searching.read("POST /rules/preview", preview)
    })

    // allow(mass-assignment): a lead is meant to set every field of the ruleset.
    group.write("PUT /rules", publish)
  })
}

data Published is Json { version: Int, ruleset: Ruleset }

fn show(_: Author) -> Published {
  state = database.state()
  Published { version: state.version, ruleset: state.ruleset }
}

// `version` is the one that the lead started from, so an edited reply to GET /rules is a Proposal.
data Proposal is Json { version: Int, ruleset: Ruleset }

fn Proposal.validate(self) {
  if @ruleset.mistake() is some(mistake) {
    fail error.with_field(error.bad_request("{mistake.problem}"), "ruleset.{mistake.field}")
  }
}

fn Proposal.check_based_on(self, current_version: Int) {
  if @version != current_version {
    fail error.conflict("the rules are now at version {current_version}", code: "stale_version")
  }
}

// `version` is the one that's now in force.
data Answer is Json { version: Int, report: Report }

data Searching is http.Query {
  search: Flag = flag.off,
  board_limit: BoardLimit = default_board_limit,
}

fn preview(_: Lead, request: Request, searching: Searching, proposal: Proposal) -> Answer {
  claim never uses saved_state.Store except [saved_state.Database.read]

  proposal.validate()
  if not searching.search.is_on {
    return database.read(request, state => foresee(state, proposal).answer)
  }

  // Nobody waits for a slot for a proposal that can't go ahead.
  database.read(request, state => proposal.check_based_on(state.version))
  in_slot(() => {
    database.read(request, state => foresee_and_search(state, proposal, searching.board_limit))
  })
}

// A preview's answer, and the replays that it came from, which its searches also need.
data Forecast { answer: Answer, trial: Trial }

fn foresee(state: State, proposal: Proposal) -> Forecast {
  claim before State.try_rules { state.version == proposal.version }
  claim succeeds == (proposal.version == state.version)
  claim if succeeds {
    result.answer.version == state.version
      and result.answer.report.is_exact(state, proposal.ruleset)
      and result.trial.proposed == proposal.ruleset
  }

  proposal.check_based_on(state.version)
  trial = state.try_rules(proposal.ruleset)
  answer = Answer { version: state.version, report: Report(state, trial) }
  Forecast { answer, trial }
}

fn foresee_and_search(state: State, proposal: Proposal, limit: BoardLimit) -> Answer {
  claim before State.try_rules { state.version == proposal.version }
  claim succeeds == (proposal.version == state.version)
  claim if succeeds {
    result.version == state.version
      and result.report.is_exact(state, proposal.ruleset)
      and result.report.has_searches(state, proposal.ruleset, limit)
  }

  var forecast = foresee(state, proposal)
  forecast.answer.report.add_searches(state, forecast.trial, limit)
  forecast.answer
}

fn publish(lead: Lead, request: Request, proposal: Proposal) -> Response {
  // Nobody waits for the replays of a proposal that can't go ahead.
  claim before State.try_rules(state, _, _) { state.version == proposal.version }
  claim never uses solver.search

  proposal.validate()
  unless_repeat(request, http.caller_of_staff(lead), () => {
    first_pass = database.read(request, state => {
      proposal.check_based_on(state.version)
      Frozen.of(state.try_rules(proposal.ruleset))
    })

    turns.in_turn(() => {
      // Authors may have saved levels meanwhile. They now wait, or this might never catch up.
      trial = database.read(request, state => {
        proposal.check_based_on(state.version)
        Frozen.of(state.try_rules(proposal.ruleset, earlier: first_pass.value))
      })

      database.write(request, lead, (state, _) => {
        http.json_of(200, adopt(edit state, proposal, trial))
      })
    })
  })
}

// main.stet makes this the only way to change the rules.
fn adopt(edit state: State, proposal: Proposal, trial: Trial) -> Answer {
  require trial.proposed == proposal.ruleset

  // It goes ahead just when the lead started from the rules that are now in force.
  claim succeeds == (proposal.version == (old state).version)
  claim if fails { identical(state, old state) }
  claim if succeeds {
    state.ruleset == proposal.ruleset
      and state.version == proposal.version + 1
      and state.is_up_to_date()
      and state.has_levels_of(old state)
      and result.version == state.version
      and result.report.is_exact(old state, proposal.ruleset)
  }

  proposal.check_based_on(state.version)
  report = Report(state, trial)
  state.publish(trial)
  Answer { version: state.version, report }
}
