// The routes for reading and changing the rules.
import error
import json { Json }
import server/http { Request, Response }
import server/verbs { Verbs }
import ./access { Author, Lead }
import ./report { Report }
import ./ruleset { Ruleset }
import ./state { database }

pub fn add_routes(edit router: http.Router<Text>) {
  router.read("GET /rules", show)

  // These replay every level twice. With all of the sizes at their limits, that takes minutes.
  router.with(http.Options { time_limit: 10m }, group => {
    // allow(mass-assignment): nothing is saved.
    group.read("POST /rules/preview", preview)

    // allow(mass-assignment): a lead is meant to set every field of the ruleset.
    group.write("PUT /rules", publish)
  })
}

data Published is Json { version: Int, ruleset: Ruleset }

fn show(_: Author) -> Published {
  state = database.state()
  Published { version: state.version, ruleset: state.ruleset }
}

// `version` is the one that the lead started from, so an edited reply to GET /rules is a Proposal.
data Proposal is Json { version: Int, ruleset: Ruleset }

fn Proposal.validate(self) {
  if @ruleset.mistake() is some(mistake) {
    fail error.with_field(error.bad_request("{mistake.problem}"), "ruleset.{mistake.field}")
  }
}

fn Proposal.check_based_on(self, current_version: Int) {
  if @version != current_version {
    fail error.conflict("the rules are now at version {current_version}", code: "stale_version")
  }
}

// `version` is the one that's now in force.
data Answer is Json { version: Int, report: Report }

fn preview(_: Lead, request: Request, proposal: Proposal) -> Answer {
  proposal.validate()
  database.read(request, state => {
    proposal.check_based_on(state.version)
    Answer { version: state.version, report: Report(state, state.try_rules(proposal.ruleset)) }
  })
}

fn publish(lead: Lead, request: Request, proposal: Proposal) -> Response {
  proposal.validate()

  first_pass = database.read(request, state => Frozen.of(state.try_rules(proposal.ruleset)))

  // Authors may have saved many levels meanwhile. Catching up leaves few for the write to replay.
  trial = database.read(request, state => Frozen.of(state.complete(first_pass.value)))
  database.write(request, lead, (state, _) => {
    // This is checked only here, so that a retry with the same idempotency key gets its first
    // reply.
    proposal.check_based_on(state.version)
    report = Report(state, trial)
    state.publish(trial)
    http.json_of(200, Answer { version: state.version, report })
  })
}
