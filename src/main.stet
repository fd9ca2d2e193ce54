// Puzzle Tile Workshop: a server where leads define tile behavior as rewrite rules, and every
// stored level's solution is replayed when those change. NOTES.md lists the rules that must always
// hold.
import cores
import settings
import system
import server/auth
import server/config
import server/http
import server/members
import server/saved_state
import ./access { Role }
import ./accounts
import ./level_lists
import ./level_replays
import ./levels
import ./repeats { KeysInUse }
import ./replay
import ./report
import ./restoring
import ./rule_changes
import ./search_slots { SearchSlots }
import ./solver
import ./solving
import ./state { database }
import ./turns { Turns }
import ./upgrade
import ./views

// A reply gets a level's verdict only from these, which each claim that it's the right one.
claim never uses views.VerdictView.new except [
  views.stored_level,
  level_lists.stored_page,
  level_lists.deleted_page,
  level_replays.stored_replay,
  report.Report.new,
]

// No route can replace the rules without the check that its lead has seen the current ones.
claim never uses state.State.publish except [rule_changes.adopt]

// A replay may take many seconds, so no request does one in a change to the store. That would hold
// up every other writer, and be stopped for its CPU time.
claim before replay.play inside saved_state.Database.read,
    http.Request.compute,
    upgrade.replay_if_new_build {
  true
}

// Nor does a search hold up a save. It's never in a change, and only a few run at once.
claim before solver.search inside saved_state.Database.read, http.Request.compute { true }
claim before solver.search inside search_slots.in_slot { true }

// A repeat never waits for a turn, a replay or a search. The other functions here are for requests
// that save nothing, and for startup.
claim before turns.in_turn inside repeats.unless_repeat { true }

claim before replay.play inside repeats.unless_repeat,
    level_lists.list,
    level_replays.show_replay,
    rule_changes.preview,
    upgrade.replay_if_new_build {
  true
}

claim before search_slots.in_slot inside repeats.unless_repeat,
    solving.solve_grid,
    solving.solve_level,
    rule_changes.preview {
  true
}

// Nothing is served while the verdicts may be another build's.
claim before http.serve { upgrade.replay_if_new_build returned _ }

fn add_routes(edit router: http.Router<Text>) {
  accounts.add_routes(edit router)
  rule_changes.add_routes(edit router)
  levels.add_routes(edit router)
  level_lists.add_routes(edit router)
  level_replays.add_routes(edit router)
  restoring.add_routes(edit router)
  solving.add_routes(edit router)
  router.health("/healthz", () => true)
}

fn sign_in(request: http.SignInRequest) -> auth.SignIn<Text> {
  members.identify_caller(request, database.members())
}

fn main() {
  system.private_file_modes()  // so that this machine's other users can't read what it saves
  host = settings.host("HOST") else "127.0.0.1"
  port = settings.port("PORT") else 8080
  http_config = http.Config {
    max_body: 256 << 10,
    staff_role: Role.lead.rank,
    logged_params: ["id"],
  }

  // Check the settings first, since opening the data may upgrade it, and that can't be undone.
  http_config.validate(host)
  with saved_state.Store = database.open(),
      Turns = turns.new(),
      SearchSlots = search_slots.new(),
      KeysInUse = repeats.KeyLocks.new() {
    upgrade.replay_if_new_build()
    members.add_admin_from_env("ADMIN_NAME", "ADMIN_PASSWORD", database, Role.admin.rank)
    cores.each(config.core_count(port), _ => {
      http.serve(
        host,
        port,
        http_config,
        sign_in,
        http.coded_errors,
        add_routes,
        store: database.upkeep(),
      )
    })
  }
}
