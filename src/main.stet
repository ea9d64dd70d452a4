// Coordinates random testing of a file system on volunteers' machines. NOTES.md lists the rules
// that must always hold.
import cores
import settings
import system
import server/config
import server/http
import server/saved_state
import ./access
import ./builds
import ./candidates
import ./checks
import ./claims
import ./coverage
import ./failures
import ./sequences { are_ascending, are_same }
import ./state { Run, State, database }
import ./trims
import ./upgrade
import ./workers

// Whichever route saves a run for judging, its request is a check's result for that build and that
// candidate. The result reports no failure, and lists exactly the run's branches.
claim before State.add_unjudged(_, build, id, run) inside http.run_route {
  is_in_path("build", build)
    and is_in_path("id", id)
    and any http.has_read<checks.CheckResult>(_, _, sent) returned _ { sent.matches(run) }
}

// A run has exactly the branches that its request listed, as a check's result, a find or a trim.
claim before Run.new(_, branches) inside http.run_route {
  (any http.has_read<checks.CheckResult>(_, _, sent) returned _ {
    are_same(branches, sent.branches)
  })
    or (any http.has_read<claims.Report>(_, _, sent) returned _ {
      any find in sent.finds { are_same(branches, find.branches) }
    })
    or any http.has_read<trims.TrimReport>(_, _, sent) returned _ { sent.lists(branches) }
}

// It has each only once, so a worker can't change what half of them is by repeating some.
claim before Run.new(_, branches) inside http.run_route { are_ascending(branches) }

// No route reads a run's branches, except to drop what's hopeless and to compare a later run.
claim never uses Run.is_overtaken except [checks.is_hopeless]
claim never uses Run.agreement except [checks.admit_if_agreed]

// A change can be refused for what it adds, and a worker may send a refused result again. So a run
// is compared only in a change of its own, which reads it from the store.
claim never uses checks.admit_if_agreed except [checks.judge]
claim never uses checks.judge except [checks.try_to_judge]
claim never uses State.remove_unjudged except [checks.judge]

spec fn is_in_path(name: Str, value: Str) -> Bool {
  any http.has_read<Text>(_, read_name, read_value) returned _ {
    read_name == name and read_value == value
  }
}

fn add_routes(edit router: http.Router<Text>) {
  builds.add_routes(edit router)
  workers.add_routes(edit router)
  candidates.add_routes(edit router)
  checks.add_routes(edit router)
  claims.add_routes(edit router)
  trims.add_routes(edit router)
  coverage.add_routes(edit router)
  failures.add_routes(edit router)
  router.health("/healthz", () => true)
}

fn main() {
  system.private_file_modes()
  host = settings.host("HOST") else "127.0.0.1"
  port = settings.port("PORT") else 8080
  maintainers = config.tokens_from_env("MAINTAINER_TOKENS")
  http_config = http.Config {
    max_body: 65_536,
    staff_role: access.maintainer_role,
    logged_params: ["build", "id"],
  }

  // Check the settings first, since opening the data may upgrade it, and that can't be undone.
  http_config.validate(host)
  with saved_state.Store = database.open() {
    upgrade.complete_standings()
    cores.each(config.core_count(port), _ => {
      http.serve(
        host,
        port,
        http_config,
        request => access.sign_in(maintainers, request),
        http.coded_errors,
        add_routes,
        store: database.upkeep(),
      )
    })
  }
}
