// Serves warehouse pickers the one photo that best tells a product from the look-alikes shelved
// around it. NOTES.md lists what must always hold, and README.md what checks each of those rules.
import cores
import settings
import system
import server/attachments
import server/auth
import server/config
import server/http
import server/saved_state
import ./bins
import ./confusions
import ./marks
import ./moves
import ./photos
import ./picks
import ./products
import ./reach { reach_from_env }
import ./shot_list
import ./state { database }
import ./uploads
import ./views

const staff_role = 1

// The whole catalog counts as one owner, so the default quota would be far too small.
const catalog_quota = attachments.Options {
  max_bytes_per_owner: system.no_limit,
  max_files_per_owner: 10_000_000,
}

// A scanner may retry after days offline, and an import uses a key for each of its writes.
const store_options = saved_state.Options {
  files: catalog_quota,
  idempotency_key_ttl: 7 * 24h,
  max_idempotency_keys_per_caller: 1_000_000,
}

fn add_routes(edit router: http.Router<Text>) {
  // Only staff can use a route that writes, and a stranger can only ask if the server is up.
  claim before http.Router.adds(_, route, _) { route.entry is :staff or not route.writes }
  claim before http.Router.adds(_, route, _) {
    route.entry is :staff | :credential or route.text == "GET /healthz"
  }

  // Only staff can list the confusions and the shots.
  claim before http.Router.adds(_, route, _) {
    route.entry is :staff or route.text is not "GET /confusions" | "GET /shots"
  }

  products.add_routes(edit router)
  views.add_routes(edit router)
  marks.add_routes(edit router)
  photos.add_routes(edit router)
  uploads.add_routes(edit router)
  bins.add_routes(edit router)
  moves.add_routes(edit router)
  picks.add_routes(edit router)
  confusions.add_routes(edit router)
  shot_list.add_routes(edit router)
  router.health("/healthz", () => true)
}

fn sign_in(
  request: http.SignInRequest,
  staff: config.Tokens,
  pickers: config.Tokens,
) -> auth.SignIn<Text> {
  if auth.verify_token(request.bearer(), staff) is some(verified) {
    return auth.by_proof(verified, staff_role)
  }

  auth.by_token(request.bearer(), pickers)
}

pub fn main() {
  system.private_file_modes()  // so that this machine's other users can't read what it saves
  host = settings.host("HOST") else "127.0.0.1"
  port = settings.port("PORT") else 8080
  staff = config.tokens_from_env("STAFF_TOKENS")
  pickers = config.tokens_from_env("PICKER_TOKENS")
  reach = reach_from_env()
  http_config = http.Config {
    max_body: 65_536,
    staff_role,
    logged_params: ["sku", "other", "id", "bin"],
  }

  // Check the settings first, since opening the data may upgrade it, and that can't be undone.
  http_config.validate(host)
  with saved_state.Store = database.open(store_options), settings.Given = settings.give(reach) {
    uploads.delete_leftovers()
    cores.each(config.core_count(port), _ => {
      http.serve(
        host,
        port,
        http_config,
        request => sign_in(request, staff, pickers),
        http.coded_errors,
        add_routes,
        store: database.upkeep(),
      )
    })
  }
}
