// A service that works out crops for product photos, and serves those that an art director has
// released. NOTES.md lists the rules that must always hold, and README.md says what checks them.
import cores
import settings
import system
import server/config
import server/http
import server/saved_state
import ./access
import ./draft_routes
import ./product_routes
import ./release_routes
import ./shape_routes
import ./state { database }

// Only the storefront's route is open to scripts on other sites.
claim never uses http.Router.any_origin except [release_routes.add_cross_site_routes]

fn add_routes(edit router: http.Router<Text>) {
  product_routes.add_routes(edit router)
  draft_routes.add_routes(edit router)
  release_routes.add_routes(edit router)
  shape_routes.add_routes(edit router)
  router.health("/healthz", () => true)
}

fn main() {
  system.private_file_modes()
  host = settings.host("HOST") else "127.0.0.1"
  port = settings.port("PORT") else 8080
  roster = access.roster_from_env()
  http_config = http.Config {
    max_body: 65_536,
    staff_role: access.director_role,
    logged_params: ["product", "color", "name"],
  }

  // Check the settings first, since opening the data may upgrade it, and that can't be undone.
  http_config.validate(host)
  with saved_state.Store = database.open() {
    cores.each(config.core_count(port), _ => {
      http.serve(
        host,
        port,
        http_config,
        request => roster.sign_in(request),
        http.coded_errors,
        add_routes,
        store: database.upkeep(),
      )
    })
  }
}
