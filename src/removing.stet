// Lets the chemist remove a fit.
import markup
import server/http { Anyone, NoLimit, Request, Response }
import server/rules
import server/verbs { Verbs }
import ./fit { FitId }
import ./state { database }

pub fn add_routes(edit router: http.Router<()>) {
  router.write("POST /runs/:run/fits/:number/remove", remove)
}

pub fn remove(_: Anyone<NoLimit>, request: Request, run: Int, number: Int) -> Response {
  database.write(request, rules.no_caller(), (state, _) => {
    state.remove_fit(FitId { run, number })
    http.redirect("/runs/{run}")
  })
}

pub fn form(id: FitId) -> Html {
  if id.number == 1 { return "" }
  "<form action='{id.path()}/remove' method='post'><button>Remove fit {id.number}</button></form>"
}
