// The routes by which dispatchers set the smallest delivery.
import json { Json }
import server/http { Request, Response }
import server/verbs { Verbs }
import ./access { Dispatcher, Member }
import ./smallest { Smallest }
import ./state { database }

pub fn add_routes(edit router: http.Router<Text>) {
  router.read("GET /smallest-delivery", show)
  router.write("PUT /smallest-delivery", set)
}

data Setting is Json { liters: Smallest }

fn show(_: Member, request: Request) -> Setting {
  database.read(request, state => Setting { liters: state.smallest_delivery })
}

// What's already booked stays as it is.
fn set(dispatcher: Dispatcher, request: Request, setting: Setting) -> Response {
  database.write(request, dispatcher, (state, _) => {
    state.smallest_delivery = setting.liters
    http.json_of(200, setting)
  })
}
