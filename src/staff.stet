// The admin's routes for appointing staff. An account can do nothing until it has a posting.
import error
import json { Json }
import server/http { Request, Response, Staff }
import server/verbs { Verbs }
import ./code { Code }
import ./state { database, Posting, Role }

pub fn add_routes(edit router: http.Router<Text>) { router.write("PUT /staff/:id", appoint) }

data Appointment is Json { role: Role, districts: List<Code> = [] }

fn appoint(admin: Staff<Text>, request: Request, id: Str, appointment: Appointment) -> Response {
  Appointment { role, districts } = appointment
  error.check(
    districts.is_empty() == (role is :statistician),
    "Field staff and supervisors need districts, and a statistician has none.",
  )

  database.write(request, admin, (state, tx) => {
    _ = error.found(tx.members.get(id))
    state.postings.put(id, Posting { role, districts })
    tx.withhold_stored_responses(id)
    http.empty(204)
  })
}
