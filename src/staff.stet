// The admin's routes for appointing staff. An account can do nothing until it has a posting.
import error
import json { Json }
import server/http { Request, Response, Staff }
import server/verbs { Verbs }
import ./code { Code }
import ./paging { Page }
import ./state { database, Posting, Role }

pub fn add_routes(edit router: http.Router<Text>) {
  router.read("GET /staff", list)
  router.write("PUT /staff/:id", appoint)
  router.write("DELETE /staff/:id", dismiss)
}

data MemberView { id: Text, name: Text, role: Role?, districts: List<Code> }
MemberView is Json { writes_null = true }

// Lists every account, including those that are waiting for a posting.
fn list(_: Staff<Text>, request: Request, wanted: paging.Wanted) -> Page<MemberView> {
  accounts = database.members().list(wanted.from, wanted.limit)
  database.read(request, state => {
    items = accounts.items.map(member => {
      posting = state.postings.get(member.id)
      MemberView {
        id: member.id,
        name: member.name,
        role: posting?.role,
        districts: posting?.districts else [],
      }
    })

    Page { items, next: accounts.next }
  })
}

data Appointment is Json { role: Role, districts: List<Code> = [] }

fn appoint(admin: Staff<Text>, request: Request, id: Str, appointment: Appointment) -> Response {
  Appointment { role, districts } = appointment
  error.check(
    districts.is_empty() == (role is :statistician),
    "Field staff and supervisors need districts, and a statistician has none.",
  )

  database.write(request, admin, (state, tx) => {
    _ = error.found(tx.members.get(id))
    state.postings.put(id, Posting { role, districts })
    tx.withhold_stored_responses(id)
    http.empty(204)
  })
}

fn dismiss(admin: Staff<Text>, request: Request, id: Str) -> Response {
  database.write(request, admin, (state, tx) => {
    _ = error.found(state.postings.get(id))
    state.postings.remove(id)
    tx.withhold_stored_responses(id)
    http.empty(204)
  })
}
