import server/scenarios
import ./bureau { log_in, sign_up, with_server }

with scenarios

test "the admin appoints staff, and nobody appoints themselves" {
  with_server(() => {
    (sana, id) = sign_up("sana")
    expect sana.put("/staff/{id}", `{"role":"statistician"}`).status() == 403
    expect log_in("admin").put("/staff/{id}", `{"role":"statistician"}`).status() == 204
  })
}

test "an appointment needs a member, and districts that suit its role" {
  with_server(() => {
    (admin, id) = (log_in("admin"), sign_up("farid").1)
    expect admin.put("/staff/nobody", `{"role":"statistician"}`).status() == 404
    expect admin.put("/staff/{id}", `{"role":"field"}`).status() == 400
    expect admin.put("/staff/{id}", `{"role":"field","districts":["Okara"]}`).status() == 400
    expect admin.put("/staff/{id}", `{"role":"statistician","districts":["okara"]}`).status() == 400
    expect admin.put("/staff/{id}", `{"role":"field","districts":["okara"]}`).status() == 204
  })
}
