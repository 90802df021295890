import server/scenarios
import ./bureau { log_in, sign_up, with_server }

with scenarios

test "the admin appoints staff, and nobody appoints themselves" {
  with_server(() => {
    (sana, id) = sign_up("sana")
    expect sana.put("/staff/{id}", `{"role":"statistician"}`).status() == 403
    expect log_in("admin").put("/staff/{id}", `{"role":"statistician"}`).status() == 204
  })
}

test "an appointment needs a member, and districts that suit its role" {
  with_server(() => {
    (admin, id) = (log_in("admin"), sign_up("farid").1)
    expect admin.put("/staff/nobody", `{"role":"statistician"}`).status() == 404
    expect admin.put("/staff/{id}", `{"role":"field"}`).status() == 400
    expect admin.put("/staff/{id}", `{"role":"field","districts":["Okara"]}`).status() == 400
    expect admin.put("/staff/{id}", `{"role":"statistician","districts":["okara"]}`).status() == 400
    expect admin.put("/staff/{id}", `{"role":"field","districts":["okara"]}`).status() == 204
  })
}

test "the list shows each account's posting, until it's ended" {
  with_server(() => {
    (admin, (farid, id)) = (log_in("admin"), sign_up("farid"))
    _ = admin.put("/staff/{id}", `{"role":"field","districts":["okara"]}`)
    expect farid.get("/staff").status() == 403

    second_page = "/staff?limit=1&from={admin.get("/staff?limit=1").text_at("next")}"
    expect admin.get(second_page).text_at("items.0.name") == "farid"
    expect admin.get(second_page).text_at("items.0.role") == "field"

    expect admin.delete("/staff/{id}").status() == 204
    expect admin.get(second_page).json_at("items.0.role") == "null"
    expect admin.delete("/staff/{id}").status() == 404
  })
}

test "a new password ends the old sessions" {
  with_server(() => {
    (farid, _) = sign_up("farid")
    changed =
      farid.post("/password", `{"password":"farid passphrase","new_password":"ripe wheat 27"}`)
    expect changed.status() == 200
    expect farid.post("/logout", "").status() == 401
    expect farid.with_login(changed).post("/logout", "").status() == 204
  })
}
