// Helpers for the tests that run the whole server. It starts on 2027-03-01, at 14:00 in Pakistan.
import server/scenarios { TestClient, anonymous, as_user }
import ./main

pub fn with_server(scene: fn()) {
  scenarios.run(main.main, settings: ["ADMIN_NAME=admin", "ADMIN_PASSWORD=admin passphrase"], scene)
}

pub fn log_in(name: Str) -> TestClient {
  reply = anonymous().post("/login", "name={name}&password={name}+passphrase", :form)
  as_user(name).with_login(reply)
}

// Returns the new member's client and id.
pub fn sign_up(name: Str) -> (TestClient, Text) {
  reply = anonymous().post("/join", "name={name}&password={name}+passphrase", :form)
  (as_user(name).with_login(reply), reply.text_at("id"))
}
