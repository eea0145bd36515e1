// Steps that the tests of the routes share. They run the real server on a simulated network, disk
// and clock, which starts on 2027-03-01 just after 09:00 UTC.
import json
import server/scenarios { TestClient, anonymous, as_user }
import ./main

pub fn with_server(scene: fn()) {
  scenarios.run(main.main, settings: ["ADMIN_NAME=boss", "ADMIN_PASSWORD=boss password"], scene)
}

pub fn sign_up(name: Str) -> TestClient {
  as_user(name).with_login(anonymous().post("/join", "name={name}&password={name}+password", :form))
}

pub fn log_in(name: Str) -> TestClient {
  as_user(name)
    .with_login(anonymous().post("/login", "name={name}&password={name}+password", :form))
}

pub fn add_market(admin: TestClient, market: Str, nearby: List<Text> = []) {
  form = json.object().put("name", "The {market} market").put("nearby", nearby).finish()
  expect admin.put("/markets/{market}", form).status() == 200
}

pub fn list_maize(admin: TestClient, market: Str) {
  form = `{"measures":{"kg":1,"tin":18,"sack":90}}`
  expect admin.put("/markets/{market}/products/maize", form).status() == 200
}

pub fn add_trader(admin: TestClient, name: Str, markets: [Str]) -> TestClient {
  trader = sign_up(name)
  for market in markets {
    expect admin.put("/markets/{market}/traders/{name}", "").status() == 204
  }

  trader
}
