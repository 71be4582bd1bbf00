// These tests run the real server on a simulated network, disk and clock.
import json
import server/access_test { Customer }
import server/request_search
import server/scenarios { Reply, TestClient, anonymous, as_user }

with scenarios

fn with_server(scene: fn()) { scenarios.run(main, scene) }

data Person { id: Text, client: TestClient }

fn enter(path: Str, name: Str) -> Person {
  reply = anonymous().post(path, "name={name}&password={name}+password", :form)
  Person { id: reply.text_at("id"), client: as_user(name).with_login(reply) }
}

fn sign_up(name: Str) -> Person { enter("/join", name) }

fn log_in(name: Str) -> Person { enter("/login", name) }

fn Person.post_game(self, title: Str, prices: Str) -> Reply {
  @client.post("/games", "\{\"title\":{json.quote(title)},\"prices\":{prices}}")
}

test "a developer adds a game with its regional prices" {
  with_server(() => {
    ann = sign_up("ann")
    game = ann.post_game("Moss", `{"USD":999,"JPY":1200}`)
    expect game.status() == 201
    expect game.text_at("developer") == ann.id
    expect game.int_at("prices.JPY") == 1200
  })
}

test "a game needs a title, and whole prices in real-looking currencies" {
  with_server(() => {
    ann = sign_up("ann")
    expect ann.post_game(" ", `{"USD":1}`).status() == 400
    for prices in [`{}`, `{"usd":1}`, `{"USD":-1}`, `{"USD":9.99}`, `{"USD":1000000001}`] {
      expect ann.post_game("Moss", prices).status() == 400
    }
  })
}

// One developer, for the tests below, which find each route by themselves.
fn set_up_customer(name: Str) -> Customer {
  (owner, spare) = (sign_up(name), log_in(name).client)
  expect owner.post_game("{name} game", `{"USD":1000}`).status() == 201
  Customer { people: [owner.client], leavers: [(spare, spare.new_request("POST", "/logout", ""))] }
}

test "each route keeps developers apart" {
  set_time_limit(5m)
  access_test.run(with_server, set_up_customer)
}

test "no sequence of requests breaks a rule" (seed: request_search.Seed) {
  request_search.run(with_server, seed, set_up_customer)
}
