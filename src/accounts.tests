import json
import tasks
import server/scenarios {
  Reply, TestClient, anonymous, as_user, checkpoint, kill, program_is_running, set_disk_fault,
  start,
}
import ./main
import ./scenes { add_trader, open_markets, sell, sign_up, with_server }

with scenarios

fn try_login(name: Str, password: Str) -> Reply {
  anonymous().post("/login", json.object().put("name", name).put("password", password).finish())
}

fn change(client: TestClient, from: Str, to: Str) -> Reply {
  client.post("/password", json.object().put("old_password", from).put("new_password", to).finish())
}

test "a new password shuts out the old one and every earlier token, and nothing else changes" {
  with_server(() => {
    admin = open_markets()
    (ann, bo) = (add_trader(admin, "ann", ["town"]), add_trader(admin, "bo", ["town"]))
    spare = scenes.log_in("ann")
    id = sell(ann, "town", 3_000).text_at("id")

    reply = change(ann, "ann password", "a better password")
    expect reply.status() == 200 and not reply.text_at("token").is_empty()
    if each(false, true) {
      kill()
      start([])
    }

    for earlier in [ann, spare] { expect earlier.get("/reports").status() == 401 }
    expect try_login("ann", "ann password").status() == 401
    expect try_login("ann", "a better password").status() == 200

    renewed = as_user("ann").with_login(reply)
    expect renewed.get("/reports").text_at("items.0.id") == id
    for trader in [renewed, bo] { _ = sell(trader, "town", 3_000) }
  })
}

test "a wrong old password, or a new one that joining refuses, changes nothing" {
  with_server(() => {
    (ann, spare) = (sign_up("ann"), scenes.log_in("ann"))
    expect change(anonymous(), "ann password", "a better password").status() == 401
    expect change(ann, "a wrong password", "a better password").status() == 403
    expect ann.post("/password", `{"new_password":"a better password"}`).status() == 400
    for bad in ["abc", "", "password", "a".repeat(4_097)] {
      form = json.object().put("name", "bo").put("password", bad).finish()
      expect anonymous().post("/join", form).status() == 400
      expect change(ann, "ann password", bad).status() == 400
    }

    for client in [ann, spare] { expect client.get("/reports").status() == 200 }
    expect try_login("ann", "ann password").status() == 200
  })
}

test "an admin keeps their role, and ADMIN_PASSWORD doesn't bring the old password back" {
  with_server(() => {
    admin = as_user("boss")
      .with_login(change(scenes.log_in("boss"), "boss password", "a better password"))
    start([])
    expect try_login("boss", "boss password").status() == 401
    expect admin.put("/markets/town", `{"name":"Town"}`).status() == 200
  })
}

test "a thief who logs in while the password is changed keeps no token" {
  set_time_limit(5m)
  with_server(() => {
    ann = sign_up("ann")
    replies = simulate(only: [], () => tasks.map_index(2, i => {
      if i == 0 {
        change(ann, "ann password", "a better password")
      } else {
        try_login("ann", "ann password")
      }
    }))

    expect replies[0].status() == 200
    expect replies[1].status() == 401
      or as_user("thief").with_login(replies[1]).get("/reports").status() == 401
  })
}

test "of two changes of password that race, just one holds" {
  set_time_limit(5m)
  with_server(() => {
    clients = [sign_up("ann"), scenes.log_in("ann")]
    statuses = simulate(only: [], () => {
      tasks.map_index(2, i => change(clients[i], "ann password", "new password {i}").status())
    })

    expect statuses.count(status => status == 200) == 1
    for i, status in statuses {
      expect try_login("ann", "new password {i}").status() == if status == 200 { 200 } else { 401 }
    }
  })
}

fn set_up_town(client: TestClient) -> Int {
  client.put("/markets/town", `{"name":"Town"}`).status()
}

test "a new ADMIN_NAME replaces the admin, and one that's taken changes nothing" {
  with_server(() => {
    (boss, _) = (scenes.log_in("boss"), sign_up("ann"))
    start(["ADMIN_NAME=chief", "ADMIN_PASSWORD=chief password"])
    expect set_up_town(scenes.log_in("chief")) == 200
    expect set_up_town(boss) == 403 and set_up_town(scenes.log_in("boss")) == 403

    for taken in ["boss", "BOSS", "ann", "chief", ""] {
      start(["ADMIN_NAME={taken}", "ADMIN_PASSWORD=another password"])
      expect ["chief", "boss", "ann"].map(name => set_up_town(scenes.log_in(name)))
        == [200, 403, 403]
    }
  })
}

test "an admin is replaced however many accounts came before theirs" {
  set_time_limit(120s)
  with_server(() => {
    for i in 0..accounts_per_page { _ = sign_up("trader-{i}") }
    for name in ["chief", "head"] {
      start(["ADMIN_NAME={name}", "ADMIN_PASSWORD={name} password"])
    }

    expect ["boss", "chief", "head"].map(name => set_up_town(scenes.log_in(name)))
      == [403, 403, 200]
  })
}

test "the server refuses to start if a new admin can't be added, and says which setting is wrong" {
  (name, password, wrong) = each(
    ("chief", some("short"), "ADMIN_PASSWORD"),
    ("chief", none, "ADMIN_PASSWORD"),
    ("a".repeat(300), some("chief password"), "ADMIN_NAME"),
  )
  scenarios.run(main.main, autostart: false, () => {
    is_first_start = each(true, false)
    if not is_first_start { start(["ADMIN_NAME=boss", "ADMIN_PASSWORD=boss password"]) }
    since = checkpoint()
    start(["ADMIN_NAME={name}", "ADMIN_PASSWORD={password else ""}"])
    expect not program_is_running() and since.exit_codes().last() == 2
    expect since.was_logged("error: {wrong}")

    start(["ADMIN_NAME=boss", "ADMIN_PASSWORD=boss password"])
    expect set_up_town(scenes.log_in("boss")) == 200 and try_login("chief", "short").status() == 401
  })
}

test "a name that's taken starts the server whatever the password, and a trader's gets a warning" {
  with_server(() => {
    (boss, bo) = (scenes.log_in("boss"), sign_up("bo"))
    (name, since) = (each("boss", "bo"), checkpoint())
    start(["ADMIN_NAME={name}", "ADMIN_PASSWORD={each("short", "", "a good password")}"])
    expect since.was_logged("WARNING") == (name == "bo")
    expect [boss, scenes.log_in("boss"), bo].map(set_up_town) == [200, 200, 403]
  })
}

test "whatever fails as the admin is replaced, there's just one afterward" {
  set_time_limit(5m)
  with_server(() => {
    boss = scenes.log_in("boss")
    simulate(() => start(["ADMIN_NAME=chief", "ADMIN_PASSWORD=chief password"]))
    start([])
    expect set_up_town(scenes.log_in("chief")) == 200 and set_up_town(boss) == 403
  })
}

test "whatever its settings and its disk, a server starts with the new admin alone, or not at all" {
  set_time_limit(120s)
  name =
    each("chief", "Émile", "chief@example.com", " chief ", " ", "key:1", "a\tb", "a".repeat(300))
  (password, is_disk_full) = each(
    ("chief password", false),
    ("chief password", true),
    ("password", false),
    (" ".repeat(8), false),
    ("chief\tpassword", false),
    ("a".repeat(4_097), false),
  )
  with_server(() => {
    (boss, bo, since) = (scenes.log_in("boss"), sign_up("bo"), checkpoint())
    kill()
    if is_disk_full { set_disk_fault(:full, optional: true) }
    start(["ADMIN_NAME={name}", "ADMIN_PASSWORD={password}"])
    set_disk_fault(:ok)

    has_started = program_is_running()
    if not has_started {
      expect since.exit_codes().last() is some(code) and code != 0
      start(["ADMIN_NAME="])
    }

    login = try_login(name, password)
    expect (login.status() == 200) == has_started
    if has_started {
      expect [as_user("new").with_login(login), boss, bo].map(set_up_town) == [200, 403, 403]
    } else {
      expect [boss, bo].map(set_up_town) == [200, 403]
    }
  })
}
