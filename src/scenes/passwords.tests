// Changing a password.
import json
import tasks
import server/scenarios { Reply, anonymous, as_user, power_loss, start }
import ../main { with_server }
import ./bodies { family_discount }
import ./calls { change_password, hire, log_in, newcomer, post_discount }

with scenarios

fn try_log_in(name: Str, password: Str) -> Reply {
  anonymous().post("/login", json.object().put("name", name).put("password", password).finish())
}

const new_password = "a brand new password"

test "a new password shuts out the old one and every earlier token, even after a restart" {
  with_server(() => {
    (mina, first, second) = (hire("mina", "marketer"), log_in("boss"), log_in("boss"))
    changed = change_password(first, "boss password", new_password)
    expect changed.status() == 200

    for _ in 0..2 {
      expect as_user("boss").with_login(changed).get("/members").status() == 200
      expect first.get("/members").status() == 401 and second.get("/members").status() == 401
      expect try_log_in("boss", "boss password").status() == 401
      expect mina.get("/offers").status() == 200

      login = try_log_in("boss", new_password)
      expect login.status() == 200
      expect login.body.replace(login.text_at("token"), changed.text_at("token")) == changed.body

      power_loss()
      start([])
    }
  })
}

test "someone with no role can change their own password" {
  with_server(() => {
    expect change_password(newcomer("out"), "out password", new_password).status() == 200
    expect try_log_in("out", new_password).status() == 200
    expect try_log_in("boss", new_password).status() == 401
  })
}

test "a change of password that's refused changes nothing" {
  with_server(() => {
    (first, second) = (log_in("boss"), log_in("boss"))
    for (refused, status) in [
      (change_password(first, "not the password", new_password), 403),
      (change_password(first, "", new_password), 403),
      (change_password(first, "boss password", "short"), 400),
      (first.put("/password", `{"new_password":"a brand new password"}`), 400),
      (first.put("/password", `{"old_password":"boss password"}`), 400),
    ] {
      expect refused.status() == status and refused.text_at("error") == "bad_password"
    }

    expect change_password(anonymous(), "boss password", new_password).status() == 401
    expect [first, second, log_in("boss")].all(it => it.get("/members").status() == 200)
    expect try_log_in("boss", new_password).status() == 401
  })
}

fn join_with(name: Str, password: Str) -> Reply {
  anonymous().post("/join", json.object().put("name", name).put("password", password).finish())
}

test "a new password that joining would refuse is refused in the same way" {
  with_server(() => {
    name = "Miss Mina 가"
    mina = as_user("mina").with_login(join_with(name, "mina password"))
    weak: List<Text> = ["", "7 chars", "x".repeat(4_097), "iloveyou"]
    retyped: List<Text> = [name, "\u{3000}MISS MINA 가\n", "mıß mİna \u{1100}\u{1161}"]
    for password in weak + retyped {
      refused = change_password(mina, "mina password", password)
      expect refused.status() == 400 and refused.body == join_with(name, password).body
    }

    expect try_log_in(name, "mina password").status() == 200
    expect mina.post("/logout", "").status() == 204
  })
}

test "a new password that joining would accept is accepted" {
  password = each("fionakim", "fiona kim\u{0}", "\u{fb01}ona kim")
  is_first = each(true, false)
  with_server(() => {
    joined = join_with("fiona kim", if is_first { password } else { "first password" })
    if not is_first {
      expect change_password(as_user("fiona").with_login(joined), "first password", password)
          .status()
        == 200
    }

    expect try_log_in("fiona kim", password).status() == 200
  })
}

test "a password can be changed on a full disk" {
  with_server(() => {
    boss = log_in("boss")
    scenarios.main_host().edit_disk(disk => disk.free_bytes = 0)

    // This uses up the room that the store's file already has.
    for _ in 0..20_000 {
      if post_discount(boss, family_discount).status() != 201 { break }
    }

    expect post_discount(boss, family_discount).status() == 507
    expect change_password(boss, "boss password", new_password).status() == 200
    expect boss.get("/members").status() == 401
  })
}

test "a password that's changed to itself still ends every earlier token" {
  with_server(() => {
    boss = log_in("boss")
    expect change_password(boss, "boss password", "boss password").status() == 200
    expect boss.get("/members").status() == 401 and log_in("boss").get("/members").status() == 200
  })
}

test "repeating an idempotency key gets nobody in with an old password or token" {
  with_server(() => {
    login = `{"name":"boss","password":"boss password"}`
    thief = anonymous().with_header("idempotency-key", "a-login-with-the-leaked-password")
    boss = as_user("boss")
      .with_login(thief.post("/login", login))
      .with_header("idempotency-key", "a-change-of-the-leaked-password")
    expect change_password(boss, "boss password", new_password).status() == 200
    expect change_password(boss, "boss password", new_password).status() == 401
    expect thief.post("/login", login).status() == 401
  })
}

test "a login that races a change of password doesn't outlast it" {
  with_server(() => {
    boss = log_in("boss")
    (changed, stolen) = simulate(
      only: [],
      () => tasks.all(
        () => change_password(boss, "boss password", new_password),
        () => try_log_in("boss", "boss password"),
      ),
    )

    expect changed.status() == 200
    expect stolen.status() == 401
      or as_user("thief").with_login(stolen).get("/members").status() == 401
  })
}

test "whatever fails, just one password works after two changes that race" {
  with_server(() => {
    (first, second) = (log_in("boss"), log_in("boss"))
    (one, other) = simulate(
      () => tasks.all(
        () => change_password(first, "boss password", "one password"),
        () => change_password(second, "boss password", "other password"),
      )
    )

    working =
      ["boss", "one", "other"].filter(it => try_log_in("boss", "{it} password").status() == 200)
    expect working.size == 1
    if one.end is :status(200) { expect working[0] == "one" }
    if other.end is :status(200) { expect working[0] == "other" }
    for it in [first, second] {
      expect it.get("/members").status() == if working[0] == "boss" { 200 } else { 401 }
    }
  })
}
