// Joining, roles and logging out.
import server/scenarios { as_user, power_loss, start }
import ../main { with_server }
import ./bodies { family_discount }
import ./calls { hire, join, log_in, post_discount, set_role }

with scenarios

test "someone who joins can do nothing, except while an admin gives them a role" {
  with_server(() => {
    (boss, joined) = (log_in("boss"), join("mina"))
    (mina, id) = (as_user("mina").with_login(joined), joined.text_at("id"))
    expect post_discount(mina, family_discount).status() == 403
    expect set_role(mina, id, "marketer").status() == 403

    expect set_role(boss, id, "marketer").status() == 204
    expect post_discount(mina, family_discount).status() == 201
    expect set_role(mina, id, "reviewer").status() == 403
    expect boss.get("/members").contains(`"name":"mina","role":"marketer"`)

    expect set_role(boss, id, "no_access").status() == 204
    expect post_discount(mina, family_discount).status() == 403
    expect set_role(boss, "nobody", "marketer").status() == 404
  })
}

test "an admin's role can't be lowered" {
  with_server(() => {
    (boss, joined) = (log_in("boss"), join("ada"))
    (ada, id) = (as_user("ada").with_login(joined), joined.text_at("id"))
    expect set_role(boss, id, "admin").status() == 204
    expect set_role(boss, id, "reviewer").status() == 403
    expect set_role(ada, id, "reviewer").status() == 403
  })
}

test "logging out ends just that token, even after a restart" {
  with_server(() => {
    (first, second) = (hire("mina", "marketer"), log_in("mina"))
    expect first.post("/logout", "").status() == 204
    expect first.get("/offers").status() == 401 and second.get("/offers").status() == 200

    power_loss()
    start([])
    expect first.get("/offers").status() == 401 and second.get("/offers").status() == 200
  })
}
