import json
import server/scenarios { Reply, anonymous, checkpoint, consistently, day, kill, move_clock, start }
import ./scenes { code_mailed_to, join, owner, owner_email, try_login, with_server }

with scenarios

test "the owner signs in with the first password, even if the setting changes" {
  with_server(() => {
    expect try_login(owner_email).text_at("role") == "owner"
    expect try_login("nobody@example.com").status() == 401

    kill()
    start(["OWNER_PASSWORD=another password"])
    expect try_login(owner_email, "another password").status() == 401
    expect try_login(owner_email).status() == 200
  })
}

fn forget(email: Str) -> Reply {
  anonymous().post("/forgot-password", json.object().put("email", email).finish())
}

test "a seasonal sweep is shut out for the summer, and resets their password in the winter" {
  with_server(() => {
    (bert, email) = (join("bert"), "bert@example.com")
    expect scenes.set_active(owner(), bert.id, false).status() == 200
    expect bert.client.post("/logout", "").status() == 401
    expect try_login(email).status() == 403

    move_clock(day * 240)
    since = checkpoint()
    for asker in [email, "nobody@example.com"] { expect forget(asker).status() == 202 }
    expect consistently(20s, () => since.outgoing_calls("MAIL").is_empty())

    expect scenes.set_active(owner(), bert.id, true).status() == 200
    code = code_mailed_to(email, () => { expect forget(email).status() == 202 })
    expect scenes.set_password(code, "a winter password").status() == 204
    expect try_login(email).status() == 401
    expect try_login(email, "a winter password").status() == 200
  })
}

test "a reset code lasts an hour, and using one ends the old sessions" {
  with_server(() => {
    office = owner()
    stale = code_mailed_to(owner_email, () => { _ = forget(owner_email) })
    move_clock(61m)
    expect scenes.set_password(stale).status() == 403

    fresh = code_mailed_to(owner_email, () => { _ = forget(owner_email) })
    expect office.get("/people").status() == 200
    expect scenes.set_password(fresh, "another password").status() == 204
    expect office.get("/people").status() == 401
  })
}

test "signing out ends the session" {
  with_server(() => {
    office = owner()
    expect office.post("/logout", "").status() == 204
    expect office.get("/people").status() == 401
  })
}
