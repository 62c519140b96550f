import server/scenarios { kill, start }
import ./scenes { try_login, owner_email, with_server }

with scenarios

test "the owner signs in with the first password, even if the setting changes" {
  with_server(() => {
    expect try_login(owner_email).text_at("role") == "owner"
    expect try_login("nobody@example.com").status() == 401

    kill()
    start(["OWNER_PASSWORD=another password"])
    expect try_login(owner_email, "another password").status() == 401
    expect try_login(owner_email).status() == 200
  })
}
