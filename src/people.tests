import server/scenarios { becomes_true, checkpoint, move_clock, wait }
import ./scenes { TestFlue, date, invite, join, owner, try_login, with_server }

with scenarios

test "an invited sweep chooses a password with the mailed code, which works once" {
  with_server(() => {
    code = scenes.code_mailed_to("bert@example.com", () => {
      expect invite(owner(), "bert").status() == 201
    })

    expect try_login("bert@example.com").status() == 401
    expect scenes.set_password("0".repeat(code.size)).status() == 403
    expect scenes.set_password(code, "short").status() == 400
    expect scenes.set_password(code).status() == 204
    expect try_login("bert@example.com").text_at("role") == "sweep"

    expect scenes.set_password(code, "a thief's password").status() == 403
    expect try_login("bert@example.com", "a thief's password").status() == 401
  })
}

test "someone can be invited again until they've joined" {
  with_server(() => {
    office = owner()
    first = scenes.code_mailed_to("bert@example.com", () => { _ = invite(office, "bert") })
    _ = join("bert")
    expect scenes.set_password(first).status() == 403
    expect invite(office, "bert").status() == 409
    expect office.get("/people").int_at("items.size") == 2
  })
}

test "people can only add those below their own role" {
  with_server(() => {
    (clerk, sweep) = (join("clara", :office).client, join("bert").client)
    expect invite(clerk, "sam").status() == 201
    expect invite(clerk, "olga", :office).status() == 403
    expect invite(owner(), "otto", :owner).status() == 403
    expect invite(sweep, "sue").status() == 403

    // Nor can a second invitation lower the role that the owner gave.
    expect invite(owner(), "olga", :office).status() == 201
    expect invite(clerk, "olga").status() == 403
  })
}

test "people can only shut out those below their own role" {
  with_server(() => {
    (clerk, sweep) = (join("clara", :office), join("bert"))
    owner_id = try_login(scenes.owner_email).text_at("id")
    for id in [owner_id, clerk.id] {
      expect scenes.set_active(clerk.client, id, false).status() == 403
    }

    expect not clerk.client.get("/people").contains(`"is_active":false`)
    expect scenes.set_active(clerk.client, "nobody", false).status() == 404
    expect scenes.set_active(clerk.client, sweep.id, false).json_at("is_active") == "false"
    expect scenes.set_active(owner(), clerk.id, false).status() == 200
    expect clerk.client.get("/people").status() == 401
  })
}

test "an owner who's added later can't shut out the first" {
  with_server(() => {
    first_id = try_login(scenes.owner_email).text_at("id")
    scenarios.start(["OWNER_EMAIL=otto@example.com"])
    expect scenes.set_active(scenes.signed_in("otto"), first_id, false).status() == 403
  })
}

test "an invitation outlasts its sender" {
  with_server(() => {
    clerk = join("clara", :office)
    code = scenes.code_mailed_to("bert@example.com", () => { _ = invite(clerk.client, "bert") })
    expect scenes.set_active(owner(), clerk.id, false).status() == 200
    expect scenes.set_password(code).status() == 204
  })
}

// A search in reminders.tests found that this stopped the server, as it was adding the owner. The
// replay counts its faults from the steps of that test, so they have to stay.
test "the server starts even if its connections are reset as it does" {
  with_server(() => {
    since = checkpoint()
    (office, email) = (owner(), "banks@example.com")
    fuel_id = scenes.add_fuel(office, 1)
    _ = scenes.add_flue(office, TestFlue { fuel_id, email, last_visit_on: date("2027-02-02") })
    simulate(
      replay: "random_fault(step, 1), random_fault(step, 3), random_fault(step, 13), random_fault(step, 15), random_fault(step, 17), order(4091629824), dice(754472)",
      () => {
        move_clock(24h)
        wait(2s)
      },
    )

    expect becomes_true(15m, () => not since.outgoing_calls("MAIL {email}").is_empty())
  })
}
