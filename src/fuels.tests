import server/scenarios
import ./scenes { owner, with_server }

with scenarios

test "a fuel needs a name of its own, and an interval of whole months" {
  with_server(() => {
    office = owner()
    expect office.post("/fuels", `{"name":"wood","interval_months":6}`).status() == 201
    expect office.post("/fuels", `{"name":"wood","interval_months":3}`).status() == 409
    expect office.post("/fuels", `{"name":" ","interval_months":3}`).status() == 400
    for months in ["0", "-1", "1.5", "1201"] {
      expect office.post("/fuels", "\{\"name\":\"gas\",\"interval_months\":{months}}").status()
        == 400
    }

    expect office.get("/fuels").json_at("items") == `[{"id":1,"name":"wood","interval_months":6}]`
  })
}
