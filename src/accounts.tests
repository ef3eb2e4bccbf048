import keys
import server/scenarios { anonymous }
import ./helpers { association, with_server }

with scenarios
with Keys, keys.KeyChecks = helpers.server_keys()

test "only the association adds accounts, and a new token ends the last one" {
  with_server(() => {
    ann = helpers.add_account("ann", "skipper")
    body = `{"name":"bo","role":"association"}`
    expect anonymous().post("/accounts", body).status() == 401
    expect ann.client.post("/accounts", body).status() == 403
    expect ann.client.post("/accounts/{ann.id}/token", "").status() == 403
    expect association().post("/accounts/{ann.id}/token", "").status() == 201
    expect ann.client.post("/accounts", body).status() == 401
  })
}
