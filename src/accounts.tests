import keys
import server/scenarios { anonymous }
import ./helpers { association, with_server }

with scenarios
with Keys, keys.KeyChecks = helpers.server_keys()

test "only the association adds accounts, and a new token ends the last one" {
  with_server(() => {
    ann = helpers.add_account("ann", "skipper")
    body = `{"name":"bo","role":"association"}`
    expect anonymous().post("/accounts", body).status() == 401
    expect ann.client.post("/accounts", body).status() == 403
    expect ann.client.post("/accounts/{ann.id}/token", "").status() == 403
    expect association().post("/accounts/{ann.id}/token", "").status() == 201
    expect ann.client.post("/accounts", body).status() == 401
  })
}

test "the admin's token is a setting, so it can't be replaced here" {
  with_server(() => {
    refused = association().post("/accounts/1/token", "")
    expect association().get("/accounts").status() == 200
    expect refused.status() == 409 and refused.text_at("code") == "token_is_a_setting"
  })
}
