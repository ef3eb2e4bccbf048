import keys
import server/scenarios { anonymous }
import ./helpers { Account, association, with_server }

with scenarios
with Keys, keys.KeyChecks = helpers.server_keys()

test "only the association adds accounts, and a new token ends the last one" {
  with_server(() => {
    ann = helpers.add_account("ann", "skipper")
    body = `{"name":"bo","role":"association"}`
    expect anonymous().post("/accounts", body).status() == 401
    expect ann.client.post("/accounts", body).status() == 403
    expect ann.client.post("/accounts/{ann.id}/token", "").status() == 403
    expect association().post("/accounts/{ann.id}/token", "").status() == 201
    expect ann.client.post("/accounts", body).status() == 401
  })
}

test "the admin's token is a setting, so it can't be replaced here" {
  with_server(() => {
    refused = association().post("/accounts/1/token", "")
    expect association().get("/accounts").status() == 200
    expect refused.status() == 409 and refused.text_at("code") == "token_is_a_setting"
  })
}

type Position = Int where 0 <= it < 4

test "whichever tokens are replaced, each account has just one that works" (turns: [Position; 6]) {
  set_time_limit(2m)
  with_server(() => {
    var accounts: List<Account> = [Account { id: 1, client: association() }]
    for role in Role.all { accounts.push(helpers.add_account(role.name, role.name)) }

    for turn in turns {
      last = accounts[turn].client
      reply = accounts[0].client.post("/accounts/{accounts[turn].id}/token", "")
      expect reply.status() == 201 or (turn == 0 and reply.status() == 409)
      if reply.status() == 201 {
        expect last.get("/terminals").status() == 401
        accounts[turn].client = helpers.with_token("renewed", reply.text_at("token"))
      }

      for account in accounts { expect account.client.get("/terminals").status() == 200 }
    }
  })
}
