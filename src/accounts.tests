import keys
import server/scenarios { anonymous }
import ./scenes { account, admin, expect_conflict, test_keys, with_server }

with scenarios, Keys, keys.KeyChecks = test_keys()

test "only the admin hands out tokens, and a new token ends the last one" {
  with_server(() => {
    sam = account("agent", "sam")
    expect anonymous().post("/accounts/2/token", "").status() == 401
    expect sam.post("/accounts/2/token", "").status() == 403
    expect sam.post("/accounts", `{"name":"eve","role":"admin"}`).status() == 403
    expect admin().post("/accounts/9/token", "").status() == 404
    expect admin().post("/accounts/2/token", "").status() == 201
    expect sam.post("/accounts/2/token", "").status() == 401
  })
}

test "the first admin's token is a setting, so no route says that it has replaced it" {
  with_server(() => {
    expect_conflict(admin().post("/accounts/1/token", ""), "token_is_a_setting")
    expect admin().get("/orders").status() == 200
  })
}

test "a shopper's account names its customer, and no other does" {
  with_server(() => {
    expect admin().post("/accounts", `{"name":"a","role":"shopper"}`).status() == 400
    expect admin().post("/accounts", `{"name":"a","role":"agent","customer":"c"}`).status() == 400
    expect admin().post("/accounts", `{"name":"a","role":"shopper","customer":"c"}`).status() == 201
  })
}
