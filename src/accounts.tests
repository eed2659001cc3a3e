import keys
import server/scenarios { TestClient, anonymous, kill, start }
import ./scenes { account, admin, expect_conflict, test_keys, with_server, with_token }

with scenarios, Keys, keys.KeyChecks = test_keys()

test "only the admin hands out tokens, and a new token ends the last one" {
  with_server(() => {
    sam = account("agent", "sam")
    expect anonymous().post("/accounts/2/token", "").status() == 401
    expect sam.post("/accounts/2/token", "").status() == 403
    expect sam.post("/accounts", `{"name":"eve","role":"admin"}`).status() == 403
    expect admin().post("/accounts/9/token", "").status() == 404
    expect admin().post("/accounts/2/token", "").status() == 201
    expect sam.post("/accounts/2/token", "").status() == 401
  })
}

test "the first admin's token is a setting, so no route says that it has replaced it" {
  with_server(() => {
    expect_conflict(admin().post("/accounts/1/token", ""), "token_is_a_setting")
    expect admin().get("/orders").status() == 200
  })
}

test "a shopper's account names its customer, and no other does" {
  with_server(() => {
    expect admin().post("/accounts", `{"name":"a","role":"shopper"}`).status() == 400
    expect admin().post("/accounts", `{"name":"a","role":"agent","customer":"c"}`).status() == 400
    expect admin().post("/accounts", `{"name":"a","role":"shopper","customer":"c"}`).status() == 201
  })
}

// Follows `next` to the end, and returns each page's accounts as JSON.
fn pages(caller: TestClient, limit: Int) -> List<List<Text>> {
  var found = List<List<Text>>(), after = ""
  loop {
    page = caller.get("/accounts?limit={limit}&after={after}")
    expect page.status() == 200
    found.push(List.filled_by(page.int_at("items.size"), at => page.json_at("items.{at}")))
    if not page.contains(`"next":`) { return found }
    after = page.text_at("next")
  }
}

test "the accounts that a leaked token made can be found and shut out" {
  with_server(() => {
    desk = account("agent", "desk")
    extra = account("admin", "extra")
    ann = account("shopper", "ann")
    expect extra.post("/accounts", `{"name":"spare","role":"agent"}`).status() == 201

    kill()
    Keys.put("ADMIN_TOKEN", "the admin's token after a leak")
    start([])
    owner = with_token("owner", "the admin's token after a leak")
    everyone: List<Text> = [
      `{"id":1,"name":"admin","role":"admin"}`,
      `{"id":2,"name":"desk","role":"agent"}`,
      `{"id":3,"name":"extra","role":"admin"}`,
      `{"id":4,"name":"ann","role":"shopper","customer":"ann"}`,
      `{"id":5,"name":"spare","role":"agent"}`,
    ]
    expect owner.get("/accounts").body == "\{\"items\":[{everyone.join(",")}]}"
    expect pages(owner, 2) == [everyone[..2], everyone[2..4], everyone[4..]]
    for other in [desk, ann] { expect other.get("/accounts").status() == 403 }
    expect admin().get("/accounts").status() == 401

    expect extra.get("/accounts").status() == 200
    expect owner.post("/accounts/3/token", "").status() == 201
    expect extra.get("/accounts").status() == 401
  })
}

data Drawn { role: Role, has_token: Bool }
type FewAccounts = List<Drawn> where it.size <= 8
type SmallLimit = Int where 1 <= it <= 10

// The pages are compared whole, so they can't have anything of a token.
test "any admin finds every account, whoever added it, and nobody else can list them" (
  drawn: FewAccounts,
  limit: SmallLimit,
) {
  with_server(() => {
    var admins: List<TestClient> = [admin()]
    var everyone: List<Text> = [`{"id":1,"name":"admin","role":"admin"}`]
    for Drawn { role, has_token } in drawn {
      customer = if role == :shopper { `,"customer":"ann"` } else { "" }
      fields = "\"name\":\"admin\",\"role\":\"{role}\"{customer}"
      newest_admin = admins[admins.size - 1]
      id = newest_admin.post("/accounts", "\{{fields}}").int_at("id")
      everyone.push("\{\"id\":{id},{fields}}")
      if not has_token { continue }

      caller = with_token("{id}", newest_admin.post("/accounts/{id}/token", "").text_at("token"))
      if role == :admin {
        admins.push(caller)
      } else {
        expect caller.get("/accounts").status() == 403
      }
    }

    for caller in admins {
      expect pages(caller, limit) == everyone.chunks(limit).map(page => page.list())
    }

    expect anonymous().get("/accounts").status() == 401
  })
}
