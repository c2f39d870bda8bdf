// Accounts and their tokens.
import sha256
import server/scenarios { TestClient, anonymous, kill, start }
import ../main { with_server }
import ./steps { add_account, add_customer, admin, send_sql, with_token }

with main

test "only staff hand out tokens, and a new token ends the last one" {
  with_server(() => {
    ann = add_customer("ann")
    expect anonymous().post("/accounts/2/token", "").status() == 401
    expect ann.post("/accounts/2/token", "").status() == 403
    expect admin().post("/accounts/2/token", "").status() == 201
    expect ann.post("/accounts/2/token", "").status() == 401
  })
}

test "asking for a token ignores the body and an idempotency key, so each is a new one" {
  with_server(() => {
    _ = add_customer("ann")
    staff = admin().with_header("idempotency-key", "k")
    replies = List.filled_by(2, _ => staff.post("/accounts/2/token", `{"x":1}`))
    expect replies.map(reply => reply.status()) == [201, 201]
    holders = replies.map(reply => with_token("ann", reply.text_at("token")))
    expect holders.map(holder => holder.get("/plans").status()) == [401, 200]
  })
}

test "nobody gets a token for the admin's account" {
  with_server(() => {
    (_, sam) = (add_customer("Ann"), add_account("Sam", "staff"))
    expect admin().post("/accounts/1/token", "").status() == 403
    expect sam.post("/accounts/1/token", "").status() == 403
    expect sam.post("/accounts/2/token", "").status() == 201
    expect sam.post("/accounts/3/token", "").status() == 201
  })
}

// Gives an account a token, as an older build would have for any of them.
fn store_token(id: Int, token: Str) -> TestClient {
  hash = sha256.sha256(token)
  send_sql("update account set token_hash = {hash} where id = {id}")
  with_token(token, token)
}

test "a token that was once issued for the admin's account doesn't sign in" {
  with_server(() => {
    _ = (add_customer("Ann"), add_account("Sam", "staff"))
    holders = [1, 2, 3].map(id => store_token(id, "stored{id}"))
    expect holders.map(holder => holder.get("/plans").status()) == [401, 200, 200]
    expect admin().get("/plans").status() == 200
  })
}

test "a new ADMIN_TOKEN ends the last one" {
  with_server(() => {
    kill()
    Keys.put("ADMIN_TOKEN", "the admin's next token".bytes)
    start([])
    expect admin().get("/plans").status() == 401
    expect with_token("admin", "the admin's next token").get("/plans").status() == 200
  })
}

test "only staff list the accounts, by rising id and a page at a time" {
  with_server(() => {
    (ann, sam) = (add_customer("Ann"), add_account("Sam", "staff"))
    expect ann.get("/accounts").status() == 403 and anonymous().get("/accounts").status() == 401
    expect sam.get("/accounts").json_at("items")
      == `[{"id":1,"name":"admin","role":"staff"},{"id":2,"name":"Ann","role":"customer"},`
        + `{"id":3,"name":"Sam","role":"staff"}]`

    first = sam.get("/accounts?limit=2")
    expect first.int_at("items.size") == 2
    expect sam.get("/accounts?after={first.text_at("next")}").json_at("items")
      == `[{"id":3,"name":"Sam","role":"staff"}]`
  })
}
