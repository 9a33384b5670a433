// Inviting people, and their passwords and sessions.
import json
import server/scenarios { Reply, TestClient, as_user, day, kill, start, wait }
import ../main { with_server }
import ./agencies { Coast, coast }
import ./steps { accept, add_person, invite, log_in, news }

test "an invitation works once, for a week, and gives its role" with scenarios {
  with_server(() => {
    marta = log_in("marta")
    (early, late) = (invite(marta, "ana", "agent"), invite(marta, "olga", "owner"))
    expect invite(marta, "Ana", "manager").status() == 409
    expect accept(early).status() == 204
    expect accept(early).status() == 403
    expect log_in("ana").get("/people").int_at("items.size") == 3
    expect invite(log_in("ana"), "bo", "owner").status() == 403

    wait(8 * day)
    expect accept(late).status() == 403
    expect accept(marta.post("/people/{late.text_at("id")}/invitation", "")).status() == 204
    expect log_in("olga").get("/people").status() == 403
  })
}

test "a manager's token alone can't invite another manager" with scenarios {
  with_server(() => {
    thief = log_in("marta")
    refusal = thief.post("/people", `{"name":"mona","role":"manager"}`)
    expect refusal.status() == 400 and refusal.text_at("field") == "password"
    guess =
      thief.post("/people", `{"name":"mona","role":"manager","password":"the wrong password"}`)
    expect guess.status() == 403 and guess.text_at("error") == "bad_password"
    expect not thief.get("/people").contains("mona")

    marta = log_in("marta")
    mona = marta.post("/people", `{"name":"mona","role":"manager","password":"marta password"}`)
    expect mona.status() == 201 and accept(mona).status() == 204
    for role in ["owner", "agent"] {
      body = json.object().put("name", role).put("role", role).finish()
      expect log_in("mona").post("/people", body).status() == 201
    }
  })
}

test "a token alone can't get a code for a manager who hasn't joined, or was dismissed"
    with scenarios {
  with_server(() => {
    (marta, thief) = (log_in("marta"), log_in("marta"))
    id = invite(marta, "mona", "manager").text_at("id")
    if each(false, true) { expect thief.delete("/people/{id}").status() == 204 }
    expect thief.post("/people/{id}/invitation", "").status() == 403
    for name in ["mona", "MONA"] { expect invite(thief, name, "owner").status() == 409 }
  })
}

fn names_in(people: Reply) -> List<Text> {
  List.filled_by(people.int_at("items.size"), at => people.text_at("items.{at}.name"))
}

test "an owner's invitation ignores a password, and its idempotency key works only once"
    with scenarios {
  with_server(() => {
    marta = log_in("marta")
    _ = add_person(marta, "olga", "owner")
    keyed = marta.with_header("idempotency-key", "inv")
    body = `{"name":"otto","role":"owner","password":"the wrong password"}`
    expect keyed.post("/people", body).status() == 201
    for name in ["otto", "oona"] {
      repeat = keyed.post("/people", body.replace("otto", name))
      expect repeat.status() == 409 and repeat.text_at("error") == "already_done"
    }

    expect names_in(marta.get("/people")) == ["marta", "olga", "otto"]
  })
}

test "restarting with a new MANAGER_NAME adds a manager" with scenarios {
  with_server(() => {
    kill()
    start(["MANAGER_NAME=mia", "MANAGER_PASSWORD=mia password"])
    (marta, mia) = (log_in("marta"), log_in("mia"))
    expect mia.delete("/people/{marta.get("/people").text_at("items.0.id")}").status() == 204
    expect marta.get("/people").status() == 401 and inviter_of(mia, "mia") == "null"
  })
}

// The `invited_by` of the person with this name, as JSON.
fn inviter_of(staff: TestClient, name: Str) -> Text {
  people = staff.get("/people")
  people.json_at("items.{names_in(people).find(name) else panic("a person's name")}.invited_by")
}

test "the list of people shows who gave each their latest code" with scenarios {
  with_server(() => {
    Coast { marta, otto_id, casa, sol, mar, .. } = coast()
    (mario, mario_id) = add_person(marta, "mario", "manager")
    expect accept(mario.post("/people/{otto_id}/invitation", "")).status() == 204
    (by_marta, by_mario) = (marta.get("/people").json_at("items.0.id"), json.encode(mario_id))
    expect ["marta", "olga", "mario", "otto"].map(name => inviter_of(marta, name))
      == ["null", by_marta, by_marta, by_mario]

    expect marta.delete("/people/{mario_id}").status() == 204
    expect inviter_of(marta, "otto") == by_mario
    expect news(sol).0.has(casa) and news(mar).0.has(casa)

    held_by_mario = log_in("otto")
    expect marta.post("/people/{otto_id}/invitation", "").status() == 201
    expect inviter_of(marta, "otto") == by_marta
    expect held_by_mario.get("/villas").status() == 401
  })
}

type Inviter = marta | mario
type Invitee = ana | otto
type Takeovers = List<(Inviter, Invitee)> where it.size <= 6

// Each manager uses the codes that they give, and keeps the session.
test "an account that a manager holds always shows as invited by them" (takeovers: Takeovers)
    with scenarios {
  with_server(() => {
    marta = log_in("marta")
    (mario, mario_id) = add_person(marta, "mario", "manager")
    (managers, manager_ids) =
      ([marta, mario], [marta.get("/people").text_at("items.0.id"), mario_id])
    ids = [invite(marta, "ana", "agent"), invite(mario, "otto", "owner")].map(
      it => it.text_at("id")
    )

    var sessions = List<(Inviter, Invitee, TestClient)>()
    for (inviter, invitee) in takeovers {
      invitation = managers[Int(inviter)].post("/people/{ids[Int(invitee)]}/invitation", "")
      expect accept(invitation).status() == 204
      sessions.push((inviter, invitee, log_in(invitee.name)))
    }

    expect marta.delete("/people/{mario_id}").status() == 204
    for (holder, invitee, session) in sessions {
      if session.get("/villas").status() == 401 { continue }
      expect inviter_of(marta, invitee.name) == json.encode(manager_ids[Int(holder)])
    }
  })
}

test "a new password ends the old sessions" with scenarios {
  with_server(() => {
    marta = log_in("marta")
    changed =
      marta.post("/password", `{"old_password":"marta password","new_password":"another long one"}`)
    expect marta.get("/people").status() == 401
    expect as_user("marta").with_login(changed).get("/people").status() == 200
  })
}

test "logging out ends just that session" with scenarios {
  with_server(() => {
    (leaving, _) = add_person(log_in("marta"), "olga", "owner")
    staying = log_in("olga")
    expect leaving.post("/logout", "").status() == 204
    expect leaving.get("/villas").status() == 401 and staying.get("/villas").status() == 200
  })
}
