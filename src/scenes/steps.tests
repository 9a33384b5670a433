// The requests that the scenes share, and ways to read their replies.
import json { Json }
import server/scenarios { Reply, TestClient, anonymous, as_user }
import ../listing/facts { Facts }
import ../listing/profile { Profile }

pub fn log_in(name: Str) -> TestClient {
  as_user(name)
    .with_login(anonymous().post("/login", "name={name}&password={name}+password", :form))
}

pub fn invite(manager: TestClient, name: Str, role: Str) -> Reply {
  var body = json.object().put("name", name).put("role", role)
  if role == "manager" { body = body.put("password", "{manager.name} password") }
  manager.post("/people", body.finish())
}

pub fn accept(invitation: Reply) -> Reply {
  password = "{invitation.text_at("name")} password"
  body = json.object().put("code", invitation.text_at("code")).put("password", password)
  anonymous().post("/join", body.finish())
}

// Returns the new person's client and their id.
pub fn add_person(manager: TestClient, name: Str, role: Str) -> (TestClient, Text) {
  invitation = invite(manager, name, role)
  expect accept(invitation).status() == 204
  (log_in(name), invitation.text_at("id"))
}

// The query has only the numbers that are given. Tests of the request's own form write it by hand.
pub fn define(
  manager: TestClient,
  portal: Str,
  profile: Profile,
  revision: Int? = none,
  remove_up_to: Int? = none,
) -> Reply {
  var query = List<Text>()
  if revision is some(number) { query.push("revision={number}") }
  if remove_up_to is some(most) { query.push("remove_up_to={most}") }
  manager.put("/portals/{portal}?{query.join("&")}".trim_suffix("?"), json.encode(profile))
}

// A definition's JSON, with a list that a Profile may not be able to hold.
pub fn definition_with(field: Str, list: List<Text>) -> Text {
  json.object().put("title_limit", 50).put("description_limit", 500).put(field, list).finish()
}

pub fn is_stale(reply: Reply) -> Bool {
  reply.status() == 409 and reply.text_at("error") == "stale_revision"
}

pub fn add_villa(agent: TestClient, owner_id: Str, draft: Facts) -> Reply {
  agent.post("/villas", json.object().put("owner_id", owner_id).put("draft", draft).finish())
}

pub fn revise(agent: TestClient, villa: Str, revision: Int, draft: Facts) -> Reply {
  agent.put("/villas/{villa}", json.object().put("revision", revision).put("draft", draft).finish())
}

pub fn confirm(owner: TestClient, villa: Str, revision: Int) -> Reply {
  owner.put("/villas/{villa}/confirmation", json.object().put("revision", revision).finish())
}

pub fn release(agent: TestClient, villa: Str, portal: Str) -> Reply {
  agent.put("/villas/{villa}/releases/{portal}", "")
}

pub fn issue_key(manager: TestClient, portal: Str) -> Reply {
  body = json.object().put("label", portal).put("password", "{manager.name} password")
  manager.post("/portals/{portal}/keys", body.finish())
}

pub fn as_portal(manager: TestClient, portal: Str) -> TestClient {
  as_user(portal).with_login(issue_key(manager, portal), token_at: "key")
}

data FeedItem is Json { sequence: Int, villa_id: Text }

fn items_in(portal: TestClient, feed: Str, after: Int) -> List<FeedItem> {
  json.decode<List<FeedItem>>(portal.get("/feeds/{feed}?after={after}").json_at("items"))
}

// The villas in the portal's editions feed, and those in its removals feed.
pub fn news(portal: TestClient, after: Int = 0) -> (List<Text>, List<Text>) {
  (editions, removals) = (items_in(portal, "editions", after), items_in(portal, "removals", after))
  (editions.map(item => item.villa_id), removals.map(item => item.villa_id))
}

pub fn sequences(portal: TestClient, feed: Str, after: Int = 0) -> List<Int> {
  items_in(portal, feed, after).map(item => item.sequence)
}

// The one edition that's news to the portal, as JSON.
pub fn edition_after(portal: TestClient, after: Int) -> Text {
  reply = portal.get("/feeds/editions?after={after}")
  expect reply.int_at("items.size") == 1
  reply.json_at("items.0.edition")
}

// The edition of a villa in Jávea that has nothing but text, written out by hand.
pub fn worded(language: Str?, title: Str, description: Str) -> Text {
  named = if language is some(code) { "\"language\":\"{code}\"," } else { "" }
  "\{{named}\"title\":\"{title}\",\"town\":\"Jávea\",\"description\":\"{description}\","
    + `"sleeps":0,"beds":[],"features":[]}`
}
