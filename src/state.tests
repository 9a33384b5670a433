// These tests break each rule in `State.rules` on purpose. The routes never do, so nothing else
// would notice if a rule were weakened or removed.
import ./listing/beach
import ./listing/samples { casa_azul, plain_portal, rich_portal, spanish_villa }

const small_villa = Villa {
  owner_id: "olga",
  revision: 1,
  draft: Facts { titles: ["Casa"], town: "Dénia" },
}

// A State with one portal, and one villa that Olga owns.
fn agency() -> State {
  var state = State {}
  state.portals.put("sol", plain_portal())
  state.villas.put("azul", Villa { owner_id: "olga", revision: 1, draft: casa_azul() })
  state
}

// The rule that this edit breaks, if any.
fn broken_rule(before: State, user_id: Str, role: Role, make_edit: fn(edit State)) -> Text? {
  var after = copy before, tx = saved_state.fake_tx(user_id, Moment.epoch(), role: role.rank)
  make_edit(edit after)
  saved_state.run_rules(before, after, edit tx)
  (tx.broken_rule?.text()).map(line => copy Str(line))
}

fn broken_by_agent(before: State, make_edit: fn(edit State)) -> Text? {
  broken_rule(before, "ana", :agent, make_edit)
}

test "an invitation is recorded under whoever gave it" {
  expect broken_rule(agency(), "marta", :manager, state => state.inviters.put("olga", "mia"))
    == "an invitation is recorded under whoever gave it"
}

test "only a manager defines a portal" {
  expect broken_by_agent(agency(), state => state.portals.put("mar", plain_portal()))
    == "only a manager defines a portal"
}

test "a portal's revision counts its definitions" {
  (is_changed, revision) = (each(false, true), each(0..4))
  broken = broken_rule(agency(), "marta", :manager, state => {
    if is_changed { state.portals.put("sol", rich_portal()) }
    if revision != 1 { state.revisions.put("sol", revision) }
  })

  if revision == (if is_changed { 2 } else { 1 }) {
    expect broken is none
  } else {
    expect broken == "a portal's revision counts its definitions"
  }
}

test "a beach code stands for one distance" {
  bands = [50, 5_000].map(up_to_metres => beach.Band { code: "FRONT", up_to_metres })
  profile = Profile { ..plain_portal(), beach: :bands(beach.Bands { bands }) }
  expect broken_rule(agency(), "marta", :manager, state => state.portals.put("sol", profile))
    == "a beach code stands for one distance"
}

test "new text is legible" {
  blank = Villa { ..small_villa, draft: Facts { ..small_villa.draft, licence: "\u{200b}" } }
  expect broken_by_agent(agency(), state => state.villas.put("other", blank))
    == "new text is legible"

  scale = beach.Scale.units(beach.Unit { unit: "k\u{2028}m", metres: 1_000 })
  profile = Profile { ..plain_portal(), beach: scale }
  expect broken_rule(agency(), "marta", :manager, state => state.portals.put("sol", profile))
    == "new text is legible"
}

test "a draft's translations match its text" {
  reworded = Villa {
    ..small_villa,
    draft: Facts { ..spanish_villa(), notices: ["Piscina vallada."] },
  }

  expect broken_by_agent(agency(), state => state.villas.put("other", reworded))
    == "a draft's translations match its text"
}

test "only staff draft a villa" {
  expect broken_rule(agency(), "olga", :owner, state => state.villas.put("other", small_villa))
    == "only staff draft a villa"
}

test "a villa keeps its owner, and a new draft has a new revision" {
  revised = Villa { ..small_villa, revision: 2 }
  expect broken_by_agent(agency(), state => state.villas.put("azul", revised)) is none

  wrong = each(small_villa, Villa { ..revised, owner_id: "ana" })
  expect broken_by_agent(agency(), state => state.villas.put("azul", wrong))
    == "a villa keeps its owner, and a new draft has a new revision"
}

const only_owner = "only a villa's owner confirms it, and just as it's drafted"

fn confirmation_of(revision: Int, facts: Facts) -> Confirmation {
  Confirmation { revision, confirmed_at: Moment.epoch(), facts }
}

test "only a villa's owner confirms it, and just as it's drafted" {
  right = confirmation_of(1, casa_azul())
  expect broken_rule(agency(), "olga", :owner, state => state.confirmations.put("azul", right))
    is none
  expect broken_rule(agency(), "otto", :owner, state => state.confirmations.put("azul", right))
    == only_owner
  expect broken_by_agent(agency(), state => state.confirmations.put("azul", right)) == only_owner

  wrong = each(confirmation_of(2, casa_azul()), confirmation_of(1, small_villa.draft))
  expect broken_rule(agency(), "olga", :owner, state => state.confirmations.put("azul", wrong))
    == only_owner
}

// Casa Azul is confirmed, and released to the portal.
fn agency_with_release() -> State {
  var state = agency()
  state.confirm("azul", confirmation_of(1, casa_azul()), Moment.epoch())
  expect state.release("sol", "azul", Moment.epoch()) is none
  state
}

test "a deleted villa has no confirmed facts" {
  expect broken_by_agent(agency_with_release(), state => state.villas.remove("azul"))
    == "a deleted villa has no confirmed facts"
}

test "portals are never removed" {
  expect broken_rule(agency(), "marta", :manager, state => state.portals.remove("sol"))
    == "portals are never removed"
}

test "only staff release an edition" {
  var withdrawn = agency_with_release()
  withdrawn.withdraw("sol", "azul", Moment.epoch())
  expect broken_by_agent(withdrawn, state => announce_release(edit state)) is none
  expect broken_rule(withdrawn, "olga", :owner, state => announce_release(edit state))
    == "only staff release an edition"
}

fn announce_release(edit state: State) { state.announce("sol", "azul", :released, Moment.epoch()) }

test "only a confirmed and complete edition is released" {
  var incomplete = agency_with_release()
  cramped = Profile { title_limit: 1, description_limit: 1 }
  expect incomplete.define_portal("sol", cramped, 1, 1, Moment.epoch()) == ["azul"]
  expect broken_by_agent(each(agency(), incomplete), state => announce_release(edit state))
    == "only a confirmed and complete edition is released"
}

test "an edition is reissued when its facts or its portal change" {
  rule = "an edition is reissued when its facts or its portal change"
  expect broken_by_agent(agency_with_release(), state => state.confirmations.remove("azul")) == rule
  expect broken_rule(
    agency_with_release(),
    "marta",
    :manager,
    state => state.portals.put("sol", rich_portal()),
  ) == rule
}

test "an edition is reissued when a new build derives it" {
  expect broken_by_agent(agency_with_release(), state => state.versions.put("sol", edition.version))
    == "an edition is reissued when a new build derives it"
}

test "every change to a listing comes next in its portal's feeds" {
  rule = "every change to a listing comes next in its portal's feeds"
  expect broken_by_agent(agency_with_release(), state => state.listings.remove(("sol", "azul")))
    == rule
  expect broken_by_agent(agency_with_release(), state => state.last_sequences.put("sol", 0)) == rule

  misplaced = Listing { status: :withdrawn, sequence: each(1, 2), changed_at: Moment.epoch() }
  expect broken_by_agent(
    agency_with_release(),
    state => state.listings.put(("sol", "azul"), misplaced),
  ) == rule
}

test "there are at most 100 portals and 2,000 villas" {
  var full = agency()
  for i in 1..100 { full.portals.put("{i}", plain_portal()) }
  for i in 1..2_000 { full.villas.put("{i}", small_villa) }
  expect broken_by_agent(full, _ => {}) is none
  expect broken_by_agent(full, state => state.villas.put("more", small_villa))
    == "There are too many villas."
  expect broken_rule(full, "marta", :manager, state => state.portals.put("more", plain_portal()))
    == "There are too many portals."
}
