// A model of what each portal ought to show and to hear, which is compared with the real server
// after each step. It mustn't share code with the server, so its editions are written out by hand.
import json
import random
import tasks
import server/scenarios { Reply, TestClient, kill, start, wait }
import ../listing/facts { Facts, Translation }
import ../listing/profile { Profile }
import ../listing/samples { casa_azul, plain_portal, rich_portal, translation }
import ../main { with_server }
import ../state { Feed }
import ./agencies { Agency, agency_with_portals }
import ./steps {
  accept, add_person, add_villa, as_portal, confirm, define, is_stale, log_in, release, revise,
}

type Site = sol | mar                // the two portals
type Plot = javea | denia | moraira  // where each villa is, which is also its town
type Owner = olga | otto
type House = usual | poolless | unlicensed | no_german_notice
type BatchSize = Int where 1 <= it <= 3
type Allowance = Int where 0 <= it <= 3  // how many villas a definition may take down

// A strict portal requires a licence, and has its own codes. The rest are lax, but list German, or
// German and then English. A wary one prefers English, but bans a word of the English notice, and
// one of the German sentence.
type Demands = lax | strict | german | bilingual | wary

type Step =
  | edit_draft(Plot, House)
  | confirm(Plot)
  | retract(Plot)
  | redraft(Plot)  // deletes the villa, and drafts a new one
  | release(Plot, Site)
  | withdraw(Plot, Site)
  | define(Site, Demands, Allowance)
  | define_stale(Site, Demands)  // names the revision before the current one
  | dismiss(Owner)
  | invite_again(Owner)
  | collect(Site, Feed, BatchSize)
  | restart

fn owner_of(plot: Plot) -> Owner {
  if plot is :moraira { :otto } else { :olga }
}

fn facts_of(plot: Plot, house: House) -> Facts {
  translations: List<Translation> = [
    translation("Casa Azul", [("de", "Blaues Haus")]),
    translation("A whitewashed house with sea views.", [("de", "Haus mit Meerblick.")]),
    translation("The pool is not fenced.", [("de", "Der Pool ist nicht eingezäunt.")]),
  ]

  usual = Facts { ..casa_azul(), town: plot.name, language: "en", translations }
  match house {
    :usual => usual
    :poolless => Facts { ..usual, features: [] }
    :unlicensed => Facts { ..usual, licence: none }
    :no_german_notice => Facts { ..usual, translations: copy translations[..2] }
  }
}

fn profile_of(demands: Demands) -> Profile {
  match demands {
    :lax => plain_portal()
    :strict => rich_portal()
    :german => Profile { ..plain_portal(), languages: ["de"] }
    :bilingual => Profile { ..plain_portal(), languages: ["de", "en"] }
    :wary => Profile {
      ..plain_portal(),
      languages: ["en", "de"],
      banned_words: ["FENCED", "meerblick"],
    }
  }
}

// The `missing` that keeps such a house off such a portal, if any does.
fn expected_gaps(house: House, demands: Demands) -> Text? {
  match (house, demands) {
    (:unlicensed, :strict) => `[{"field":"licence","reason":"not_given"}]`
    (:no_german_notice, :german) => `[{"field":"notices","reason":"untranslated"}]`
    (:no_german_notice, :wary) => `[{"field":"notices","reason":"banned"}]`
    else => none
  }
}

// The edition, written out by hand.
fn expected_edition(plot: Plot, house: House, demands: Demands) -> Text {
  (own_title, terrace, beds, features, beach) = match demands {
    :lax | :german | :bilingual | :wary => (
      "Casa Azul",
      "",
      `[{"code":"DOBLE","count":1},{"code":"INDIVIDUAL","count":2}]`,
      `["PISCINA"]`,
      `{"code":"CERCA","within_metres":500}`,
    )
    :strict => (
      "Casa Azul, a quiet villa above the bay",
      " The terrace faces south.",
      `[{"code":"king","count":1},{"code":"twin","count":2},{"code":"sofa","count":1}]`,
      `["pool.private","pool.heated","bbq"]`,
      `{"code":"m","count":430,"within_metres":430}`,
    )
  }

  in_english = "A whitewashed house with sea views.{terrace} The pool is not fenced."
  (language, title, description) = match (demands, house) {
    (:lax | :strict, _) => ("", own_title, in_english)
    (:bilingual, :no_german_notice) => (`"language":"en",`, own_title, in_english)
    (:wary, _) => (`"language":"de",`, "Blaues Haus", Text("Der Pool ist nicht eingezäunt."))
    else => (
      `"language":"de",`,
      "Blaues Haus",
      Text("Haus mit Meerblick. Der Pool ist nicht eingezäunt."),
    )
  }

  licence = if house is :unlicensed { "" } else { `"licence":"VT-123456-A",` }
  "\{{language}\"title\":\"{title}\",\"town\":\"{plot.name}\","
    + "\"description\":\"{description}\",{licence}"
    + `"bedrooms":3,"bathrooms":2,"sleeps":6,`
    + "\"beds\":{beds},\"features\":{if house is :poolless { "[]" } else { features }},"
    + "\"beach\":{beach}}"
}

data ModelVilla {
  id: Text,
  revision: Int = 1,
  draft: House = :usual,
  confirmed: (Int, House)? = none,
  is_up: [Bool; 2] = [false, false],  // by Site
}

// What the portals ought to show and to hear, worked out from the rules in NOTES.md.
data Model {
  villas: List<ModelVilla>,                 // by Plot
  demands: [Demands; 2] = [:lax, :strict],  // by Site
  revisions: [Int; 2] = [1, 1],             // by Site
  unheard: Set<(Site, Text)> = Set(),       // the villas that have news for each portal
}

fn Model.shown(self, site: Site, id: Str) -> Text? {
  at = try @villas.find_where(villa => villa.id == id and villa.is_up[Int(site)])
  expected_edition(Plot.all[at], (try @villas[at].confirmed).1, @demands[Int(site)])
}

fn Model.obstacle(self, plot: Plot, site: Site) -> Text? {
  (_, house) = @villas[Int(plot)].confirmed else return "unconfirmed"
  if expected_gaps(house, @demands[Int(site)]) is not none { "incomplete" } else { none }
}

fn Model.set_up(edit self, plot: Plot, site: Site, is_up: Bool) {
  edit villa = @villas[Int(plot)]
  if villa.is_up[Int(site)] != is_up { @unheard.add((site, villa.id)) }
  villa.is_up[Int(site)] = is_up
}

// What the edition comes from has changed.
fn Model.follow(edit self, plot: Plot, site: Site) {
  if not @villas[Int(plot)].is_up[Int(site)] { return }
  @unheard.add((site, @villas[Int(plot)].id))
  @set_up(plot, site, @obstacle(plot, site) is none)
}

fn Model.set_confirmed(edit self, plot: Plot, confirmed: (Int, House)?) {
  if @villas[Int(plot)].confirmed == confirmed { return }
  @villas[Int(plot)].confirmed = confirmed
  for site in Site.all { @follow(plot, site) }
}

// What a portal does show, having followed its feeds. It keeps a position in each.
data Mirror {
  client: TestClient,
  positions: Map<Feed, Int> = Map(),
  // each villa's sequence number, and its edition if it's up
  news: Map<Text, (Int, Text?)> = Map(),
}

fn Mirror.fetch(self, feed: Feed, limit: BatchSize) -> Reply {
  @client.get("/feeds/{feed.name}?after={@positions.get(feed) else 0}&limit={limit}")
}

// Collects one batch. Returns the ids of its villas, and whether there are more.
fn Mirror.collect(edit self, feed: Feed, limit: BatchSize) -> (List<Text>, Bool) {
  reply = @fetch(feed, limit)
  ids = @take_in(feed, reply)
  has_more = reply.json_at("has_more") == "true"
  expect if has_more { ids.size == limit } else { ids.size <= limit }
  (ids, has_more)
}

fn Mirror.take_in(edit self, feed: Feed, reply: Reply) -> List<Text> {
  @positions[feed] = reply.int_at("next")
  var ids = List<Text>()
  for at in 0..reply.int_at("items.size") {
    (id, sequence) = (reply.text_at("items.{at}.villa_id"), reply.int_at("items.{at}.sequence"))
    edition: Text? = if feed is :editions { reply.json_at("items.{at}.edition") } else { none }
    if sequence > (@news.get(id)?.0 else 0) { @news[id] = (sequence, edition) }
    ids.push(id)
  }

  ids
}

data Account { id: Text, client: TestClient, is_dismissed: Bool = false }

// The real server, its owners and its portals, beside the model.
data Trial { people: Agency, owners: List<Account>, model: Model, mirrors: List<Mirror> }

// Every villa starts on both portals, which haven't collected anything.
fn Trial.new() -> Trial {
  people = agency_with_portals()
  olga_id = people.olga.get("/villas/{people.villa}").text_at("owner_id")
  (otto, otto_id) = add_person(people.marta, "otto", "owner")
  owners: List<Account> = [
    Account { id: olga_id, client: people.olga },
    Account { id: otto_id, client: otto },
  ]
  villas = Plot.all.map(plot => ModelVilla {
    id: add_villa(people.ana, owners[Int(owner_of(plot))].id, facts_of(plot, :usual)).text_at("id"),
  })

  mirrors = Site.all.map(site => Mirror { client: as_portal(people.marta, site.name) })
  var trial = Trial { people, owners, model: Model { villas }, mirrors }
  for plot in Plot.all {
    trial.take_step(:confirm(plot))
    for site in Site.all { trial.take_step(:release(plot, site)) }
  }

  trial
}

fn Trial.take_step(edit self, step: Step) {
  Agency { marta, ana, .. } = copy @people
  match step {
    :edit_draft(plot, house) => {
      edit villa = @model.villas[Int(plot)]
      expect revise(ana, villa.id, villa.revision, facts_of(plot, house)).status() == 200
      villa.revision += 1
      villa.draft = house
    }
    :confirm(plot) => {
      owner = @present_owner(plot)
      ModelVilla { id, revision, draft, .. } = @model.villas[Int(plot)]
      expect confirm(owner.client, id, revision).status() == 200
      @model.set_confirmed(plot, (revision, draft))
    }
    :retract(plot) => {
      owner = @present_owner(plot)
      expect owner.client.delete("/villas/{@id_of(plot)}/confirmation").status() == 204
      @model.set_confirmed(plot, none)
    }
    :redraft(plot) => {
      expect ana.delete("/villas/{@id_of(plot)}").status() == 204
      @model.set_confirmed(plot, none)
      owner = @present_owner(plot)
      id = add_villa(ana, owner.id, facts_of(plot, :usual)).text_at("id")
      @model.villas[Int(plot)] = ModelVilla { id }
    }
    :release(plot, site) => {
      reply = release(ana, @id_of(plot), site.name)
      if @model.obstacle(plot, site) is some(obstacle) {
        expect reply.status() == 409 and reply.text_at("error") == obstacle
      } else {
        expect reply.status() == 204
        @model.set_up(plot, site, true)
      }
    }
    :withdraw(plot, site) => {
      expect ana.delete("/villas/{@id_of(plot)}/releases/{site.name}").status() == 204
      @model.set_up(plot, site, false)
    }
    :define(site, demands, allowance) => @define(site, demands, allowance)
    :define_stale(site, demands) => {
      stale = @model.revisions[Int(site)] - 1
      reply = define(marta, site.name, profile_of(demands), revision: stale)
      expect if demands == @model.demands[Int(site)] {
        reply.status() == 200
      } else {
        is_stale(reply)
      }
    }
    :dismiss(owner) => {
      expect marta.delete("/people/{@owners[Int(owner)].id}").status() == 204
      @owners[Int(owner)].is_dismissed = true
      for plot in Plot.all {
        if owner_of(plot) == owner { @model.set_confirmed(plot, none) }
      }
    }
    :invite_again(owner) => @invite_again(owner)
    :collect(site, feed, limit) => _ = @collect(site, feed, limit)
    :restart => {
      kill()
      start([])
    }
  }
}

// This changes nothing in the model, whether or not they were dismissed.
fn Trial.invite_again(edit self, owner: Owner) {
  wait(1m)  // The server limits how often one address may join.
  id = @owners[Int(owner)].id
  expect accept(@people.marta.post("/people/{id}/invitation", "")).status() == 204
  @owners[Int(owner)] = Account { id, client: log_in(owner.name) }
}

// The plot's owner, who is first invited back if they've been dismissed.
fn Trial.present_owner(edit self, plot: Plot) -> Account {
  owner = owner_of(plot)
  if @owners[Int(owner)].is_dismissed { @invite_again(owner) }
  @owners[Int(owner)]
}

fn Trial.define(edit self, site: Site, demands: Demands, allowance: Allowance) {
  var defined = copy @model
  if replace(edit defined.demands[Int(site)], demands) != demands {
    defined.revisions[Int(site)] += 1
    for plot in Plot.all { defined.follow(plot, site) }
  }

  removed = Plot.all
    .map(plot => @id_of(plot))
    .filter(id => @model.shown(site, id) is not none and defined.shown(site, id) is none)
    .sorted()

  revision = @model.revisions[Int(site)]
  reply = define(@people.marta, site.name, profile_of(demands), revision, remove_up_to: allowance)
  if removed.size <= allowance {
    expect reply.status() == 200 and reply.json_at("removed") == json.encode(removed)
    expect reply.int_at("revision") == defined.revisions[Int(site)]
    @model = defined
  } else {
    expect reply.status() == 409 and reply.int_at("villas.size") == removed.size
    for at, id in removed {
      expect reply.text_at("villas.{at}.villa_id") == id
      (_, house) =
        @model.villas.first_where(villa => villa.id == id)?.confirmed else panic("it was up")
      expect reply.json_at("villas.{at}.missing") == expected_gaps(house, demands)
    }
  }
}

fn Trial.id_of(self, plot: Plot) -> Text { @model.villas[Int(plot)].id }

// Each item has to be news to the portal, and true now. Returns whether there's more.
fn Trial.collect(edit self, site: Site, feed: Feed, limit: BatchSize) -> Bool {
  (ids, has_more) = @mirrors[Int(site)].collect(feed, limit)
  for id in ids {
    expect @model.unheard.swap_remove((site, id))
    expect @mirrors[Int(site)].news[id].1 == @model.shown(site, id)
  }

  has_more
}

// Whichever feed a portal catches up on first, it then shows just what it ought to.
fn Trial.expect_portals_can_catch_up(self) {
  for (order, limit) in [([Feed.editions, :removals], 1), ([:removals, :editions], 2)] {
    var trial = copy self
    for site in Site.all {
      for feed in order {
        while trial.collect(site, feed, limit) {}
      }

      news = trial.mirrors[Int(site)].news
      expect news.all((id, (_, edition)) => edition == @model.shown(site, id))
      expect @model.villas.all(villa => news.has(villa.id) or not villa.is_up[Int(site)])
    }

    expect trial.model.unheard.is_empty()
  }
}

fn follow_steps(steps: [Step]) {
  with_server(() => {
    var trial = Trial.new()
    for step in steps {
      trial.take_step(step)
      trial.expect_portals_can_catch_up()
    }
  })
}

test "a portal that collects its feeds at any times, in either order, ends up right" (
  steps: List<Step>,
) with scenarios {
  set_time_limit(5m)
  follow_steps(steps)
}

// Generated lists are short, and soon leave most villas down. This run is long, and mostly
// releases, withdraws and collects.
test "villas that keep moving between the feeds are never missed by small batches" (seed: u64)
    with scenarios {
  set_time_limit(5m)
  var rng = random.new(seed)
  follow_steps(List.filled_by(60, _ => {
    (plot, site) = (Plot.all[rng.below(3)], Site.all[rng.below(2)])
    match rng.below(21) {
      0..=4 => Step.release(plot, site)
      5..=7 => :withdraw(plot, site)
      8..=9 => :confirm(plot)
      10 => :edit_draft(plot, House.all[rng.below(House.all.size)])
      11 => :define(site, Demands.all[rng.below(Demands.all.size)], rng.below(4))
      12 => if rng.below(2) == 0 { :retract(plot) } else { :redraft(plot) }
      13 => :dismiss(owner_of(plot))
      else => :collect(site, Feed.all[rng.below(2)], 1 + rng.below(2))
    }
  }))
}

// The runs above seldom have several unlicensed villas on a portal as it becomes strict.
test "a definition takes down no more than was allowed, or else changes nothing" with scenarios {
  set_time_limit(5m)
  var steps = List<Step>()
  for plot in Plot.all {
    steps.push(:edit_draft(plot, each(House.usual, :unlicensed)))
    steps.push(:confirm(plot))
  }

  // Neither an unconfirmed edit nor a villa that's already down counts.
  steps.push(each(Step.edit_draft(:javea, :unlicensed), :withdraw(:denia, :sol)))
  follow_steps(steps + [:define(:sol, :strict, each(0..4))])
}

test "editions follow a notice's translation, and a portal's languages and bans, in either order"
    with scenarios {
  edited: List<Step> = [:edit_draft(:javea, :no_german_notice), :confirm(:javea)]
  defined: List<Step> = [:define(:sol, each(Demands.german, :bilingual, :wary), each(0, 1))]
  mended: List<Step> = [:edit_draft(:javea, :usual), :confirm(:javea), :release(:javea, :sol)]
  follow_steps(each(edited + defined, defined + edited) + mended)
}

test "a portal that fetches both feeds at once, while villas move between them, ends up right"
    with scenarios {
  with_server(() => {
    trial = Trial.new()
    Agency { marta, ana, olga, .. } = trial.people
    (javea, denia) = (trial.id_of(:javea), trial.id_of(:denia))
    sol = trial.mirrors[Int(Site.sol)]
    replies = simulate(only: [], () => {
      tasks.map_index(5, i => match i {
        0 | 1 => sol.fetch(Feed.all[i], 2)
        2 => {
          expect ana.delete("/villas/{javea}/releases/sol").status() == 204
          release(ana, javea, "sol")
        }
        3 => olga.delete("/villas/{denia}/confirmation")
        else => define(marta, "sol", rich_portal(), revision: 1)
      })
    })

    expect replies.map(reply => reply.status()) == [200, 200, 204, 204, 200]
    for order in [[Feed.editions, :removals], [:removals, :editions]] {
      var mirror = copy sol
      for feed in order { _ = mirror.take_in(feed, replies[Int(feed)]) }
      for feed in order {
        while mirror.collect(feed, 1).1 {}
      }

      for plot in Plot.all {
        edition: Text? = if plot is :denia { none } else { expected_edition(plot, :usual, :strict) }
        expect mirror.news[trial.id_of(plot)].1 == edition
      }
    }
  })
}
