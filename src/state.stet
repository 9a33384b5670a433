// The stored data, and the rules that every change to it has to pass.
part listings

import json { Json }
import server/saved_state { Tx }
import server/store
import ./access { Role }
import ./listing/edition
import ./listing/facts { Facts }
import ./listing/gaps
import ./listing/legibility
import ./listing/profile { Profile }
import ./listing/translations

const max_portals = 100
const max_villas = 2_000

// `revision` goes up with each edit of the draft.
pub data Villa { owner_id: Text, revision: Int, draft: Facts }

pub data VillaIndexes { owner: store.Index<Text> }

pub VillaIndexes is store.Indexes<Text, Villa> {
  fn add_keys(edit self, _id: Text, villa: Villa) { @owner.add(villa.owner_id) }
}

// A copy of the draft that the owner agreed to, which later edits of the draft don't touch.
pub data Confirmation is Json { revision: Int, confirmed_at: Moment, facts: Facts }

// The readonly tables are edited through listings.stet, which keeps the portals informed.
pub type State {
  pub inviters: store.Table<Text, Text> = store.Table(),  // who last invited each member
  pub readonly portals: store.Table<Text, Profile> = store.Table(),
  revisions: store.Table<Text, Int> = store.Table(),  // of each portal's definition
  pub villas: store.Table<Text, Villa, store.InMemory, VillaIndexes> = store.Table(),
  pub readonly confirmations: store.Table<Text, Confirmation> = store.Table(),  // by villa
  // by portal and villa
  pub readonly listings: store.Table<(Text, Text), Listing, store.InMemory, ListingIndexes> =
    store.Table(),
  last_sequences: store.Table<Text, Int> = store.Table(),  // by portal
  // the `edition.version` that each portal has been told of
  pub versions: store.Table<Text, Int> = store.Table(),
}

pub State is store.Tables

pub const database = saved_state.Database<State>.new()

pub State is saved_state.Stored {
  keeps_members = true

  fn rules(before: State, after: State, edit tx: Tx) {
    // A new table won't compile until it's listed here.
    State {
      inviters,
      portals,
      revisions,
      villas,
      confirmations,
      listings,
      last_sequences,
      versions,
    } = after

    is_honest = inviters.all_changes(before.inviters, (_, _, inviter) => inviter == tx.user_id)
    tx.guard_rule("an invitation is recorded under whoever gave it", is_honest)

    by_manager = portals.all_changes(before.portals, (_, _, _) => tx.role == Role.manager.rank)
    tx.guard_rule("only a manager defines a portal", by_manager)

    are_kept = portals.all_changes(before.portals, (_, _, profile) => profile is not none)
    kept_are_kept = tx.keeps_rule("portals are never removed", are_kept)
    proved require kept_are_kept

    are_clear = portals.all_changes(before.portals, (_, _, profile) => {
      scale = profile?.beach else return true
      scale.is_unambiguous()
    })

    kept_are_clear = tx.keeps_rule("a beach code stands for one distance", are_clear)
    proved require kept_are_clear

    codes_are_legible = portals.all_changes(before.portals, (_, _, profile) => {
      legibility.flaw_in_profile(profile else return true) is none
    })

    drafts_are_legible = villas.all_changes(before.villas, (_, _, villa) => {
      legibility.flaw_in_draft(villa?.draft else return true) is none
    })

    kept_legible = tx.keeps_rule("new text is legible", codes_are_legible and drafts_are_legible)
    proved require kept_legible

    are_matched = villas.all_changes(before.villas, (_, _, villa) => {
      translations.flaw_in(villa?.draft else return true) is none
    })

    kept_matched = tx.keeps_rule("a draft's translations match its text", are_matched)
    proved require kept_matched

    by_staff = villas.all_changes(before.villas, (_, _, _) => access.is_staff(tx.role))
    tx.guard_rule("only staff draft a villa", by_staff)

    is_revised = villas.all_changes(before.villas, (_, old_villa, new_villa) => {
      (some(was), some(now)) = (old_villa, new_villa) else return true
      now.owner_id == was.owner_id and (now.draft == was.draft or now.revision > was.revision)
    })

    kept_is_revised =
      tx.keeps_rule("a villa keeps its owner, and a new draft has a new revision", is_revised)
    proved require kept_is_revised

    is_forgotten = villas.all_changes(before.villas, (id, _, villa) => {
      villa is not none or not confirmations.has(id)
    })

    kept_is_forgotten = tx.keeps_rule("a deleted villa has no confirmed facts", is_forgotten)
    proved require kept_is_forgotten

    by_owner = confirmations.all_changes(before.confirmations, (id, _, confirmation) => {
      confirmed = confirmation else return true
      villa = before.villas.get(id) else return false
      tx.user_id == villa.owner_id
        and confirmed.revision == villa.revision
        and confirmed.facts == villa.draft
    })

    kept_by_owner =
      tx.keeps_rule("only a villa's owner confirms it, and just as it's drafted", by_owner)
    proved require kept_by_owner

    released_by_staff = listings.all_changes(before.listings, ((portal, villa), _, _) => {
      access.is_staff(tx.role)
        or before.is_released(portal, villa)
        or not after.is_released(portal, villa)
    })

    tx.guard_rule("only staff release an edition", released_by_staff)

    qualifies = listings.all_changes(before.listings, ((portal, villa), _, listing) => {
      listing?.status != :released or after.obstacle(portal, villa) is none
    })

    kept_qualifies = tx.keeps_rule("only a confirmed and complete edition is released", qualifies)
    proved require kept_qualifies

    follows_facts = confirmations.all_changes(before.confirmations, (villa, _, _) => {
      portals.all().keys().all(portal => is_down_or_reissued(before, after, portal, villa))
    })

    follows_portal = portals.all_changes(before.portals, (portal, _, _) => {
      are_all_down_or_reissued(before, after, portal)
    })

    kept_reissued = tx.keeps_rule(
      "an edition is reissued when its facts or its portal change",
      follows_facts and follows_portal,
    )
    proved require kept_reissued

    follows_version = versions.all_changes(before.versions, (portal, _, _) => {
      are_all_down_or_reissued(before, after, portal)
    })

    kept_follows_version =
      tx.keeps_rule("an edition is reissued when a new build derives it", follows_version)
    proved require kept_follows_version

    // A portal asks for what comes after the last number that it saw.
    is_news = listings.all_changes(before.listings, ((portal, _), _, listing) => {
      listing is some(latest)
        and before.last_sequence(portal) < latest.sequence <= after.last_sequence(portal)
    })

    moves_forward = last_sequences.all_changes(before.last_sequences, (portal, _, _) => {
      before.last_sequence(portal) <= after.last_sequence(portal)
    })

    kept_in_order = tx.keeps_rule(
      "every change to a listing comes next in its portal's feeds",
      is_news and moves_forward,
    )
    proved require kept_in_order

    // So whoever names a portal's current revision has seen its current definition.
    are_counted = portals.all_changes(
      before.portals,
      (portal, _, _) => is_counted(before, after, portal),
    )
      and revisions.all_changes(
        before.revisions,
        (portal, _, _) => is_counted(before, after, portal),
      )

    kept_counted = tx.keeps_rule("a portal's revision counts its definitions", are_counted)
    proved require kept_counted

    tx.guard_rule(
      "there are at most 100 portals",
      portals.size() <= max_portals,
      message: "There are too many portals.",
    )
    tx.guard_rule(
      "there are at most 2,000 villas",
      villas.size() <= max_villas,
      message: "There are too many villas.",
    )

    // The rules above only read what has changed. These speak of every row, and never run.
    if not tx.skips_proof {
      proved require if before.is_valid() { after.is_valid() }
      proved require if before.is_valid() { tells_of_every_change(before, after) }
    }
  }
}

fn is_counted(before: State, after: State, portal: Str) -> Bool {
  is_same = after.portals.get(portal) == before.portals.get(portal)
  after.revision_of(portal) == before.revision_of(portal) + (if is_same { 0 } else { 1 })
}

fn is_down_or_reissued(before: State, after: State, portal: Str, villa: Str) -> Bool {
  listing = after.listings.get((portal, villa)) else return true
  listing.status is not :released or listing.sequence > before.last_sequence(portal)
}

fn are_all_down_or_reissued(before: State, after: State, portal: Str) -> Bool {
  keys = after.listings.all().under(portal).keys()
  keys.all(((_, villa)) => is_down_or_reissued(before, after, portal, villa))
}
