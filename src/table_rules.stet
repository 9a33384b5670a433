// The rules that every change has to pass, table by table. All of them are checked at each change,
// and those with a `proved require` are also proved for every route.
part of state

const max_portals = 100
const max_villas = 2_000

fn check_inviters(before: State, after: State, edit tx: Tx) {
  inviter_is_caller =
    after.inviters.all_changes(before.inviters, (_, _, inviter) => inviter == tx.user_id)
  tx.guard_rule("an invitation is recorded under whoever gave it", inviter_is_caller)
}

fn check_portals(before: State, after: State, edit tx: Tx) {
  State { portals, revisions, .. } = after

  by_manager = portals.all_changes(before.portals, (_, _, _) => tx.role == Role.manager.rank)
  tx.guard_rule("only a manager defines a portal", by_manager)

  none_removed = portals.all_changes(before.portals, (_, _, profile) => profile is not none)
  portals_stay = tx.keeps_rule("portals are never removed", none_removed)
  proved require portals_stay

  scales_are_unambiguous = portals.all_changes(before.portals, (_, _, profile) => {
    scale = profile?.beach else return true
    scale.is_unambiguous()
  })

  one_distance_per_code =
    tx.keeps_rule("a beach code stands for one distance", scales_are_unambiguous)
  proved require one_distance_per_code

  no_code_is_flawed = portals.all_changes(before.portals, (_, _, profile) => {
    legibility.flaw_in_profile(profile else return true) is none
  })

  codes_are_legible = tx.keeps_rule("new text is legible", no_code_is_flawed)
  proved require codes_are_legible

  all_down_or_reissued = portals.all_changes(before.portals, (portal, _, _) => {
    are_all_down_or_reissued(before, after, portal)
  })

  editions_follow_portal = tx.keeps_rule(
    "an edition is reissued when its facts or its portal change",
    all_down_or_reissued,
  )
  proved require editions_follow_portal

  // So whoever names a portal's current revision has seen its current definition.
  changes_get_next_revision = portals.all_changes(before.portals, (portal, _, _) => {
    revision_follows_definition(before, after, portal)
  })

  revisions_need_a_change = revisions.all_changes(before.revisions, (portal, _, _) => {
    revision_follows_definition(before, after, portal)
  })

  revisions_count_definitions = tx.keeps_rule(
    "a portal's revision counts its definitions",
    changes_get_next_revision and revisions_need_a_change,
  )
  proved require revisions_count_definitions

  tx.guard_rule(
    "there are at most 100 portals",
    portals.size() <= max_portals,
    message: "There are too many portals.",
  )
}

fn check_villas(before: State, after: State, edit tx: Tx) {
  State { villas, confirmations, .. } = after

  no_text_is_flawed = villas.all_changes(before.villas, (_, _, villa) => {
    legibility.flaw_in_draft(villa?.draft else return true) is none
  })

  drafts_are_legible = tx.keeps_rule("new text is legible", no_text_is_flawed)
  proved require drafts_are_legible

  no_translation_is_flawed = villas.all_changes(before.villas, (_, _, villa) => {
    translations.flaw_in(villa?.draft else return true) is none
  })

  translations_match_text =
    tx.keeps_rule("a draft's translations match its text", no_translation_is_flawed)
  proved require translations_match_text

  by_staff = villas.all_changes(before.villas, (_, _, _) => access.is_staff(tx.role))
  tx.guard_rule("only staff draft a villa", by_staff)

  same_owner_and_newer = villas.all_changes(before.villas, (_, old_villa, new_villa) => {
    (some(was), some(now)) = (old_villa, new_villa) else return true
    now.owner_id == was.owner_id and (now.draft == was.draft or now.revision > was.revision)
  })

  edits_only_revise_drafts = tx.keeps_rule(
    "a villa keeps its owner, and a new draft has a new revision",
    same_owner_and_newer,
  )
  proved require edits_only_revise_drafts

  exist_or_are_unconfirmed = villas.all_changes(before.villas, (id, _, villa) => {
    villa is not none or not confirmations.has(id)
  })

  no_facts_outlive_villa =
    tx.keeps_rule("a deleted villa has no confirmed facts", exist_or_are_unconfirmed)
  proved require no_facts_outlive_villa

  tx.guard_rule(
    "there are at most 2,000 villas",
    villas.size() <= max_villas,
    message: "There are too many villas.",
  )
}

fn check_confirmations(before: State, after: State, edit tx: Tx) {
  State { confirmations, portals, .. } = after

  by_owner_as_drafted = confirmations.all_changes(before.confirmations, (id, _, confirmation) => {
    confirmed = confirmation else return true
    villa = before.villas.get(id) else return false
    tx.user_id == villa.owner_id
      and confirmed.revision == villa.revision
      and confirmed.facts == villa.draft
  })

  only_owner_confirms =
    tx.keeps_rule("only a villa's owner confirms it, and just as it's drafted", by_owner_as_drafted)
  proved require only_owner_confirms

  all_down_or_reissued = confirmations.all_changes(before.confirmations, (villa, _, _) => {
    portals.all().keys().all(portal => is_down_or_reissued(before, after, portal, villa))
  })

  editions_follow_facts = tx.keeps_rule(
    "an edition is reissued when its facts or its portal change",
    all_down_or_reissued,
  )
  proved require editions_follow_facts
}

fn check_listings(before: State, after: State, edit tx: Tx) {
  State { listings, last_sequences, .. } = after

  released_by_staff = listings.all_changes(before.listings, ((portal, villa), _, _) => {
    access.is_staff(tx.role)
      or before.is_released(portal, villa)
      or not after.is_released(portal, villa)
  })

  tx.guard_rule("only staff release an edition", released_by_staff)

  no_obstacles = listings.all_changes(before.listings, ((portal, villa), _, listing) => {
    listing?.status != :released or after.obstacle(portal, villa) is none
  })

  releases_qualify =
    tx.keeps_rule("only a confirmed and complete edition is released", no_obstacles)
  proved require releases_qualify

  // A portal asks for what comes after the last number that it saw.
  numbers_are_new = listings.all_changes(before.listings, ((portal, _), _, listing) => {
    listing is some(latest)
      and before.last_sequence(portal) < latest.sequence <= after.last_sequence(portal)
  })

  numbers_only_rise = last_sequences.all_changes(before.last_sequences, (portal, _, _) => {
    before.last_sequence(portal) <= after.last_sequence(portal)
  })

  news_is_in_order = tx.keeps_rule(
    "every change to a listing comes next in its portal's feeds",
    numbers_are_new and numbers_only_rise,
  )
  proved require news_is_in_order
}

fn check_versions(before: State, after: State, edit tx: Tx) {
  all_down_or_reissued = after.versions.all_changes(before.versions, (portal, _, _) => {
    are_all_down_or_reissued(before, after, portal)
  })

  editions_follow_version =
    tx.keeps_rule("an edition is reissued when a new build derives it", all_down_or_reissued)
  proved require editions_follow_version
}

// Whether the revision went up by one if the definition changed, and otherwise stayed as it was.
fn revision_follows_definition(before: State, after: State, portal: Str) -> Bool {
  is_same = after.portals.get(portal) == before.portals.get(portal)
  after.revision_of(portal) == before.revision_of(portal) + (if is_same { 0 } else { 1 })
}

fn is_down_or_reissued(before: State, after: State, portal: Str, villa: Str) -> Bool {
  listing = after.listings.get((portal, villa)) else return true
  listing.status is not :released or listing.sequence > before.last_sequence(portal)
}

fn are_all_down_or_reissued(before: State, after: State, portal: Str) -> Bool {
  keys = after.listings.all().under(portal).keys()
  keys.all(((_, villa)) => is_down_or_reissued(before, after, portal, villa))
}
