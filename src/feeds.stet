// The two feeds that a portal collects. Each villa that it has ever been given is in just one of
// them, as of the latest news, so an old removal notice can't undo a newer edition.
import error
import json { Json }
import server/http { Request }
import server/rules
import server/verbs { Verbs }
import ./access { Portal }
import ./listing/edition { Edition }
import ./listing/gaps
import ./paging { PageSize }
import ./state { database, Feed, Listing, State }

pub fn add_routes(edit router: http.Router<Text>) {
  router.with(access.portal_keys_only, group => {
    group.read("GET /feeds/editions", editions)
    group.read("GET /feeds/removals", removals)
  })
}

// Call this before serving. An edition is derived as it's read, so a new build could otherwise
// change it without its portal being told.
pub fn reissue_outdated() {
  for portal in database.state().portals.all().keys() {
    if not database.state().is_outdated(portal) { continue }
    database.change(rules.no_caller(), (state, tx) => {
      tx.allow_when_full()  // or else a full server couldn't start
      state.reissue_portal(portal, tx.now)
    })
  }
}

data Position is http.Query { after: Size = 0, limit: PageSize = 50 }

// `next` is what to send as `after`, whether that's now or when there may be more.
data Batch<T> { items: List<T>, next: Int, has_more: Bool }
Batch<T: Json> is Json

data Released is Json { sequence: Int, villa_id: Text, updated_at: Moment, edition: Edition }
data Removed is Json { sequence: Int, villa_id: Text, removed_at: Moment }

fn editions(portal: Portal, request: Request, position: Position) -> Batch<Released> {
  database.read(request, state => editions_batch(state, portal, position))
}

fn removals(portal: Portal, request: Request, position: Position) -> Batch<Removed> {
  database.read(request, state => removals_batch(state, portal, position))
}

fn editions_batch(state: State, portal: Portal, position: Position) -> Batch<Released> {
  claim succeeds == (position.after <= state.last_sequence(portal.id))
  claim if succeeds {
    is_next_part(
      result,
      state,
      portal.id,
      :editions,
      position,
      item => (item.villa_id, item.sequence),
    )
  }

  claim if succeeds {
    every item in result.items {
      is_confirmed_edition(item.edition, state, portal.id, item.villa_id)
    }
  }

  news = news_in(state, portal.id, :editions, position)
  items = news.items.map(((villa_id, listing)) => Released {
    sequence: listing.sequence,
    villa_id,
    updated_at: listing.changed_at,
    edition: released_edition(state, portal.id, villa_id),
  })

  Batch { items, next: news.next, has_more: news.has_more }
}

fn removals_batch(state: State, portal: Portal, position: Position) -> Batch<Removed> {
  claim succeeds == (position.after <= state.last_sequence(portal.id))
  claim if succeeds {
    is_next_part(
      result,
      state,
      portal.id,
      :removals,
      position,
      item => (item.villa_id, item.sequence),
    )
  }

  news = news_in(state, portal.id, :removals, position)
  items = news.items.map(((villa_id, listing)) => {
    Removed { sequence: listing.sequence, villa_id, removed_at: listing.changed_at }
  })

  Batch { items, next: news.next, has_more: news.has_more }
}

fn released_edition(state: State, portal: Str, villa: Str) -> Edition {
  // So neither panic can happen in a state that the routes have made.
  proved require if state.is_valid() { state.qualifies(portal, villa) }
  claim is_confirmed_edition(result, state, portal, villa)

  confirmed = state.confirmations.get(villa) else panic("a released villa is confirmed")
  profile = state.portals.get(portal) else panic("portals are never removed")
  proof gaps.no_gaps_means_complete(confirmed.facts, profile)
  edition.edition_for(confirmed.facts, profile)
}

// Each item is a villa's id and its listing.
fn news_in(state: State, portal: Str, feed: Feed, position: Position) -> Batch<(Text, Listing)> {
  claim succeeds == (position.after <= state.last_sequence(portal))
  claim if succeeds {
    is_next_part(result, state, portal, feed, position, item => (item.0, item.1.sequence))
  }

  // Otherwise a portal with a wrong position would silently miss its news.
  if position.after > state.last_sequence(portal) {
    fail error.conflict(
      "the feeds haven't got that far, so start again from 0",
      code: "unknown_position",
    )
  }

  rows = rows_after(state, portal, feed, position.after, position.limit + 1)
  shown = rows.first_items(position.limit)
  Batch {
    items: shown.map(((key, listing)) => (key.1, listing)),
    next: shown.last()?.1.sequence else position.after,
    has_more: rows.size > shown.size,
  }
}

// The first `limit` of the feed's rows that come after the sequence number `after`.
fn rows_after(
  state: State,
  portal: Str,
  feed: Feed,
  after: Int,
  limit: Size,
) -> List<((Text, Text), Listing)> {
  claim result.size <= limit
  claim every (key, listing) in result {
    sequence_in(state, portal, feed, key.1) == listing.sequence and listing.sequence > after
  }

  claim every i in 0..result.size {
    every j in 0..i { result[j].1.sequence <= result[i].1.sequence }
  }

  claim every villa: Text {
    if sequence_in(state, portal, feed, villa) is some(sequence)
        and sequence > after
        and result.size < limit {
      result.any(row => row.0 == (portal, villa))
    }
  }

  claim every villa: Text {
    if sequence_in(state, portal, feed, villa) is some(sequence)
        and sequence > after
        and result.last() is some(last)
        and sequence < last.1.sequence {
      result.any(row => row.0 == (portal, villa))
    }
  }

  whole = match feed {
    :editions => state.listings.all_by(it => it.editions)
    :removals => state.listings.all_by(it => it.removals)
  }

  walk = whole.after((portal, after)).under(portal)
  spec plan = walk.plan
  prove every villa: Text {
    if sequence_in(state, portal, feed, villa) is some(sequence) and sequence > after {
      plan.rows.get((portal, villa)) is not none
    }
  }

  rows = walk.limit(limit).to_list()
  prove every (key, listing) in rows { key.0 == portal and state.listings.row(key) == listing }
  prove every (key, listing) in rows { sequence_in(state, portal, feed, key.1) == listing.sequence }
  prove every (_, listing) in rows { listing.sequence > after }
  rows
}

// The villa's sequence number, if its latest news for the portal is in this feed.
spec fn sequence_in(state: State, portal: Str, feed: Feed, villa: Str) -> Int? {
  listing = try state.listings.row((portal, villa))
  if (listing.status is :released) == (feed is :editions) { listing.sequence } else { none }
}

// Whether `batch` is what follows `position` in this feed of this portal. `news_of` gives an item's
// villa and sequence number.
spec fn is_next_part<T: Owned>(
  batch: Batch<T>,
  state: State,
  portal: Str,
  feed: Feed,
  position: Position,
  news_of: fn(T) -> (Text, Int),
) -> Bool {
  sent = batch.items.map(news_of)
  is_own_news = every (villa, sequence) in sent {
    sequence_in(state, portal, feed, villa) == sequence and position.after < sequence <= batch.next
  }

  is_in_order = every at in 1..sent.size { sent[at - 1].1 <= sent[at].1 }
  is_full = sent.size == position.limit or (sent.size < position.limit and not batch.has_more)
  skips_nothing = every villa: Text {
    if sequence_in(state, portal, feed, villa) is some(sequence) and sequence > position.after {
      sent.any(item => item.0 == villa) or (batch.has_more and sequence > batch.next)
    }
  }

  // Later news has higher numbers than the last, so it will be after `next` too.
  can_go_on = position.after <= batch.next <= state.last_sequence(portal)
  is_own_news and is_in_order and is_full and if state.is_valid() { skips_nothing and can_go_on }
}

// Whether `listed` is the portal's edition of what the owner confirmed, and lacks nothing.
spec fn is_confirmed_edition(listed: Edition, state: State, portal: Str, villa: Str) -> Bool {
  state.confirmations.row(villa) is some(confirmed)
    and state.portals.row(portal) is some(profile)
    and if edition.edition_for(confirmed.facts, profile) returns derived {
      listed == derived
        and if state.is_valid() { gaps.is_complete(derived, confirmed.facts, profile) }
    }
}
