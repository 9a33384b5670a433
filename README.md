# Villa Listings for Portals

This HTTP service is for an agency that advertises its villas on several rental portals, each of which has its own categories and limits. It turns one confirmed description of a villa into an *edition* for each portal, without overstating what the house offers.

An agent drafts a villa, and its owner confirms it. A manager defines each portal's languages, categories, required fields, length limits and banned words. Staff, who are the agents and managers, preview each edition, with a report of what it loses and lacks, and release it. Each portal collects its editions from one feed of its own, and its removal notices from another.

Editing a draft changes nothing on a portal until the owner confirms it. A released edition then follows the new facts at once, as it follows a new definition of its portal. If that leaves it without something that the portal needs, it's taken down until staff release it again.

NOTES.md lists the rules that must always hold, and the finer points that this page leaves out, such as what happens when memory is full.

## Running it

Build the server, and start it with its first manager:

    stet build
    MANAGER_NAME=marta MANAGER_PASSWORD='a long password' tmp/main

It listens on `HOST` and `PORT` (127.0.0.1:8080), and keeps its data in the folder `DATA` (data/). If every manager is ever locked out, restart it with a `MANAGER_NAME` that nobody has. That adds another manager, whose password is `MANAGER_PASSWORD`.

While the new server is running, paste this into another shell. It needs curl and Python, and takes a villa from its draft to a portal.

```sh
api() { curl -s -X "$2" "127.0.0.1:8080$3" -H "Authorization: Bearer $1" ${4:+--json "$4"}; }
post() { curl -s "127.0.0.1:8080$1" --json "$2"; }
field() { python3 -c "import json, sys; print(json.load(sys.stdin)['$1'])"; }

# The manager defines a portal, and issues its key.
marta=$(post /login '{"name": "marta", "password": "a long password"}' | field token)
api $marta PUT /portals/sol '{
  "title_limit": 20, "description_limit": 60, "required": ["licence", "sleeps"],
  "features": [{"code": "PISCINA", "means": {"kind": "pool"}}],
  "beds": [{"code": "DOBLE", "means": "double"}],
  "beach": {"type": "units", "unit": "min_walk", "metres": 80}}'
sol=$(api $marta POST /portals/sol/keys '{"label": "Sol", "password": "a long password"}' | field key)

# She invites an owner, who chooses a password.
invited=$(api $marta POST /people '{"name": "olga", "role": "owner"}')
post /join '{"code": "'$(echo "$invited" | field code)'", "password": "another long one"}'
olga=$(post /login '{"name": "olga", "password": "another long one"}' | field token)

# A manager may do an agent's work, so she drafts the villa too.
villa=$(api $marta POST /villas '{"owner_id": "'$(echo "$invited" | field id)'", "draft": {
  "titles": ["Casa Azul, above the bay", "Casa Azul"], "town": "Jávea", "licence": "VT-123456-A",
  "bedrooms": 2, "bathrooms": 1, "beds": ["king", "double"], "max_guests": 6,
  "features": [{"kind": "pool", "qualities": ["private"]}], "beach_metres": 430,
  "description": ["A whitewashed house with sea views.", "The terrace faces south."],
  "notices": ["The pool is not fenced."]}}' | field id)

api $olga PUT /villas/$villa/confirmation '{"revision": 1}'
api $marta GET /villas/$villa/editions/sol
api $marta PUT /villas/$villa/releases/sol
api $sol GET /feeds/editions
```

The last reply has this edition in it. The preview, two requests earlier, also lists what was lost, such as that the pool is private.

```json
{"title": "Casa Azul", "town": "Jávea",
 "description": "A whitewashed house with sea views. The pool is not fenced.",
 "licence": "VT-123456-A", "bedrooms": 2, "bathrooms": 1, "sleeps": 4,
 "beds": [{"code": "DOBLE", "count": 2}], "features": ["PISCINA"],
 "beach": {"code": "min_walk", "count": 6, "within_metres": 480}}
```

## Routes

A person sends their token, and a portal its key, as `Authorization: Bearer …`. A refusal is `{"error": CODE, "message": …}`. Lists of people, portals and villas take `?limit=` and `?from=`, which is the last page's `next`.

| Route | Who | Body, or what it does |
|-|-|-|
| `POST /join` | anyone | `code`, `password`. Accepts an invitation |
| `POST /login` | anyone | `name`, `password`. Returns a `token` |
| `POST /logout`, `POST /password` | any person | The second takes `old_password` and `new_password` |
| `GET /people` | staff | Each has `invited_by`, the id of the manager who gave their latest code. It's null for a manager whom `MANAGER_NAME` added |
| `POST /people` | manager | `name`, and `role`: `owner`, `agent` or `manager`. Returns a `code` to hand over. Inviting a manager also needs your own `password`: without it the reply is 400, and a wrong one gets 403 `bad_password` |
| `POST /people/:id/invitation` | manager | A new code, for an owner or agent who is locked out |
| `DELETE /people/:id` | manager | Dismisses them, and takes an owner's villas off every portal |
| `GET /portals`, `GET /portals/:portal` | staff | Each has its `id`, its `revision`, and its definition as `profile` |
| `PUT /portals/:portal` | manager | The portal's definition, with `?revision=` and `?remove_up_to=`. Its id is 1 to 40 lower-case letters, digits or hyphens, and any other gets 400 with the `field` `portal` |
| `GET`, `POST /portals/:portal/keys` | manager | `label`, and the manager's `password`. The `key` is shown once |
| `DELETE /portals/:portal/keys/:id` | manager | |
| `GET /villas`, `GET /villas/:id` | staff, its owner | The draft, the confirmed facts and the status on each portal |
| `POST /villas` | staff | `owner_id`, `draft` |
| `PUT /villas/:id` | staff | `draft`, and the `revision` that it replaces |
| `DELETE /villas/:id` | staff | Also takes it off every portal |
| `PUT /villas/:id/confirmation` | its owner | The `revision` that they read |
| `DELETE /villas/:id/confirmation` | staff, its owner | Also takes it off every portal |
| `GET /villas/:id/editions/:portal` | staff | The `edition`, and what's `lost`, `missing` and `untranslated`. `?of=draft` previews the draft |
| `PUT`, `DELETE /villas/:id/releases/:portal` | staff | Releases or withdraws the edition |
| `GET /feeds/editions`, `GET /feeds/removals` | a portal's key | `?after=` and `?limit=` |
| `GET /healthz` | anyone | |

## Describing villas and portals

Only `titles` and `town` are needed in a draft, and only the two limits in a portal. A portal's `required` can name any of an edition's fields, and `notices`.

- **Features** have a `kind` and up to five `qualities`, in lower-case words of the agency's choosing. A portal's category `means` a feature too. It's true of a villa's feature that has that kind and all of those qualities.
- **Beds** are `single`, `double`, `queen`, `king`, `bunk`, `bed` (of no stated size), `sofa_bed`, `double_sofa_bed` or `cot`. A king or a queen may be listed as a double, a double sofa bed as a sofa bed, and anything but a sofa bed or a cot as a bed. `bed`, `single` and `sofa_bed` sleep one, a cot none, and the others two.
- **The beach** is in whole units, as above, or in bands: `{"type": "bands", "bands": [{"code": "CERCA", "up_to_metres": 500}]}`.
- **Titles** go in order of preference, and the first that fits and has no banned word is used.
- **A description** is a list of sentences, which are dropped from its end until it fits with the `notices`. So put a caveat in the same entry as what it qualifies, or in the notices. Each sentence and notice ends with one of . ! ? … 。 ！ ？ ؟ । and they're joined by one space.

Each title, the town, the licence, each sentence, each notice and each translation needs at least one Unicode letter or number. None of them, and no code or unit in a portal's definition, may have a control character, U+2028, U+2029, U+202A to U+202E, or U+2066 to U+2069. Otherwise the reply is 400, and its `field` says where.

The rule goes no further. Other invisible characters, such as a zero-width space, are allowed beside a letter. So is a letter that looks blank, such as U+3164, or like another. Nothing checks that a licence is real, or that text makes sense.

## Languages

A draft may give its own `language`, and `translations` into up to ten others. The owner confirms them along with the rest. **Only the owner checks what a translation means:** if they confirm "Fenced pool." for "Piscina sin vallar.", that's what is published.

```json
{"titles": ["Casa Azul"], "town": "Jávea", "language": "es",
 "description": ["Casa con vistas al mar.", "Terraza al sur."],
 "notices": ["Piscina sin vallar."],
 "translations": [
   {"text": "Casa Azul", "into": {"de": "Blaues Haus", "en": "Blue House"}},
   {"text": "Casa con vistas al mar.", "into": {"de": "Haus mit Meerblick.", "en": "House with sea views."}},
   {"text": "Piscina sin vallar.", "into": {"en": "Unfenced pool."}}]}
```

A language is two lower-case letters. Each `text` is exactly one of the draft's titles, sentences or notices, and has one entry, so rewording a notice means changing its entry too. A translation obeys every rule for its text. Anything else gets 400, with a `field` such as `draft.translations[2].into.en`. Any text may be left untranslated, and nothing else, such as the town, is translated.

A portal may list up to five `languages`, best first. With none, it gets the draft's own text. Otherwise its edition is in the first of them in which none of `title`, `description` and `notices` is missing. If there's no such language, the preview shows the first, and it can't be released. A draft that gives no `language` can't be released on a portal that lists any.

The notice above has no German, so this is the preview on `{"title_limit": 20, "description_limit": 80, "languages": ["de", "en"]}`:

```json
{"revision": 1,
 "edition": {"language": "en", "title": "Blue House", "town": "Jávea",
             "description": "House with sea views. Unfenced pool.",
             "sleeps": 0, "beds": [], "features": []},
 "lost": [{"about": "language", "language": "de", "missing": [{"field": "notices", "reason": "untranslated"}]},
          {"about": "description", "dropped": ["Terraza al sur."]}],
 "missing": [],
 "untranslated": {"de": ["Terraza al sur.", "Piscina sin vallar."], "en": ["Terraza al sur."]}}
```

The limits count the translated text. An untranslated title is skipped, and the description stops before the first untranslated sentence. Losses quote the draft's own text, and `untranslated` is the translator's list. A portal with no languages has neither that list nor `language`.

A released edition may change language when its villa is confirmed or its portal is redefined. The portal is told, and that doesn't count toward `remove_up_to`.

## Banned words

A portal may list up to 50 `banned_words`, each of 1 to 40 Unicode letters or numbers, as in `"banned_words": ["whatsapp", "efectivo"]`. A letter or number may have visible combining marks after it, as in "नकदी", and those count toward the 40. Anything else gets 400, with a `field` such as `banned_words[1]`.

A word is a whole, unbroken run of letters and numbers. Case is ignored, but accents count. So "bar" is found in "Snack-BAR", but not in "barbacoa" or "bár". The letters i, I, İ and ı count as one, so "nakit" is found in "NAKİT".

A text has a word if it has it either as written, or with all of its invisible characters (Unicode's default ignorable ones) taken out. So "Barzahlung" with a soft hyphen after "Bar" has both "barzahlung" and "bar". Text that's kept is sent with those characters still in it.

The text is checked as that portal would get it, so a translation is checked in place of its text. The town, the licence and codes aren't checked.

**Phrases, other spellings and words that touch other letters aren't caught.** "en efectivo" can't be banned as a phrase, and "whatsapp" doesn't catch "wasap" or "Whats App". Greek capitals drop their accents, so "ΜΕΤΡΗΤΑ" needs a ban of its own beside "μετρητά". "whatsapp" isn't found in "请用WhatsApp联系。", or in "WhatsAppℹ️", whose emoji Unicode counts as a letter. Nor is "现金" found in "只收现金。".

- **A title** that has one is skipped. The preferred title is then lost as `{"about": "title", "banned": "…"}`, which quotes the draft's own text. If every available title has one, `title` is missing as `banned`.
- **A description** stops before a sentence that has one, and the rest are `dropped`. If that's the first sentence, a required `description` is missing as `banned`.
- **A notice** is never left out. If it has one, the edition has no description, and `notices` is missing as `banned`, as is a required `description`. So the portal gets another of its languages, or not that villa.

If several reasons apply, `untranslated` comes first, then `banned`, then `too_long`. The translator's list takes no account of bans. Like any other gap, one that's `banned` can change an edition's language, or take it down and count toward `remove_up_to`.

**A ban can drop a caveat that's a sentence of its own.** Banning "efectivo" turns "Piscina climatizada. Solo con suplemento en efectivo." into "Piscina climatizada.". It can also empty a description that isn't required, even if another of the portal's languages has one.

## Redefining a portal

A portal's `revision` is 1 when it's new, and each definition that changes it adds one. Send the one that you're replacing as `?revision=N`. It's 0 unless you send it, which is right only for a new portal. If it isn't the current one, the reply is 409 `stale_revision` and nothing changes, so read the portal again and make your change to that. This comes after any 400, and before `would_remove`. Sending the very definition that already stands is 200 and changes nothing, whatever revision it names.

A released edition that the new definition leaves incomplete comes down. `?remove_up_to=N` says how many may, and it's 0 unless you send it. If more would, the reply is 409 `would_remove` and nothing changes. Its `villas` has every villa that would come down, each with its `villa_id` and the `missing` that its preview would then give.

An accepted definition's reply has `removed`, the ids of those that came down. Both lists are in order of id. Putting the old definition back releases nothing again, so keep that list.

## Dismissing people

Dismissing an owner retracts all of their confirmations, and each portal that had one of their villas gets a removal notice. The drafts stay. Inviting them again restores nothing: they confirm afresh, and staff release afresh.

Unless there's 4 KB of memory to spare for each edition, the villas come down one at a time, and the owner is dismissed last. A crash can then leave some villas retracted and the owner not yet dismissed. So send a dismissal with an `Idempotency-Key` header, and send it again under that key if it gets no answer. That finishes one that was cut off partway. A repeat of a finished one gets 204 and changes nothing, for the day that the key lasts.

Dismissing staff takes nothing down. But a manager may have used any code that they gave, and may have kept any key, which works until it's revoked. So after dismissing a manager, go through every page of `GET /people` for those whose `invited_by` is that manager's id:

1. **Dismiss each manager** among them, since a manager can't be invited again, and take all of these steps for them too. Invite any whom you still want under a new name.
2. **Invite each owner and agent again,** and hand over the code yourself. That ends the account's sessions and its password. Dismiss any whom you don't know, and leave those who are already dismissed. To take an owner's villas down until they've checked them, dismiss the owner before you invite them again.
3. **Have those owners check their villas,** since what was confirmed in their name stands.
4. **Replace the manager's keys.** In each portal's `GET /portals/:portal/keys`, those have the manager's id as their `creator`. Issue a new key, give it to the portal, and revoke the old one. Do the same for any other key that they saw.

## Collecting the feeds

Start each feed at `after=0`, and then send the `next` that it last returned. Add or replace a villa for an edition, and take it down for a removal notice. A feed has only each villa's latest news, so a notice may name a villa that you never collected. The two feeds share one `sequence`: if you fetch them at the same time, the higher number wins for a villa.

If the service's data is ever restored from a backup, revoke the portals' keys before they can reach it. Give a portal its new key once it has dropped all of its villas, and will start again at `after=0`. Its old positions would skip news.

## Upgrading

Take a backup first, since an earlier build may refuse data that a later one has opened. Then start the new build on the same data.

- **The first start may reissue every edition,** so portals may get unchanged ones again. A build does that if it derives editions differently. An edition only changes or comes down if today's rules call for it, as when it has a banned word that the earlier build missed, and its portal is told.
- **Managers' invitations from before the inviter's password was needed last their week.** Look in `GET /people` for any that you don't expect.
- **A draft or a definition that would now be refused stands until it's replaced.** That covers illegible text, and bands that give one code to two distances. Such a draft can still be confirmed and released as it is, but either gets 400 if it's sent again.
- **If a dismissed owner's villas are still up,** dismiss the owner again.
- **A portal that was saved without a revision** has revision 1.

## Sizes and times

The service holds up to 2,000 villas and 100 portals, and a request's body may have 64 KiB. The figures below are for a full server. **Times vary** with the machine and its load, so take them as a rough guide. Other writes wait while a portal is redefined or an owner is dismissed. A start that reissues the editions takes up to as long as redefining each portal would.

- With the largest records, it took about 425 MB of memory, and redefining a portal that had every villa took 9 s. test/largest.py tries this.
- With 400 texts in ten languages in every villa, it took about 2.2 GB, and redefining a portal took under a second. test/largest_translated.py tries this.
- With 64 KiB of notices in every villa, redefining a portal that bans 50 words took 4 s for Spanish text. The slowest text that we could devise has taken from 23 to 40 s, and the route's limit is 60 s. slow/banned_words.py tries this.
- Dismissing an owner who had every villa on every portal took 5 s and about 250 MB more. slow/dismissal.py tries this.

## What's proved, and what's tested

`stet prove --thorough` checks the proofs, which cover every input. `stet test --thorough --scripts` runs the tests, which cover only the cases that they try.

### An edition and its report

These things are proved of the whole edition, for every villa and portal:

- Its feature codes are just those of each feature's most specific true categories, once each. A true category is only left out for a narrower one whose code says as much, whichever of its meanings a guest takes.
- Each bed is counted once, under its most specific true category, if there is one. Adding up the lines gives no more beds of any kind, and no more places, than the villa has.
- It sleeps as many as the beds hold, or `max_guests` if that's fewer.
- The beach is at the nearest point on the portal's scale that's no nearer than it is. It's only left out if there's none.
- It's in the first of the portal's languages in which no title, description or notices are missing, or else in the portal's first. It names a language unless the portal lists none.
- Its title and description use only the villa's translations into that language. If that's the villa's own language, or the portal lists none, they use only its own text.
- Its title, and each sentence and notice, has passed the search for banned words, as it reads in that language. The search itself is only tested.
- The title is the first that's available, isn't banned and fits. The description is as many of the first sentences as are available, aren't banned and fit, whole, and then every notice. It's only left out if a notice is unavailable or banned, or the notices alone don't fit.
- If nothing is missing, it has every notice, whole, in its language and within the portal's limit.
- The town, the licence and the numbers of rooms are as given.
- The preferred title, the description, `max_guests`, the beach, each kind of bed and each feature is either stated in full or reported as lost, and never both. A loss says just what was dropped, and what's listed in its place.
- The losses begin with the languages that were passed over, in order. Each says which of the title, the description and the notices it was missing, and why.
- If the edition lacks a title, the villa's notices or a required field, that's reported missing, with the right reason. Nothing else is.

The translator's list for a language is proved to have just the texts that are unavailable in it, once each. Its order, and that a preview has one for each of the portal's languages, are only tested.

The search for banned words is tested on examples, on every Unicode letter and number, and on generated words in any case, with invisible characters anywhere in them. Whole editions of generated villas are searched too, to test that joining sentences makes no new word.

These proofs take four things as given:

- What each kind of bed sleeps. Examples test that.
- That a portal's codes mean what the manager says they do.
- That each entry of a description, and its translation, is a whole sentence. Only its closing mark is checked.
- That free text is true, and in the language that it claims. Only the owner checks that, so a description can say "Sleeps 20." whatever the beds are.

### Changes

These rules are proved for every route, and are also checked at every change:

- Only the account of a villa's owner confirms it, and what's confirmed is the draft as it then stands. That this is the revision that the owner read is only tested. A manager can take that account over, as NOTES.md says.
- An edition is only released, or reissued, if it's confirmed and nothing is missing.
- A portal's revision goes up by one when its definition changes, and at no other time.
- No new definition of a portal gives one code to two distances from the beach. So under one, a villa never gets the code of a band that it's beyond.
- No new draft or definition is saved unless it passes the check for control characters, and for text with no letter or number. That check itself is only tested, on every Unicode character and in every text field.
- In a saved draft, each translation is of one of its own texts, and no text has two entries. A title's translation has the form of a title, and a sentence's or a notice's that of a sentence. The rules on which languages a draft may have, and that a good draft is accepted, are only tested.
- When confirmed facts or a portal's definition change, each edition that depends on them is reissued or taken down, with a new sequence number.

The next two are proved to hold on a new server, and to stay true through every route. The feeds' proofs rest on them. Nothing checks the stored data for them, so data from an earlier build is taken on trust.

- Every released edition is confirmed and complete.
- No two villas on a portal share a sequence number. An edition that appears, goes or may read differently gets a higher one than the portal has seen, unless the data has been restored from a backup.

It's proved of the functions that the routes call that a release is made if the edition is confirmed and complete, that a withdrawal takes it down, and that confirming, retracting and redefining a portal take down just the editions that no longer qualify.

The function that redefines a portal is proved to change nothing unless it's given the current revision, and to refuse as stale just a different definition under another one. It names just the editions that it takes down, and they're no more than it was allowed. When it refuses, it changes nothing, and each villa that it names is released and would lack what it says. It's only tested that a definition within its allowance is accepted, that a refusal names every such villa once, and that both lists are in order.

It's proved for every route that nobody is dismissed without a call to the function that retracts their confirmations. That function is proved to take all of their villas off every portal, to tell each portal, and to leave everyone else's up. It's only tested that the retractions are saved along with the dismissal, and that a dismissed owner can't then confirm.

It's also proved that every dismissal is made in the kind of write that saves its request's idempotency key. That a repeat then changes nothing is only tested, with memory short and plentiful, and through crashes.

It's proved for every route that nobody is given the manager's role unless the password check has passed in that request. It's only tested that the check is of the inviter's own password, and that nobody can get a new code for a manager's account.

It's checked at every change, but not proved, that only staff draft villas and release editions, that only a manager defines portals, and that there are at most 2,000 villas and 100 portals.

### Feeds and privacy

These things are proved of the functions that build the replies:

- A batch has only its own portal's latest news for that feed, in order, and skips none between `after` and `next`. If `has_more` is false, nothing comes after it. It's only refused for a position beyond the latest news.
- Each edition in it is that portal's edition of the confirmed facts, and is complete.
- An owner who asks for a villa gets the same reply, or the same refusal, whatever other people's villas are. Their list has only their own.

The proofs about stored data take the store's word for how its tables and indexes work.

### Only tested

Tests check the following, and nothing proves it:

- A token or a key leads to the right person or portal. Each route passes the right caller and facts to the proved functions, and sends the right JSON.
- A portal that follows its feeds ends up right. A model follows two owners' three villas on two portals whose languages and bans change, in small batches, and compares whole editions. It also shows that a repeated request isn't news.
- An owner's list has all of their villas, and its cursors, the other routes and the feeds' refusals give nothing away. These tests run the server with and without a secret, and compare what outsiders are sent. Nothing checks how long a reply takes.
- A new build reissues an earlier one's editions. That rests on `edition.version` being raised, so a test fails, and says to raise it, if any of 6,000 fixed cases gets another edition or other gaps under the same version. Of those, 4,000 have languages, and 2,000 have bans too. It can miss a change that shows in none of them.
- Data that four earlier builds saved opens, and its editions are as "Upgrading" says.
- An owner's requests store little. A villa can be taken down, or an owner dismissed, when memory is full.
- Only managers manage accounts, and `invited_by` names whoever gave the code that an account is held by.
- The rules still hold when requests race, or the server crashes.
