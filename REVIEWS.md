# Reviews

## 2027-01-07, of commit 980095a

**No bug was found.** All of this was tried on the built server:

- 12,000 random edits, confirmations, releases, withdrawals, redefinitions and kills, against a model written apart from the code. Over 15,000 previews matched it in language, text, bans, beds, features and beach. So did `would_remove`, `removed` and what three portals collected.
- Eight callers at once, with the server killed twelve times while busy, and the owner dismissed before six of those. No acknowledged edit was lost, and every portal ended up right.
- A stranger, a portal's key, another owner and an agent on the routes that aren't theirs. Repeats under one idempotency key, used and replaced codes, odd names, bad queries, and misspelt or repeated fields.
- The limits on banned words, and 25 pairs of a word and odd text.
- The largest and slowest text, in 2,000 villas on one portal and in one villa on 100 portals. The slowest request took 8 s.
- Full memory, the data of three earlier builds, a journal cut in half and a second server on the same data. The last two refuse to start, and say why.

### For the owner to decide

README.md or NOTES.md allows each of these, but it could hurt someone. Each was seen, and the worst is first.

1. **Turkish capitals get past a ban.** A portal that bans `indirim`, `kapıda` and `nakit` is sent "İndirim var. KAPIDA NAKİT.", and nothing is reported. Those are the ordinary capitals of those words, and the ticket says that case is ignored. Greek capitals drop their accents, so `μετρητά` misses "ΜΕΤΡΗΤΑ" too. Should these be caught, or must the manager ban both forms?
2. **A character that nobody can see gets a word past a ban.** `barzahlung` misses "Bar\u00adzahlung", whose soft hyphen can come with pasted text, and `bar` catches it instead. `whatsapp` misses "Whats\u200bApp". It also misses "WhatsAppℹ️", since Unicode counts that emoji as a letter, and "请用WhatsApp联系。". Should invisible characters be ignored, and should a change of script end a word?
3. **After a restore, a portal can miss a removal with no warning.** It had read its removals up to 3. The backup from before that was restored, and another villa was withdrawn. `after=3` then got 200 and no items, so that villa stays advertised. Only README.md's manual steps prevent it. You've accepted this before.
4. **Free text can overstate.** "Private pool. Sleeps 20." is published for a villa with no pool or beds, and the blank letter U+3164 passes as a title and as a required licence. You've accepted this before. But a ban can now cut off a caveat as well: banning `efectivo` turns "Piscina climatizada. Solo con suplemento en efectivo." into "Piscina climatizada.". Only the preview shows that. Is README.md's advice to keep a caveat in the same entry enough?
5. **A ban can empty a description although another language has one.** A portal lists `["de", "es"]`, bans `bar` and doesn't require a description. The villa's one sentence is "Vistas al mar.", or "Bar mit Meerblick." in German. The portal gets German, with `"description": ""`. Should it get the Spanish?
6. **When memory is full, an owner who is logged out can't take their villa down.** With `STET_MEMORY=128M` and 1,319 large drafts, an owner's or an agent's login got 507, even after a restart. A manager could still log in. Is it enough that the owner asks a manager?
7. **NOTES.md's two open questions stand.** Banning `efectivo` would take down a villa with the notice "Fianza en efectivo.", and banning the Hindi `नकदी` gets 400.

## 2027-01-07, a second review, of commit c69bfc3

**One bug was found.** It only shows when memory is short.

### Bug: a dismissal that's repeated under its idempotency key can be done again

The input, with `STET_MEMORY=128M`:

1. Define 100 portals as `{"title_limit": 50, "description_limit": 500}`. Give the owner Oscar 40 villas, each `{"titles": ["Casa"], "town": "Jávea"}`, confirmed and released on all of them.
2. An agent adds large drafts for another owner until they get 507, as in test/full.py.
3. The manager sends `DELETE /people/OSCAR` with `Idempotency-Key: dis`, and gets 204.
4. Delete 300 of the large drafts. Invite Oscar again. He joins, logs in and confirms a villa, and it's released on a portal.
5. The request of step 3 is sent again under the same key, as by a client that never saw the reply.

**The right answer** is 204, with nothing changed. A repeat under a key gets the first reply and isn't done again (`stet doc IDEMPOTENCY`), and README.md says to send this very request again if it gets no answer. NOTES.md lets a dismissal go one villa at a time, but not happen twice. The program gets it right without step 2, or if Oscar has only 10 villas.

**The program** answered 204, and dismissed Oscar a second time. His new token got 401, his new confirmation was gone, and the portal got a removal notice. Nothing in the reply says so, and he has to be invited, confirm and be released all over again. The same happened with 600 villas and no step 2, when no write had got 507.

### What else was tried

All on the built server, and none of it showed a bug:

- With memory full: 72 retractions and deletions of villas on 1 to 100 portals, with and without keys. Revoking and issuing a key, a new password, a logout, a new invitation, dismissing staff, and redefining a portal with 810 villas, before and after a restart.
- A dismissal that goes one villa at a time, while the owner confirms and staff release, when the client hangs up, and when the server is killed partway and it's sent again. The portal that was watched was left with none of the 200 villas, and was told of each.
- Eight callers using one code or inviting one name at once, and four changing one password. A dismissed manager's code. Restarts with `MANAGER_NAME` naming a dismissed manager, an owner, an invitee and someone new.
- A retraction, a withdrawal and a definition that changed nothing, repeated under their keys after later changes and a restart.
- Fractional and huge numbers, nulls, half a surrogate pair, bad UTF-8, a language repeated by an escape, and 30,000 nested lists.
- The data folder reached through a link, swapped for a copy while in use (a write gets 503), and unable to grow (507, and an owner can still retract). No acknowledged write was lost.
- 100 features that each fit 32 of a portal's 288 categories, and 100 callers collecting large editions at once. The slowest such round took 6 s.

### For the owner to decide

These add to the seven above. Each was seen, and the worst is first.

1. **A manager's stolen session is enough to take the agency over.** Issuing a key asks for the password, but inviting a manager doesn't. With only Marta's token, we invited a manager and joined as them. That account could issue a key and dismiss Marta, whose login then got 403. Should inviting a manager ask for the password too? Restarting with a new `MANAGER_NAME` adds another manager, which is a way back in that README.md doesn't give.
2. **One manager can undo another's ban with no warning.** Marta banned `whatsapp`. Mona then sent the earlier definition with a new `title_limit`, and got 200 with `"removed": []`. The ban was gone, and the portal was sent "Casa WhatsApp" at once. A villa's `revision` prevents this for drafts. Should a definition have one too?
3. **When memory is full, a portal with very long editions can't collect them in batches of the usual size.** With descriptions of 60,000 characters, `GET /feeds/editions` got 503, even after a restart, while `?limit=10` worked. Should a batch be cut short instead, or should README.md tell portals to ask for fewer?
4. **When memory is full, an invitee can't join, and isn't told why.** `POST /join` gets 503 "it can't be done now" with `Retry-After: 1`, and not the 507 that NOTES.md gives. The code works once there's room. But inviting someone again still succeeds then, and that ends their old password. Is it acceptable that they're locked out meanwhile?
