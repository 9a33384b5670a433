# Reviews

## 2027-01-07, of commit 980095a

**No bug was found.** All of this was tried on the built server:

- 12,000 random edits, confirmations, releases, withdrawals, redefinitions and kills, against a model written apart from the code. Over 15,000 previews matched it in language, text, bans, beds, features and beach. So did `would_remove`, `removed` and what three portals collected.
- Eight callers at once, with the server killed twelve times while busy, and the owner dismissed before six of those. No acknowledged edit was lost, and every portal ended up right.
- A stranger, a portal's key, another owner and an agent on the routes that aren't theirs. Repeats under one idempotency key, used and replaced codes, odd names, bad queries, and misspelt or repeated fields.
- The limits on banned words, and 25 pairs of a word and odd text.
- The largest and slowest text, in 2,000 villas on one portal and in one villa on 100 portals. The slowest request took 8 s.
- Full memory, the data of three earlier builds, a journal cut in half and a second server on the same data. The last two refuse to start, and say why.

### For the owner to decide

README.md or NOTES.md allows each of these, but it could hurt someone. Each was seen, and the worst is first.

1. **Turkish capitals get past a ban.** A portal that bans `indirim`, `kapıda` and `nakit` is sent "İndirim var. KAPIDA NAKİT.", and nothing is reported. Those are the ordinary capitals of those words, and the ticket says that case is ignored. Greek capitals drop their accents, so `μετρητά` misses "ΜΕΤΡΗΤΑ" too. Should these be caught, or must the manager ban both forms?
2. **A character that nobody can see gets a word past a ban.** `barzahlung` misses "Bar\u00adzahlung", whose soft hyphen can come with pasted text, and `bar` catches it instead. `whatsapp` misses "Whats\u200bApp". It also misses "WhatsAppℹ️", since Unicode counts that emoji as a letter, and "请用WhatsApp联系。". Should invisible characters be ignored, and should a change of script end a word?
3. **After a restore, a portal can miss a removal with no warning.** It had read its removals up to 3. The backup from before that was restored, and another villa was withdrawn. `after=3` then got 200 and no items, so that villa stays advertised. Only README.md's manual steps prevent it. You've accepted this before.
4. **Free text can overstate.** "Private pool. Sleeps 20." is published for a villa with no pool or beds, and the blank letter U+3164 passes as a title and as a required licence. You've accepted this before. But a ban can now cut off a caveat as well: banning `efectivo` turns "Piscina climatizada. Solo con suplemento en efectivo." into "Piscina climatizada.". Only the preview shows that. Is README.md's advice to keep a caveat in the same entry enough?
5. **A ban can empty a description although another language has one.** A portal lists `["de", "es"]`, bans `bar` and doesn't require a description. The villa's one sentence is "Vistas al mar.", or "Bar mit Meerblick." in German. The portal gets German, with `"description": ""`. Should it get the Spanish?
6. **When memory is full, an owner who is logged out can't take their villa down.** With `STET_MEMORY=128M` and 1,319 large drafts, an owner's or an agent's login got 507, even after a restart. A manager could still log in. Is it enough that the owner asks a manager?
7. **NOTES.md's two open questions stand.** Banning `efectivo` would take down a villa with the notice "Fianza en efectivo.", and banning the Hindi `नकदी` gets 400.
