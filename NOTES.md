# Notes

## Open questions about the spec
None.

## Rules that must always hold
1. A feature or a bed is never advertised as something narrower than it is. A pool never becomes a private pool.
2. A shortened description has only whole sentences, and every mandatory notice.
3. A villa is never advertised as sleeping more people than its confirmed beds do, and no bed is counted twice.
4. The beach is never advertised as nearer than it is.
5. A portal only gets what the villa's owner has confirmed, and only if it meets that portal's required fields and length limits.
6. A portal is told whenever one of its editions changes or is taken down.
7. An owner sees only their own villas, and a portal only its own feeds.
8. An edition says all that its portal allows, and has truthful words and room for, in the edition's language. Each fact that it doesn't state in full is reported as lost or missing, and no other fact is reported as lost.
9. A portal's definition never takes down more editions than the manager allowed, and a refused one changes nothing.
10. From an owner's dismissal until they confirm again, no portal is given their villa, and each portal that had it is told.
11. Data that an earlier build saved still opens, and its editions read as before.
12. On a portal that lists languages, an edition's title and description are wholly in the one that it names, which the portal listed. Every piece is confirmed text, or that text's confirmed translation.
13. No portal gets an edition without every notice, whole, in that edition's language and within its limit.
14. A draft's translation is of one of that draft's own titles, sentences or notices, and obeys every rule for that text.
15. No portal gets a title or a description with a word that it bans.
16. Nobody is made a manager through a token alone.
17. A portal's definition is only changed by a request that names its current revision.
18. A finished dismissal that's repeated under its idempotency key, while that key lasts, changes nothing.

## Other rules
- A manager says what a portal's code means, in the agency's words. If they define `PRIVATE_POOL` as just a pool, the service can't tell.
- Only the owner checks what free text or a translation means. "Private pool. Sleeps 20." is published for a villa with no pool or beds, if they confirm it.
- Any agent or manager may release an edition.
- A released edition follows newly confirmed facts or a new definition at once, with no second release, and may change language as it does. If it then lacks something that the portal needs, it's removed, and needs a new release.
- The feeds are separate in both senses: each portal has its own, and its editions and its removal notices are in two different ones.
- Editing a draft changes nothing on a portal until the owner confirms it.
- An edit or a confirmation that names an older revision gets 409 `stale_revision`.
- A confirmation that's repeated under the same `idempotency-key` gets 409 `already_done`, since its reply isn't kept.
- A release gets 409 `unconfirmed` or `incomplete` if it can't be made. What's merely lost doesn't stop it.
- A title and all of the notices have to fit and have no banned word, whatever the portal requires. Notices alone don't meet a required description.
- An edition with a banned notice has no description, so a required `description` is missing as `banned` too.
- Case is ignored by Unicode's full folding, so banning "straße" bans "STRASSE" and "strasse". A combining dot above an i is ignored, whatever other accents it has.
- An accent counts the same whether it's typed with its letter or as a combining mark after it. Any visible mark after a letter or a number is part of that word. An invisible mark, such as a variation selector, ends the word in the text as written.
- A portal may repeat a banned word, and each entry counts toward the 50. They're shown as they were sent.
- An edition is in the first of its portal's languages in which no title, description or notices are missing. A description is only missing if it's required, so a portal that doesn't require one may get a language in which none of the sentences is translated.
- A draft that gives no `language` can't be released on a portal that lists any.
- The ten languages that a draft may be translated into are counted over all of its entries. An entry's `into` may be empty.
- A text that's used more than once has one entry. If it's both a title and a sentence or notice, its translations obey the rules for both.
- A draft is shown with `"translations": []`, and a portal with `"languages": []` or `"banned_words": []`, if it has none.
- Sleeping places count every confirmed bed, even one that the portal has no category for.
- A feature is listed under each of its most specific categories, if none of them covers the others.
- A code that has several meanings states only what they all do. So a sauna that's listed as WELLNESS, which also covers hot tubs, is reported as a loss. And if LUXURY means a private pool or a sauna, a private pool is listed as POOL too.
- A draft that was saved with illegible text can still be confirmed and released as it is.
- Lengths are in Unicode code points. Sentences are joined by one space, and each has to end with one of . ! ? … 。 ！ ？ ؟ ।, directly before any closing quote or bracket.
- A portal can't have two feature categories that mean the same, but one code may have several meanings. Its bed categories can't repeat a code or a meaning, and its bands can't give one code to two distances. A definition that was saved with such bands, or an illegible code, stands until it's replaced, but gets 400 if it's sent again.
- A draft has up to 10 titles, 100 beds, 100 features, 200 sentences and 200 notices. A portal has up to 300 feature categories and 20 bands.
- Repeating a release, a withdrawal, a confirmation or a portal's definition adds nothing to the feeds.
- A build that derives editions differently reissues them all when it first starts.
- A villa can still be taken off a portal when the server's memory is full, and an owner can still be dismissed. Other writes get 507.
- A dismissal that may not fit in memory as one step takes the owner's villas down one at a time, in the same request, and dismisses the owner last. A crash partway leaves some villas retracted and the owner not yet dismissed.
- Removal notices are kept for good, and don't say why. A feed position that's beyond the latest news gets 409 `unknown_position`.
- After a restore from a backup, sequence numbers are used again, so a portal can miss a removal notice unless README.md's manual steps are taken.
- Managers are trusted. Any of them can invite an owner or an agent again, use the code themselves, and act as that person until they're next invited or dismissed.
- A villa's owner has to have the owner's role, so staff can't confirm their own drafts. If a villa changes hands, it's deleted and drafted again.
- A person's role never changes. A manager can dismiss anyone but themselves, and can't invite another manager again. So a manager whose code has expired, or who has lost their password, needs a new name.
- A `password` that's sent with an owner's or an agent's invitation isn't checked.
- Any `POST /people` under a used idempotency key gets 409 `already_done`, even for another name, since a request that may hold a password isn't kept for comparing.
- An invitation works once, for a week, and ends if the invitee or the manager who gave it is dismissed.
- Dismissing staff takes nothing down. A dismissed manager's portal keys work until they're revoked.
- A portal can't be deleted. To stop working with one, withdraw its editions and revoke its keys.
