# Reviews

## 2027-01-09, of 41bc028
**No bug found.**

### What I tried
All of it was against the built program, on Postgres.
- **Answers.** I compared 15,000 random sites of up to 22 pages with a brute-force model of my own. They had drafts, broken and repeated links, full pages, marks, declined links and pages to do without. Every depth, buried list, cluster, preview and suggestion agreed, and so did each list after the real removal. README.md's example gives what it says.
- **Odd text.** Paths, topics and campaigns with quotes, commas, braces, `+`, `%`, `NULL` and both spellings of `é` came back as they were sent, and chose the right pages. Unknown fields, nulls, NULs and a second `campaign` got 400.
- **Size.** I tried 20,000 pages as one chain, and with 1,000,000 links, 50 topics each and 20,000 declined links. I also tried 1,000,000,000 arrivals on every page, and 1,500 `without_path`s. A query that's too long gets 414, and isn't cut. I didn't measure memory.
- **Callers.** I called every route but `/healthz` as a stranger, with a false token, and as an editor and a publisher. I also tried an ended token, repeats with and without an `idempotency-key`, 100 uploads at once, 12 removals at once, and 12 reports whose callers hung up.
- **A restart.** After `kill -9` during a run of 20,000-page uploads, the site was exactly the last upload that had been answered. Marks, declined links and tokens were kept.

### For the owner to decide
These could hurt an editor, but an owner could fairly have wanted each.

1. **A full page can't save what its old link leads to.** This is the open question in NOTES.md. `/` has 900 arrivals, a `link_limit` of 1 and a link to `/spring`, which is in the campaign `spring` and links to `/guide`. `/` and `/guide` share a topic. The preview strands `/guide`, but `without_campaign=spring` gives an empty list with `is_exhaustive` true. Nothing says that swapping the old link for a new one would save it. Taking the old link off first, as NOTES.md advises, leaves `/guide` lost until the new one is up.
2. **A misspelled option is ignored, though a misspelled value gets 404.** On that site with room on `/`, `/suggestions?campaign=spring`, which is the preview's name for the option, gets 200 with the list for the whole site. So does `without_campain=spring`. With another page `/x`, `/removal-preview?campain=spring&path=/x` previews only `/x`, and says that nothing would be stranded. Its `removed` list does show that. Neither README.md nor NOTES.md mentions this.
3. **A search that's cut short can miss the best link by half.** `/docs/…` and `/news/…` are two lost sections of 6,000 pages, with 50 links on each page. `/library` is lost too, and links to both. So are 100 pages under `/ad/` and 100 under `/promo/`, which each link to one of the two. All share a topic with `/`. A link from `/` to `/library` would connect 12,001 pages, but the list begins with `/ad/0` and `/ad/1`, at 6,001 each. It does say that it isn't exhaustive, as README.md warns. It came back in 0.2 seconds, and an editor has no way to ask for a longer search.
4. **An old preview can delete a new page.** Preview the campaign `old`, which is just `/a`, and remove it. Upload a new `/a` in the campaign `new`, and send the same preview again, with no `idempotency-key`. It gets 204, and deletes the new page. That follows from the settled rule that the editor agreed to the path, but the rule speaks of a page that left its campaign, and not of a removal that was already made.
5. **Twenty suggestions can take longer than README.md's 3 to 6 seconds.** They took 8 to 10 on a single chain of 20,000 pages whose paths are in no order, with a form at its end. They took 6 to 8 on a deep site with 50 topics on every page, 10,000 entrances and 20,000 declined links. Every such request was answered.

## 2027-01-09, a second review, of f3eec5a
**No bug found.** The code is the same as in the review above, so I looked where that one didn't.

### What I tried
All of it was against the built program, on Postgres 15.
- **Several copies.** Three started at once on an empty database. Across them I raced 300 pairs of removals that are safe only one at a time, 100 repeats of an `idempotency-key`, and 100 endings of a token against uploads. Each came out right. A copy that I froze during an upload held up the others' writes for 3 seconds, and saved nothing.
- **A database in trouble.** I cut its connections during uploads and reports, and locked the pages for 36 seconds. Each upload was saved whole or not at all, as its reply said, though one could only say that it may have been done. No report was cut short, and reports worked again afterward. Tables that grew from a few rows to 20,000 slowed nothing.
- **Memory.** On a site near every limit on its size, with 4 GB, I sent 60 uploads of 21 MB at once, then 100 reports and 20 removals in bursts of their own, and malformed bodies of 127 MiB. Every valid request succeeded, and the server peaked at 1.8 GiB. With 1 GB or 500 MB, suggestions got 503 or 507, and later reports still got their turns.
- **Suggestions on larger sites.** On 30 sites of 250 pages, each of 1,435 links was the best by brute force. On 12 of 20,000 pages, each of 500 links was allowed and helped as much as it said, even where the search was cut short. They had marks, declined links and a campaign to do without.
- **Input.** I tried campaigns that differ only in white space, blank and repeated options, repeated JSON names, missing lists, the longest paths in a query, and one `idempotency-key` with other accounts, bodies, queries and routes. When two admins ended each other's tokens at once, just one succeeded.
- **An upgrade.** A database written by be0038a kept its pages, depths and tokens, and a preview from that build was still accepted.

### For the owner to decide
These follow from rules in the tickets, README.md or NOTES.md, but could hurt an editor. Pages share a topic unless I say otherwise, and `/` has 900 arrivals.

1. **Marking a footer page final hides every trap that links to it.** `/` links to `/signup`, which has a form, and to `/a`, which has 5,000 arrivals. `/a` and `/b` link to each other and to `/privacy`, which has no links. They share a topic only with each other. `/dead-ends` lists just `/privacy`, with 0 arrivals. Once that's marked final, the dead ends, the buried list and the suggestions are all empty, though those 5,000 visitors can never sign up. The signs that are left are a `left_out` of 1, and a null `clicks_to_signup` on each page. The ticket for marks does say that no other cluster takes a final one's place.
2. **One stray arrival makes a removal look safe.** `/` links to `/spring`, that to `/guide`, and that to `/guide/2`. `/guide` has 1 arrival. The preview of removing `/spring` strands nothing, and the list without it is empty. After the removal, and new counts that lack that one visit, both guides have no route. NOTES.md settles that one arrival makes an entrance, but a preview doesn't say when a page's safety rests on so few.
3. **Pages that are lost already can crowd out the ones that a removal would strand.** `/` links to `/spring`, which is in the campaign `spring` and links to `/guide`. Nothing links to `/blog/00` to `/blog/19`. The preview strands `/guide`, but `without_campaign=spring&limit=20` gives the 20 blog pages, each with the same help as `/guide` would have. The editor has to link or hide those first, since there's no way to ask about one page, or for the next 20. The ticket asks for the whole site's list, and README.md says to preview again.
4. **A page that's deleted from the real site goes on carrying routes.** Upload `/`, which links to `/old`, which links to `/guide`. Then upload the whole site again, without `/old`. `/guide` is still 2 clicks from an entrance, by way of `/old`, and the link to `/old` isn't broken. The publishing tool has to upload `/old` as a draft, or remove it. README.md only implies that, by "adds or replaces".
5. **A page's last free link can go to the smaller gain.** `/` has no links and a `link_limit` of 1. `/a` links to two pages, and all three are full. `/hub` shares a second topic with ten other lost pages, which have no other. `limit=20` gives just `/` to `/a`, which connects 3 pages, with `is_exhaustive` true. Linking `/` to `/hub` would have let the list connect all 14. Each link is the best when it's chosen, as README.md says, but the list as a whole may be far from it.
