# Reviews

## 2027-01-09, of 41bc028
**No bug found.**

### What I tried
All of it was against the built program, on Postgres.
- **Answers.** I compared 15,000 random sites of up to 22 pages with a brute-force model of my own. They had drafts, broken and repeated links, full pages, marks, declined links and pages to do without. Every depth, buried list, cluster, preview and suggestion agreed, and so did each list after the real removal. README.md's example gives what it says.
- **Odd text.** Paths, topics and campaigns with quotes, commas, braces, `+`, `%`, `NULL` and both spellings of `é` came back as they were sent, and chose the right pages. Unknown fields, nulls, NULs and a second `campaign` got 400.
- **Size.** I tried 20,000 pages as one chain, and with 1,000,000 links, 50 topics each and 20,000 declined links. I also tried 1,000,000,000 arrivals on every page, and 1,500 `without_path`s. A query that's too long gets 414, and isn't cut. I didn't measure memory.
- **Callers.** I called every route but `/healthz` as a stranger, with a false token, and as an editor and a publisher. I also tried an ended token, repeats with and without an `idempotency-key`, 100 uploads at once, 12 removals at once, and 12 reports whose callers hung up.
- **A restart.** After `kill -9` during a run of 20,000-page uploads, the site was exactly the last upload that had been answered. Marks, declined links and tokens were kept.

### For the owner to decide
These could hurt an editor, but an owner could fairly have wanted each.

1. **A full page can't save what its old link leads to.** This is the open question in NOTES.md. `/` has 900 arrivals, a `link_limit` of 1 and a link to `/spring`, which is in the campaign `spring` and links to `/guide`. `/` and `/guide` share a topic. The preview strands `/guide`, but `without_campaign=spring` gives an empty list with `is_exhaustive` true. Nothing says that swapping the old link for a new one would save it. Taking the old link off first, as NOTES.md advises, leaves `/guide` lost until the new one is up.
2. **A misspelled option is ignored, though a misspelled value gets 404.** On that site with room on `/`, `/suggestions?campaign=spring`, which is the preview's name for the option, gets 200 with the list for the whole site. So does `without_campain=spring`. With another page `/x`, `/removal-preview?campain=spring&path=/x` previews only `/x`, and says that nothing would be stranded. Its `removed` list does show that. Neither README.md nor NOTES.md mentions this.
3. **A search that's cut short can miss the best link by half.** `/docs/…` and `/news/…` are two lost sections of 6,000 pages, with 50 links on each page. `/library` is lost too, and links to both. So are 100 pages under `/ad/` and 100 under `/promo/`, which each link to one of the two. All share a topic with `/`. A link from `/` to `/library` would connect 12,001 pages, but the list begins with `/ad/0` and `/ad/1`, at 6,001 each. It does say that it isn't exhaustive, as README.md warns. It came back in 0.2 seconds, and an editor has no way to ask for a longer search.
4. **An old preview can delete a new page.** Preview the campaign `old`, which is just `/a`, and remove it. Upload a new `/a` in the campaign `new`, and send the same preview again, with no `idempotency-key`. It gets 204, and deletes the new page. That follows from the settled rule that the editor agreed to the path, but the rule speaks of a page that left its campaign, and not of a removal that was already made.
5. **Twenty suggestions can take longer than README.md's 3 to 6 seconds.** They took 8 to 10 on a single chain of 20,000 pages whose paths are in no order, with a form at its end. They took 6 to 8 on a deep site with 50 topics on every page, 10,000 entrances and 20,000 declined links. Every such request was answered.
