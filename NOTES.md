# Notes

## Open questions
None.

## Rules that must always hold
1. Every depth that I'm told is the length of a real shortest path through published pages. If I'm told that there's no path, there's none.
2. A suggested link is a new one, between two published pages that share a topic.
3. If I add every link in a list of suggestions, none of them takes a page over its link limit.
4. Removing pages strands exactly the pages that the preview listed, whatever was uploaded in between.
5. A cluster is listed as a dead end exactly when its published pages all lead to each other, none has a signup form, at least one isn't final, and every other page that can be reached from it is final and has no form. It's listed whole, without those other pages.
6. Only a publisher changes pages or counts by uploading them, and a stranger can't see or change anything.
7. Once I'm told that a token has been ended, by either route, it changes nothing more, even by a request that had already begun.
8. Every suggested link is on a page that a visitor can reach, once I've added the links above it.
9. I'm never suggested a link that's declined, that leads to a hidden page, or that's on a final page.
10. Marks and declined links change only by their own routes, whatever is uploaded or removed.
11. Marking a page never changes a depth, or what a preview says will be stranded.
12. No link in a list of suggestions is on, or leads to, a page that I asked to do without.
13. Asking for suggestions without some pages removes nothing and changes nothing.
14. A preview never deletes a page that was uploaded after the previewed one was removed.
15. Every published page that isn't final, and has no route to a signup form, is in a listed cluster or leads to one.
16. A request with an option that its route doesn't take changes nothing, and gives no report.

## Other rules
These are the ones that neither SPEC.md nor README.md gives.

### Requests
- Options' names are compared exactly, once they're decoded. If a request has several that its route doesn't take, the first is named. That 400 comes before any other about the query or the body's fields, and it uses up no `idempotency-key`.
- Paths, topics and campaigns are compared exactly, so `/a` isn't `/a/`, and `SEO` isn't `seo`. The publishing tool resolves redirects, and leaves out `#` parts and links to other sites, which are refused.
- A path has at most 1,000 bytes, a title 300 characters, and a topic or a campaign 100. A page has at most 50 topics and 20,000 links, and neither its `link_limit` nor a report's `deeper_than` can be over 20,000. An upload has at most 100,000 counts, each up to 1,000,000,000.
- Text can't contain a NUL character. An upload that has one gets 400, which may not say where it is.

### Uploads
- An upload replaces the whole page, so a field that's left out goes back to its default. It's refused if it lists a path twice.
- Every uploaded link counts toward its page's limit, even one that's repeated or broken. A page that's over its limit is accepted, and gets no suggested links of its own.
- A count for an unknown path is kept, and applies once that page is uploaded.

### Removals, and doing without pages
- A preview and a request for suggestions choose pages in the same way. An unknown path or campaign gets 404, a draft may be named, and a blank campaign counts as not given.
- A removal deletes just the pages that its preview listed, whichever have left or joined the campaign since, because the editor agreed to those paths. Uploading one of them again, even as a draft, spoils the preview only if other pages would now be stranded or cut off. Links to a removed page stay, as broken links, and a later upload brings it back.
- A removal gets 400 if it lacks the preview's `newest_page`, or has more than 20,000 paths in one of its lists. A repeat under the same `idempotency-key` gets the first answer, and removes nothing more.

### Marks and declined links
- All editors share them, and they count toward their limits even while their paths have no pages.
- Adding one gets 404 for a path that has no page even if it's marked or declined already, and a draft is a page. Clearing and taking back work on any well-formed path.
- A request that would leave more than the limit gets 409. One with more than 20,000 entries gets 400, even if some are repeats or only clear marks, and so does one that marks a path twice or declines a link from a path to itself. A 400 comes before a 404, and that before a 409.

### Tokens
- Ending a token gets 204 even if there was none, and 404 for an unknown account. An admin may end their own.
- Both routes that end a token ignore an `idempotency-key`, so a repeat also ends a token that was handed out in between.
- A report or a list of accounts that was asked for before its token was ended may still be answered.
