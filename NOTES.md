# Notes

## Open questions
- **Should there be a limit on accounts?** Here there's none, and the list comes in one reply. So a thief who added millions could make it fail (README.md has the figures), though a token could still be ended by its account's id.

## Rules that must always hold
1. Every depth that I'm told is the length of a real shortest path through published pages. If I'm told that there's no path, there's none.
2. A suggested link is a new one, between two published pages that share a topic.
3. If I add every link in a list of suggestions, none of them takes a page over its link limit.
4. Removing pages strands exactly the pages that the preview listed, whatever was uploaded in between.
5. A cluster is listed as having no way out exactly when its pages all lead to each other, none has a signup form, and no link leads from it to another published page.
6. Only a publisher changes pages or counts by uploading them, and a stranger can't see or change anything.
7. Once I'm told that a token has been ended, by either route, it changes nothing more, even by a request that had already begun.
8. Every suggested link is on a page that a visitor can reach, once I've added the links above it.

## Other rules
- A database holds one site.
- Clicks to a signup form run from the page to the form.
- One arrival makes an entrance. A tool that wants stray visits ignored has to leave them out of its upload.
- Paths, topics and campaigns are compared exactly, so `/a` isn't `/a/`, and `SEO` isn't `seo`. The publishing tool resolves redirects, and leaves out `#` parts and links to other sites, which are refused.
- A path has at most 1,000 bytes, a title 300 characters, and a topic or a campaign 100. A page has at most 50 topics and 20,000 links. An upload has at most 100,000 counts, each up to 1,000,000,000.
- Text can't contain a NUL character. An upload that has one gets 400, which may not say where it is.
- An upload replaces the whole page, so a field that's left out goes back to its default. It's refused if it lists a path twice.
- Every uploaded link counts toward its page's limit, even one that's repeated or broken. A page that's over its limit is accepted, and gets no suggested links of its own.
- A link to a draft or to an unknown path is broken, and leads nowhere. A draft is never an entrance or a signup form.
- A count for an unknown path is kept, and applies once that page is uploaded.
- For `to_signup`, all three numbers of a link's help count only the pages that have a route from an entrance, with the suggestions above it added and before the link itself is. The page that it leads to needn't have one yet.
- A link that helps nothing is never suggested, so a site with no entrances gets an empty list.
- Of two links that do as much for a goal, the one that makes the shorter route is suggested.
- The service never adds a suggested link. The editor adds it to the real page, and the publishing tool uploads that.
- A removal gets 409 if its preview is no longer true: it would now strand or cut off other pages, or one of its pages is gone.
- A removal deletes the pages that its preview listed, even one that has left the campaign since, because the editor agreed to that path. It deletes none that have joined the campaign since. Links to them stay, as broken links, and a later upload brings a page back.
- A preview that names an unknown path or campaign gets 404. A removal with more than 20,000 paths in one of its lists gets 400.
- A cluster's clicks from an entrance are to its nearest page, and its arrivals are those on all of its pages.
- A publisher can unpublish a page by uploading it, with no preview, since that reports what has already happened on the site.
- Only an admin lists accounts or ends a token. The list never shows a token or a hash, and `ADMIN_TOKEN` doesn't count toward `has_token`.
- Ending a token gets 204 even if there was none, and 404 for an unknown account. The account stays listed, and a new token opens it again. An admin may end their own token.
- Both routes that end a token ignore an `idempotency-key`, so a repeat also ends a token that was handed out in between.
- A report or a list of accounts that was asked for before its token was ended may still be answered.
- Three reports run at once on each server. The rest wait, and a report gets 504 if its wait and its work take 30 seconds in all.
- Uploads don't wait for turns. README.md gives the memory that they need.
