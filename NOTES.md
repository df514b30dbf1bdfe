# Notes

## Open questions
None.

## Rules that must always hold
1. Every depth that I'm told is the length of a real shortest path through published pages. If I'm told that there's no path, there's none.
2. A suggested link is a new one, between two published pages that share a topic.
3. If I add every link in a list of suggestions, none of them takes a page over its link limit.
4. Removing pages strands exactly the pages that the preview listed, whatever was uploaded in between.
5. A cluster is listed as a dead end exactly when its published pages all lead to each other, none has a signup form, at least one isn't final, and every other page that can be reached from it is final and has no form. It's listed whole, without those other pages.
6. Only a publisher changes pages or counts by uploading them, and a stranger can't see or change anything.
7. Once I'm told that a token has been ended, by either route, it changes nothing more, even by a request that had already begun.
8. Every suggested link is on a page that a visitor can reach, once I've added the links above it.
9. I'm never suggested a link that's declined, that leads to a hidden page, or that's on a final page.
10. Marks and declined links change only by their own routes, whatever is uploaded or removed.
11. Marking a page never changes a depth, or what a preview says will be stranded.
12. No link in a list of suggestions is on, or leads to, a page that I asked to do without.
13. Asking for suggestions without some pages removes nothing and changes nothing.
14. A preview never deletes a page that was uploaded after the previewed one was removed.
15. Every published page that isn't final, and has no route to a signup form, is in a listed cluster or leads to one.
16. A request with an option that its route doesn't take changes nothing, and gives no report.

## Other rules
- A database holds one site.
- Clicks to a signup form run from the page to the form.
- One arrival makes an entrance. A tool that wants stray visits ignored has to leave them out of its upload.
- Options' names are compared exactly, once they're decoded. If a request has several that its route doesn't take, the first is named. That 400 comes before any other about the query or the body's fields, and it uses up no `idempotency-key`.
- Paths, topics and campaigns are compared exactly, so `/a` isn't `/a/`, and `SEO` isn't `seo`. The publishing tool resolves redirects, and leaves out `#` parts and links to other sites, which are refused.
- A path has at most 1,000 bytes, a title 300 characters, and a topic or a campaign 100. A page has at most 50 topics and 20,000 links. An upload has at most 100,000 counts, each up to 1,000,000,000.
- Text can't contain a NUL character. An upload that has one gets 400, which may not say where it is.
- An upload replaces the whole page, so a field that's left out goes back to its default. It's refused if it lists a path twice.
- Every uploaded link counts toward its page's limit, even one that's repeated or broken. A page that's over its limit is accepted, and gets no suggested links of its own.
- A link to a draft or to an unknown path is broken, and leads nowhere. A draft is never an entrance or a signup form.
- A count for an unknown path is kept, and applies once that page is uploaded.
- For `to_signup`, all three numbers of a link's help count only the pages that have a route from an entrance, with the suggestions above it added and before the link itself is. The page that it leads to needn't have one yet.
- A hidden page counts for nothing in a link's help for `from_entrance`, and a final page and its arrivals count for nothing for `to_signup`. Each still counts for the other goal, and the pages beyond it count as before.
- When a link is declined, the best one that's allowed takes its place, even if that helps the same page by a longer route. The link in the other direction may still be suggested.
- A link that helps nothing is never suggested, so a site with no entrances gets an empty list.
- Of two links that do as much for a goal, the one that makes the shorter route is suggested.
- Suggestions without some pages are the ones that I'd get just after removing those pages, for the whole of the remaining site. A blank `without_campaign` counts as not given, as a preview's `campaign` does.
- A link to a page that I ask to do without still counts toward its own page's link limit. The new links go up while the old ones are still there, and a removal leaves those as broken links.
- Suggestions take about as long whatever the pages are called.
- The service never adds a suggested link. The editor adds it to the real page, and the publishing tool uploads that.
- A removal gets 409 if its preview is no longer true: it would now strand or cut off other pages, or one of its pages has been removed since, even if that path has a page again. Uploading a page again doesn't count, even as a draft or into another campaign.
- A removal without the preview's `newest_page` gets 400, so a preview from a build that lacked it has to be made again. A repeat under the same `idempotency-key` gets the first answer, and removes nothing more.
- A removal deletes the pages that its preview listed, even one that has left the campaign since, because the editor agreed to that path. It deletes none that have joined the campaign since. Links to them stay, as broken links, and a later upload brings a page back.
- A preview or a request for suggestions that names an unknown path or campaign gets 404. Either may name a draft. A removal with more than 20,000 paths in one of its lists gets 400.
- A cluster's clicks from an entrance are to its nearest page, and its arrivals are those on all of its pages.
- Marks and declined links belong to paths, and all editors share them. They stay when a page is uploaded again, unpublished or removed, count toward their limits meanwhile, and apply if it comes back.
- Setting a mark or declining a link gets 404 if a path has no page, even if it's marked or declined already. A draft is a page. Clearing and taking back work on any well-formed path.
- There can be 20,000 marked paths and 20,000 declined links, and a request that would leave more gets 409. One with more than 20,000 entries gets 400, even if some are repeats or only clear marks. A 400 comes before a 404, and that before a 409.
- A publisher can unpublish a page by uploading it, with no preview, since that reports what has already happened on the site.
- Nothing limits the number of accounts, and their list comes in one reply. If it's too long to send, a token can still be ended by its account's id.
- Only an admin lists accounts or ends a token. The list never shows a token or a hash, and `ADMIN_TOKEN` doesn't count toward `has_token`.
- Ending a token gets 204 even if there was none, and 404 for an unknown account. The account stays listed, and a new token opens it again. An admin may end their own token.
- Both routes that end a token ignore an `idempotency-key`, so a repeat also ends a token that was handed out in between.
- A report or a list of accounts that was asked for before its token was ended may still be answered.
- Three reports run at once on each server, and a list of marks or declined links counts as one. The rest wait, and a report gets 504 if its wait and its work take 30 seconds in all.
- Uploads, and changes to marks or declined links, don't wait for turns. README.md gives the memory that they need.
