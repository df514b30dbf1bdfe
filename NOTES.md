# Notes

## Open questions
- **Which way do the clicks to a signup form go?** SPEC.md says how many clicks a page is "from a signup form". This counts the clicks that a visitor on the page needs to get to a form.
- **How many arrivals make an entrance?** Here one is enough. A tool that wants stray visits ignored has to leave them out of its upload.
- **Is there more than one site?** Here a database holds one.
- **What if the site changes between a preview and its removal?** The removal is refused if it would now strand or cut off other pages, or if one of its pages is gone, and the editor previews again. It isn't refused if a page has left the campaign since, so that page is still deleted. To refuse that, a preview would have to carry its campaign.
- **Should a link that no visitor can reach be suggested?** Here it is, and only visitors who arrive on a page count for it. So a link to a signup form for two pages that nobody can get to comes before one for a dead end that's a click from a busy home page. The alternative is to rank pages that can be reached first.
- **Should an admin be able to list accounts, and close them?** Here they can only replace a token, by its account's id. So an account that a thief added can only be found in the database or the log.
- **Should large uploads wait for turns, as reports do?** Here they don't, so a burst of them on a full site can run the server short of memory (README.md has the figures). Turns would make small uploads wait too.

## Rules that must always hold
1. Every depth that I'm told is the length of a real shortest path through published pages. If I'm told that there's no path, there's none.
2. A suggested link is a new one, between two published pages that share a topic.
3. If I add every link in a list of suggestions, none of them takes a page over its link limit.
4. Removing pages strands exactly the pages that the preview listed, whatever was uploaded in between.
5. A cluster is listed as having no way out exactly when its pages all lead to each other, none has a signup form, and no link leads from it to another published page.
6. Only a publisher changes pages or counts by uploading them, and a stranger can't see or change anything.
7. Once I'm told that a token has been replaced, it changes nothing more, even by a request that had already begun.

## Other rules
- Paths, topics and campaigns are compared exactly, so `/a` isn't `/a/`, and `SEO` isn't `seo`. The publishing tool resolves redirects, and leaves out `#` parts and links to other sites, which are refused.
- A path has at most 1,000 bytes, a title 300 characters, and a topic or a campaign 100. A page has at most 50 topics and 20,000 links. An upload has at most 100,000 counts, each up to 1,000,000,000.
- Text can't contain a NUL character. An upload that has one gets 400, which may not say where it is.
- An upload replaces the whole page, so a field that's left out goes back to its default. It's refused if it lists a path twice.
- Every uploaded link counts toward its page's limit, even one that's repeated or broken. A page that's over its limit is accepted, and gets no suggested links of its own.
- A link to a draft or to an unknown path is broken, and leads nowhere. A draft is never an entrance or a signup form.
- A count for an unknown path is kept, and applies once that page is uploaded.
- Of two links that do as much for a goal, the one that makes the shorter route is suggested.
- The service never adds a suggested link. The editor adds it to the real page, and the publishing tool uploads that.
- A removal deletes the pages that its preview listed, and not any that have joined the campaign since. Links to them stay, as broken links, and a later upload brings a page back.
- A preview that names an unknown path or campaign gets 404. A removal with more than 20,000 paths in one of its lists gets 400.
- A cluster's clicks from an entrance are to its nearest page, and its arrivals are those on all of its pages.
- A publisher can unpublish a page by uploading it, with no preview, since that reports what has already happened on the site.
- A report that was asked for before its token was replaced may still be answered.
- Three reports run at once on each server. The rest wait, and a report gets 504 if its wait and its work take 30 seconds in all.
