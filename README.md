# Clicks From the Front Door

An HTTP service that follows a marketing site's internal links to find buried pages and dead ends. It suggests the few new links that help most, and shows what a removal would strand before it's made. Its data is in Postgres.

## Running it
Build it with `stet build`, which writes tmp/main, or with `stet release` to ship it. It needs Postgres 14 or later, and creates its own tables.

    export ADMIN_TOKEN=$(openssl rand -hex 16)
    kit/bin/with-database tmp/main &

That starts a development database, unless `DATABASE_URL` names one. The server listens on `HOST` and `PORT` (127.0.0.1 and 8080), and `HOSTS` lists any other names that it answers to. Several copies can share a database.

## An example
    api() { curl -s -w '\n' -H "Authorization: Bearer $ADMIN_TOKEN" "127.0.0.1:8080$@"; }

    api /pages --json '{"pages": [
      {"path": "/", "topics": ["product"], "links": ["/signup", "/spring"]},
      {"path": "/signup", "topics": ["product"], "has_signup_form": true},
      {"path": "/spring", "campaign": "spring", "links": ["/guide"]},
      {"path": "/guide", "topics": ["product"]}]}'
    api /arrivals -X PUT --json '{"arrivals": [{"path": "/", "visitors": 900}]}'

    api '/page?path=/guide'    # It's 2 clicks from an entrance, and has no route to a signup form.
    api /dead-ends             # /guide
    api /suggestions           # Link /guide to /signup, and / to /guide.

    preview=$(api '/removal-preview?campaign=spring')
    echo "$preview"            # {"removed":["/spring"],"stranded":["/guide"],"cut_off_from_signup":[],"newest_page":3}

    api '/suggestions?without_campaign=spring'    # Link / to /guide, and /guide to /signup.
    api /pages --json '{"pages": [
      {"path": "/", "topics": ["product"], "links": ["/signup", "/spring", "/guide"]}]}'

    preview=$(api '/removal-preview?campaign=spring')    # The first one is no longer true.
    echo "$preview"            # {"removed":["/spring"],"stranded":[],"cut_off_from_signup":[],"newest_page":3}
    api /removals --json "$preview"
    api /buried                # No page is buried.

## Routes
Each needs a bearer token, apart from `GET /healthz`. `ADMIN_TOKEN` belongs to account 1, and only changing that setting ends it. A publisher may also do what an editor may, and an admin may do everything.

Every route but `/healthz` answers 400 to a query option that it doesn't take, even a blank one, with the code `unknown_option` and the option's name in `field`. A 401 or a 403 comes first. A bare `?` or a trailing `&` is fine.

| Route | Who | What it does |
|-|-|-|
| `GET /accounts` | admin | Every account's `id`, `name` and `role`, by rising id. `has_token` says whether a token that was handed out for it still works, which leaves out `ADMIN_TOKEN` |
| `POST /accounts` | admin | Adds `{"name", "role"}`, where the role is `editor`, `publisher` or `admin`, and returns its `id` |
| `POST /accounts/:id/token` | admin | Returns a new token, and ends the last one that it returned for that account |
| `DELETE /accounts/:id/token` | admin | Ends that token, if there is one, and makes no other. The account stays, and a new token opens it again |
| `POST /pages` | publisher | Adds or replaces each of `{"pages": […]}`, all or none |
| `PUT /arrivals` | publisher | Replaces all of the counts with `{"arrivals": [{"path", "visitors"}]}` |
| `GET /pages` | editor | Every page, with `clicks_from_entrance` and `clicks_to_signup`, which are null if there's no route, and `is_hidden` and `is_final` |
| `GET /page?path=` | editor | One page, with a shortest route of each kind, and its broken links |
| `GET /buried?deeper_than=3` | editor | The published pages that can't be reached, and then those that are deeper than that, deepest first. `left_out` counts those that aren't listed because they're hidden |
| `GET /dead-ends` | editor | The dead ends, with the most arrivals first, and then the nearest to an entrance. `left_out` counts the clusters of only final pages that have no form and link to no other published page |
| `GET /suggestions?limit=5&goal=&without_campaign=` | editor | Up to 20 new links. Set `goal` to `from_entrance` or `to_signup` to get only that kind. Give `without_campaign`, `without_path` or both for the list as it would be with those pages removed. `without_path` may be repeated |
| `GET /removal-preview?campaign=&path=` | editor | What removing a campaign, some paths or both would do. `path` may be repeated |
| `POST /removals` | editor | Takes a preview as it was returned, and removes its pages. It's 409 if the preview is no longer true, or if one of its pages has been removed since, even if that path has a page again. The preview's `newest_page` is how it tells |
| `POST /marks` | editor | Replaces both marks of each of `{"marks": [{"path", "is_hidden", "is_final"}]}`, all or none. A mark that's left out is false, so a bare path clears both |
| `GET /marks` | editor | The paths that have a mark, in that form and in order of path |
| `POST /declined-links` | editor | Declines each of `{"links": [{"from", "to"}]}`, all or none. A repeat is harmless |
| `DELETE /declined-links?from=&to=` | editor | Takes one back, if it was declined |
| `GET /declined-links` | editor | The declined links, in that form and in order of `from` and then `to` |

A page has a `path`, and may have a `title`, a `campaign`, `topics`, `links` (the paths that it links to), `is_published` (true), `has_signup_form` (false) and a `link_limit` (100).

- An **entrance** is a published page with at least one arrival.
- A **cluster** is published pages that all lead to each other, and may be a single page. It's a **dead end** if none of its pages has a signup form, at least one isn't final, and every other page that it leads to is final and has no form. It's listed whole, without those other pages.
- A **hidden** page is one that no new link should lead to. It isn't listed as buried, no suggested link leads to it, and it adds nothing to a link's help for `from_entrance`.
- A **final** page is one where a visit is meant to end. A cluster of only final pages isn't a dead end, though one that leads only to it can be. No suggested link is on a final page, and neither it nor its arrivals add to a link's help for `to_signup`. Routes still pass through pages with either mark.
- A **declined** link is never suggested. The best link that's allowed takes its place, and the one in the other direction may still be suggested. Marks and declined links belong to paths, so they outlast uploads and removals. Adding one gets 404 if a path has no page.
- A page is **stranded** if it had a route from an entrance and loses it. A preview also lists the pages that lose their route to a signup form.
- A page that you do **without** is on no route, is neither an entrance nor a signup form, and adds nothing to a link's help. No suggested link is on it or leads to it, and asking removes nothing. A link to it still counts toward its own page's `link_limit`, since the new links go up while it's there.
- A suggestion's **help** is what it does for its `goal`, once the suggestions above it have been added. Links are ranked by `visitors_connected`, then `pages_connected`, and then `clicks_saved`. A page is connected if it gets a route where it had none, and its visitors are its arrivals. Saved clicks count once for each page, and once more for each arrival on it. For `to_signup`, all three count only the pages that have a route from an entrance before the link is added, so every suggested link is on a page that visitors can reach. On a large site the search may stop before it has measured every allowed link, and then `is_exhaustive` is false. It first measures one link for each section of the site, starting with the section that seems to gain most, but may still miss a better link.

## What an editor should watch for
- **A full page gets no new link until the old one is taken off.** That's so even if the old link leads to a page that you're doing without, so a list can be empty though the preview strands something. Take the old link off, have the page uploaded and ask again, or have its `link_limit` raised for the changeover.
- **A page that's left out of an upload goes on carrying routes,** until it's removed or uploaded as a draft. When a page comes off the real site, preview and remove it here, or have the publishing tool upload it with `is_published` false.
- **One stray arrival keeps a page, and those beyond it, off a preview's stranded list,** since it makes that page an entrance. Before a removal, look in `GET /pages` for pages with only a few `arrivals`. Have the publishing tool leave those counts out, and preview again.
- **Pages that are lost already can fill a list without a campaign,** ahead of those that it would strand. Compare the list with the preview's `stranded`. Link the lost pages first, or mark them hidden for now, and ask again. Preview once more before you remove anything.
- **Links are chosen one at a time, so even an exhaustive list may not be the best set.** A page's last free link can go to a small gain, where another link would have opened the way to more. If a link takes a page's last place, decline it, ask again and compare the two lists. You can take the decline back.

## Size, time and memory
A site can have 20,000 pages, 1,000,000 links and 100 MB of text, and an upload can be 24 MiB. There can be 20,000 marked paths and 20,000 declined links. With all of those limits reached, on four cores, a report takes about a second.

**Twenty suggestions have taken up to 12 seconds.** That was the slowest, beside other reports and large uploads. By themselves they took 3 to 10.2 seconds on 20,000 pages, and 8 to 9 on a single chain. Deep sites are the slowest, and it makes little difference what the pages are called, or whether you do without some. Three reports run at once, so the last of four lists took up to 20 seconds with its wait. A report gets 504 after 30, so ask for only a few long lists at once. slow/deep-sites.py and slow/heaviest-load.py measure these times.

**Give the server 4 GB for a site of that size.** With 50 topics on every page, a report takes 0.3 to 0.6 GB. Three run at once, and the lists of marks and declined links take turns with them. With both lists full of the longest paths, and with uploads and removals beside the reports, the server has peaked at 2.6 GB. Under a limit of 3 GB, some of those uploads got a 500. Nothing but memory and the limit on all requests bounds how many uploads, or batches of marks or declined links, are read at once. Each can take 0.3 to 0.4 GB, so send large ones a few at a time. Even with 4 GB, eight at once beside three reports have led to a 500, and more have led to 503s for the reports. slow/heaviest-load.py measures the peak.

Nothing limits the number of accounts. With names of 200 bytes, a list of two million took 4 seconds, and one of three million got a 507.

## What's proved
The proofs cover the functions that work out each answer, from the pages as they were read from the database. They don't see what a SQL statement does, or that a route passes on the right options and sends the answer unchanged. Nor do they promise that a request gets an answer.

**Reports**
- A page's number of clicks is the length of a real route through published pages, and no route is shorter. It's null only if there's no route. The route that's shown for a page is one of those shortest ones.
- The buried pages are exactly the published pages that aren't hidden, and that have no route from an entrance or are deeper than you asked. `left_out` is how many more would be listed if they weren't hidden.
- A cluster's number of clicks is the length of a shortest route from an entrance to any of its pages, and its arrivals are the sum over its pages.
- A preview lists as stranded or cut off exactly the remaining pages that have a route, but only by way of a removed page.
- Marks and declined links change no page's number of clicks, and don't change which pages a preview lists as stranded or cut off.
- A campaign and some paths choose exactly the pages that are in that campaign or have one of those paths, for a preview or for suggestions.

**Suggestions**

These say which links may be in a list. An empty list would meet them all. That a list has the links that help most, and that each helps as much as it says, is only tested.
- A suggested link is new, joins two different published pages that both have its topic, and is in its list only once.
- No suggested link is declined, leads to a hidden page or is on a final page.
- A suggested link is on a page that has a route from an entrance, once the links above it have been added.
- Adding all of one list's links takes no page over its link limit. Adding those of two lists might.
- If you do without some pages, the list is worked out as if just those had been unpublished, and none of its links is on one or leads to one. The four rules above hold while those pages are still up, so you can add the links before the removal. They may not save every page that it would strand, so preview again.
- Of the links that are found for the two goals, the one with more stated help is chosen. `is_exhaustive` is true only if no search reported that it had stopped early.

**Changes**
- A removal goes ahead only if the editor's preview is still true of the site, and asks the database to delete just the paths in that preview.
- None of the pages that it deletes has a higher serial number than the newest one that was previewed. That a new page gets a higher number than any before it, and keeps it when it's uploaded again, is SQL and only tested, on generated histories of uploads, previews and removals.
- Uploads, removals and changes to marks or declined links take the writers' lock before they write, and a removal takes it before it checks its preview. Nothing else writes, apart from the three routes that change accounts and the server library's own records. So asking for suggestions changes nothing.
- Before any change to pages, counts, marks, declined links or accounts, the caller's token is checked again, in the same transaction.
- No route writes, or reads the site for a report, until its query has passed the check for unknown options.

That the lock and the second check of a token do their jobs is only tested, since both are SQL.

## What's checked on every call
- The listed clusters are exactly the dead ends, and each is whole.
- Every published page that isn't final leads to a signup form, or is in a listed cluster or leads to one.

A library that isn't proved finds the clusters, and its answer is checked each time. It's proved that the check passes only an answer that meets both rules. A wrong one would get a 500, and it's only tested that this doesn't happen.

## What's only tested
- Saving, replacing, reading and deleting the rows, turning a suggestion's pages into paths, and the JSON. The whole server is compared with a slow model on generated sites, with uploads between a preview and its removal, and with a separate search on the largest site.
- That marks and declined links outlast uploads and removals, and that a refused request changes none. The compiler also checks that only the module with their routes calls the functions that open their tables for writing.
- That the lock makes writers take turns, so that nothing changes the site between a removal's check and its delete. Tests race a removal against another, against an upload of pages and against an upload of counts, and race two editors for the last mark and the last declined link.
- That the second check refuses a token that has been ended, and that ending one waits for a write that has passed it. A test races each route that writes against both routes that end a token.
- Which accounts are listed, their `has_token`, that the list shows no token or hash, and that ending a token leaves `ADMIN_TOKEN` working.
- That each link in a list helps as much as it says, counting only the pages that can be reached for `to_signup` and leaving out the hidden or final ones as its goal asks, that no allowed link helps more if the list is exhaustive, and that a list ends early only when no allowed link would help. These are compared with the model. A search that's cut short is tested to help the best of several separate sections, whether they're lost or just deep.
- That suggestions take about as long whatever the pages are called.
- That a list without some pages is the model's list for the site that's left, and the same as the list once they've been removed.
- The order of each list, that no page or cluster is listed twice, the `left_out` of the dead ends, a page's broken links, which names get a 404, and that a true preview is accepted.
- Which options that check refuses on each route, and that the lists of accounts, marks and declined links make it too.
- Who may call each route, and the limits on a site's size, its marks and its declined links.
