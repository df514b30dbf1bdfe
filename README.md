# Clicks From the Front Door

Years of campaigns can leave a marketing site with good pages that nobody can get to. This HTTP service follows the site's internal links to find those pages, and to find the places where a visitor has no way on to a signup form. It suggests the few new links that help most, and it shows what a removal would cut off before you make it.

A publishing tool uploads the site's pages, and counts of where visitors arrive. Editors then ask for reports. The service never adds a link itself: an editor adds it to the real page, and the publishing tool uploads that page again.

## The words that it uses
- An **entrance** is a published page on which at least one visitor arrives from outside the site.
- A **route** is a series of clicks through published pages. A page should have one to it from an entrance, and one from it to a signup form.
- A **draft** is a page that isn't published, and it's never an entrance or a signup form. A link to a draft or to an unknown path is **broken**, and leads nowhere.
- A published page is **buried** if it has no route from an entrance, or if its shortest one takes more than three clicks. You can ask for another number.
- A **cluster** is published pages that all lead to each other, and may be a single page. A **dead end** is a cluster where a visitor is left with no way to a signup form. [Marks and dead ends](#marks-and-dead-ends) gives the exact rule.
- A removal **strands** a page if that page had a route from an entrance, and loses it.

## Running it
The service keeps one site in a Postgres database, of version 14 or later, and creates its own tables. Run these commands from the project's top. They build the server, start it on a development database with its log in server.log, and wait until it answers.

    stet build
    export ADMIN_TOKEN=$(openssl rand -hex 16)
    kit/bin/with-database tmp/main 2> server.log &
    curl -s --retry 30 --retry-delay 1 --retry-connrefused 127.0.0.1:8080/healthz

The server reads these settings from its environment.
- `ADMIN_TOKEN` is the first admin's token. It must have at least 16 bytes, or the server doesn't start.
- `DATABASE_URL` names your own database, in place of the development one. Several copies of the server can share it.
- `HOST` and `PORT` say where the server listens, which is 127.0.0.1 and 8080 unless you set them. `HOSTS` lists any other names that it answers to.

To ship the server, build it with `stet release`.

## An example
This example retires a spring campaign without losing the guide that only the campaign links to. Run it in the same shell, while the database is still empty. First upload four pages, and say that 900 visitors arrive on the home page, which makes that an entrance.

    api() { curl -s -w '\n' -H "Authorization: Bearer $ADMIN_TOKEN" "127.0.0.1:8080$@"; }

    api /pages --json '{"pages": [
      {"path": "/", "topics": ["product"], "links": ["/signup", "/spring"]},
      {"path": "/signup", "topics": ["product"], "has_signup_form": true},
      {"path": "/spring", "campaign": "spring", "links": ["/guide"]},
      {"path": "/guide", "topics": ["product"]}]}'
    api /arrivals -X PUT --json '{"arrivals": [{"path": "/", "visitors": 900}]}'

Now ask for some reports. The first says that /guide is two clicks from an entrance, and has no route to a signup form. The second lists /guide as a dead end. The third suggests a link from /guide to /signup, and then one from / to /guide.

    api '/page?path=/guide'
    api /dead-ends
    api /suggestions

Preview the campaign's removal. The reply has `"stranded":["/guide"]`, so ask which links the site would need without the campaign. The first of those is from / to /guide.

    api '/removal-preview?campaign=spring'
    api '/suggestions?without_campaign=spring'

Add that link, and preview again. This time the reply has `"stranded":[]`.

    api /pages --json '{"pages": [
      {"path": "/", "topics": ["product"], "links": ["/signup", "/spring", "/guide"]}]}'
    preview=$(api '/removal-preview?campaign=spring')
    echo "$preview"

Send that preview back to remove the campaign. The list of buried pages is empty afterward. The last command stops the server.

    api /removals --json "$preview"
    api /buried
    kill $!

## The API
Every request needs a bearer token, apart from `GET /healthz`. `ADMIN_TOKEN` belongs to account 1, and only changing that setting ends it. A publisher may also do what an editor may, and an admin may do everything.

Every request but `/healthz` gets 400 for a query option that it doesn't take, even a blank one, with the code `unknown_option` and the option's name in `field`. A 401 or a 403 comes first. A bare `?` or a trailing `&` is fine.

| Request | Who | What it does |
|-|-|-|
| `GET /accounts` | admin | Lists every account's `id`, `name` and `role`, by rising id. `has_token` says whether a token that was handed out for it still works, which leaves out `ADMIN_TOKEN`. |
| `POST /accounts` | admin | Adds `{"name", "role"}`, and returns its `id`. The name has 1 to 100 characters, and the role is `editor`, `publisher` or `admin`. |
| `POST /accounts/:id/token` | admin | Returns a new token, and ends the last one that it returned for that account. |
| `DELETE /accounts/:id/token` | admin | Ends that token, if there is one, and makes no other. The account stays, and a new token opens it again. |
| `POST /pages` | publisher | Adds or replaces each of `{"pages": […]}`, all or none. |
| `PUT /arrivals` | publisher | Replaces all of the counts with `{"arrivals": [{"path", "visitors"}]}`. |
| `GET /pages` | editor | Lists every page, with `is_hidden`, `is_final`, `clicks_from_entrance` and `clicks_to_signup`. A number of clicks is null if there's no route. |
| `GET /page?path=` | editor | Shows one page, with a shortest route of each kind, and its broken links. |
| `GET /buried?deeper_than=3` | editor | Lists the published pages that can't be reached, and then those that are deeper than that, deepest first. `left_out` counts those that aren't listed because they're hidden. |
| `GET /dead-ends` | editor | Lists the dead ends, with the most arrivals first, and then the nearest to an entrance. `left_out` counts the clusters of only final pages that have no form and link to no other published page. |
| `GET /suggestions?limit=5&goal=&without_campaign=` | editor | Suggests up to 20 new links. Set `goal` to `from_entrance` or `to_signup` to get only that kind. Give `without_campaign`, `without_path` or both to do without those pages. `without_path` may be repeated. |
| `GET /removal-preview?campaign=&path=` | editor | Shows which pages would be stranded by removing a campaign, some paths or both, and which would lose their route to a signup form. `path` may be repeated. |
| `POST /removals` | editor | Takes a preview as it was returned, and removes its pages. It gets 409 if the preview is no longer true, or if one of its pages has been removed since, even if that path has a page again. It tells that by the preview's `newest_page`. |
| `POST /marks` | editor | Replaces both marks of each of `{"marks": [{"path", "is_hidden", "is_final"}]}`, all or none. A mark that's left out is false, so a bare path clears both. |
| `GET /marks` | editor | Lists the paths that have a mark, in that form and in order of path. |
| `POST /declined-links` | editor | Declines each of `{"links": [{"from", "to"}]}`, all or none. A repeat is harmless. |
| `DELETE /declined-links?from=&to=` | editor | Takes one back, if it was declined. |
| `GET /declined-links` | editor | Lists the declined links, in that form and in order of `from` and then `to`. |

An uploaded page has a `path`. It may also have a `title`, a `campaign`, `topics`, and `links`, which are the paths that it links to. Unless the upload says otherwise, `is_published` is true, `has_signup_form` is false and `link_limit` is 100. NOTES.md gives the limit on each field, and the other fine points.

## Marks and dead ends
Editors can tell the service what they intend, in three ways.
- A **hidden** page is one that no new link should lead to. It isn't listed as buried, and no suggested link leads to it.
- A **final** page is one where a visit is meant to end. No suggested link is on it.
- A **declined** link is never suggested. The best link that's allowed takes its place, even if that makes a longer route. The link in the other direction may still be suggested.

Routes still pass through hidden and final pages. Marks and declined links belong to paths, so they outlast uploads and removals, and apply again if a page comes back. Adding one gets 404 if a path has no page.

A cluster is a dead end if none of its pages has a signup form, at least one isn't final, and every other page that it leads to is final and has no form. It's listed whole, without those other pages. So a cluster of only final pages isn't a dead end, though one that leads only to it can be.

## How links are suggested
A suggested link joins two published pages that share a topic, and keeps its page within its `link_limit`. It has one of two goals: a better route from an entrance (`from_entrance`), or a better route to a signup form (`to_signup`).

### What a link's help means
A link's `help` is what it does for its goal, once the links above it in the list have been added. Links are ranked by these three numbers, in this order.
1. `visitors_connected` is the arrivals on the pages that get a route where they had none.
2. `pages_connected` is how many pages those are.
3. `clicks_saved` adds up the clicks that are taken off the routes that get shorter. Each counts once for its page, and once more for each arrival on that page.

Of two links that do as much for a goal, the one that makes the shorter route is suggested. A link that helps nothing is never suggested, so a site with no entrances gets an empty list.

### Which pages count
For `from_entrance`, a hidden page adds nothing to a link's help. For `to_signup`, a final page and its arrivals add nothing. Each still counts for the other goal, and the pages beyond it count for both.

For `to_signup`, a page counts only if it has a route from an entrance before the link is added. So every suggested link is on a page that visitors can reach, though the page that it leads to needn't have a route yet.

### Doing without some pages
If you ask to do without some pages, you get the list that you'd get just after removing them, for the whole of the remaining site. Those pages are on no route, are neither entrances nor signup forms, and add nothing to a link's help. No suggested link is on one or leads to one, and asking removes nothing. An old link to one still counts toward its own page's `link_limit`, since the new links go up while it's there.

### On a large site
The search may stop before it has measured every allowed link, and then `is_exhaustive` is false. It first measures one link for each section of the site, starting with the section that seems to gain most, but it may still miss a better link.

## What an editor should watch for
- **A full page gets no new link until the old one is taken off.** That's so even if the old link leads to a page that you're doing without, so a list can be empty though the preview strands something. Take the old link off, have the page uploaded and ask again, or have its `link_limit` raised for the changeover.
- **A page that's left out of an upload goes on carrying routes,** until it's removed or uploaded as a draft. When a page comes off the real site, preview and remove it here, or have the publishing tool upload it with `is_published` false, which needs no preview.
- **One stray arrival keeps a page, and those beyond it, off a preview's stranded list,** since it makes that page an entrance. Before a removal, look in `GET /pages` for pages with only a few `arrivals`. Have the publishing tool leave those counts out, and preview again.
- **Pages that are lost already can fill a list without a campaign,** ahead of those that it would strand. Compare the list with the preview's `stranded`. Link the lost pages first, or mark them hidden for now, and ask again. Preview once more before you remove anything.
- **Links are chosen one at a time, so even an exhaustive list may not be the best set.** A page's last free link can go to a small gain, where another link would have opened the way to more. If a link takes a page's last place, decline it, ask again and compare the two lists. You can take the decline back.

## What to plan for
A site can have 20,000 pages, 1,000,000 links and 100 MB of text, and one upload can be 24 MiB. There can be 20,000 marked paths and 20,000 declined links. The figures below are for a site of that size, on four cores.

**Allow about a second for a report, and 12 seconds for twenty suggestions.** That's the slowest time that has been measured for one list, on a server that was also busy with other reports and large uploads. Deep sites are the slowest. It makes little difference what the pages are called, or whether you do without some.

**Ask for only a few long lists at once.** Each server runs three reports at a time, and a list of marks or declined links counts as one. The rest wait, so the last of four long lists can take 20 seconds. A report gets 504 if its wait and its work take 30 seconds in all.

**Give the server 4 GB of memory, and send large uploads a few at a time.** A report can take 0.6 GB. An upload, or a batch of marks or declined links, can take 0.4 GB, and those don't wait for turns. If memory runs short, an upload can get a 500 and a report a 503. That can happen with 3 GB, or with 4 GB if eight large uploads arrive beside three reports.

Nothing limits the number of accounts, but their list comes in one reply, and gets a 507 once there are about three million. You can still end a token by its account's id.

To measure time and memory on your own machine, run `slow/run slow/deep-sites.py` and `slow/run slow/heaviest-load.py`.

## What's proved
The proofs cover the functions that work out each answer, from the pages as they were read from the database. They don't see what a SQL statement does, or that a handler passes on the right options and sends the answer unchanged. Nor do they promise that a request gets an answer.

**Reports**
- A page's number of clicks is the length of a real route through published pages, and no route is shorter. It's null only if there's no route. The route that's shown for a page is one of those shortest ones.
- The buried pages are exactly the published pages that aren't hidden, and that have no route from an entrance or are deeper than you asked. `left_out` is how many more would be listed if they weren't hidden.
- A cluster's number of clicks is the length of a shortest route from an entrance to any of its pages, and its arrivals are the sum over its pages.
- A preview lists as stranded or cut off exactly the remaining pages that have a route, but only by way of a removed page.
- Marks and declined links change no page's number of clicks, and don't change which pages a preview lists as stranded or cut off.
- A campaign and some paths choose exactly the pages that are in that campaign or have one of those paths, for a preview or for suggestions.

**Suggestions**

These say which links may be in a list. An empty list would meet them all. That a list has the links that help most, and that each helps as much as it says, is only tested.
- A suggested link is new, joins two different published pages that both have its topic, and is in its list only once.
- No suggested link is declined, leads to a hidden page or is on a final page.
- A suggested link is on a page that has a route from an entrance, once the links above it have been added.
- Adding all of one list's links takes no page over its link limit. Adding those of two lists might.
- If you do without some pages, the list is worked out as if just those had been unpublished, and none of its links is on one or leads to one. The four rules above hold while those pages are still up, so you can add the links before the removal. They may not save every page that it would strand, so preview again.
- Of the links that are found for the two goals, the one with more stated help is chosen. `is_exhaustive` is true only if no search reported that it had stopped early.

**Changes**
- A removal goes ahead only if the editor's preview is still true of the site, and asks the database to delete just the paths in that preview.
- None of the pages that it deletes has a higher serial number than the newest one that was previewed. That a new page gets a higher number than any before it, and keeps it when it's uploaded again, is SQL and only tested, on generated histories of uploads, previews and removals.
- Uploads, removals and changes to marks or declined links take the writers' lock before they write, and a removal takes it before it checks its preview. Nothing else writes, apart from the three requests that change accounts and the server library's own records. So asking for suggestions changes nothing.
- Before any change to pages, counts, marks, declined links or accounts, the caller's token is checked again, in the same transaction.
- No request writes, or reads the site for a report, until its query has passed the check for unknown options.

That the lock and the second check of a token do their jobs is only tested, since both are SQL.

## What's checked on every call
- The listed clusters are exactly the dead ends, and each is whole.
- Every published page that isn't final leads to a signup form, or is in a listed cluster or leads to one.

A library that isn't proved finds the clusters, and its answer is checked each time. It's proved that the check passes only an answer that meets both rules. A wrong one would get a 500, and it's only tested that this doesn't happen.

## What's only tested
**Reports and storage**
- Saving, replacing, reading and deleting the rows are tested, and so are the JSON and turning a suggestion's pages into paths. The whole server is compared with a slow model on generated sites, with uploads between a preview and its removal, and with a separate search on the largest site.
- Tests check the order of each list, that no page or cluster is listed twice, the `left_out` of the dead ends, a page's broken links, which names get a 404, and that a true preview is accepted.
- Tests check that marks and declined links outlast uploads and removals, and that a refused request changes none. The compiler also checks that only the module that handles their requests calls the functions that open their tables for writing.

**Suggestions**
- The model checks that each link helps as much as it says, counting just the pages that should count for its goal. It also checks that no allowed link helps more if the list is exhaustive, and that a list ends early only when no allowed link would help.
- A search that's cut short is tested to help the best of several separate sections, whether they're lost or just deep.
- A list without some pages is compared with the model's list for the site that's left, and with the list once they've been removed.
- A script checks that suggestions take about as long whatever the pages are called.

**Callers and changes**
- The lock has to make writers take turns, so that nothing changes the site between a removal's check and its delete. Tests race a removal against another, against an upload of pages and against an upload of counts. They also race two editors for the last mark, and for the last declined link.
- The second check of a token has to refuse one that has been ended, and ending one has to wait for a write that has passed that check. A test races each request that writes against both requests that end a token.
- Tests check which accounts are listed and their `has_token`, that the list shows no token or hash, and that ending a token leaves `ADMIN_TOKEN` working.
- Tests check which options each request refuses, and that the lists of accounts, marks and declined links refuse them too.
- Tests check who may make each request, and the limits on a page's fields, a site's size, its marks, its declined links, an account's name and `ADMIN_TOKEN`.

To run every proof and test, use `stet prove --thorough` and then `stet test --thorough --scripts`.
