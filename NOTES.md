# Notes

## Open questions
- **Which way do the clicks to a signup form go?** SPEC.md says how many clicks a page is "from a signup form". This counts the clicks that a visitor on the page needs to get to a form.
- **How many arrivals make an entrance?** Here one is enough. A tool that wants stray visits ignored has to leave them out of its upload.
- **Is there more than one site?** Here a database holds one.
- **What if the site changes between a preview and its removal?** The removal is refused if its preview would now be different, and the editor previews again.

## Rules that must always hold
1. Every depth that I'm told is the length of a real shortest path through published pages. If I'm told that there's no path, there's none.
2. A suggested link is a new one, between two published pages that share a topic.
3. If I add every link in a list of suggestions, none of them takes a page over its link limit.
4. Removing pages strands exactly the pages that the preview listed, whatever was uploaded in between.
5. A cluster is listed as having no way out exactly when its pages all lead to each other, none has a signup form, and no link leads from it to another published page.
6. Only a publisher changes pages or counts by uploading them, and a stranger can't see or change anything.
