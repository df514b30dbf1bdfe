# Clicks From the Front Door

An HTTP service on Postgres that follows a marketing site's internal links, to find buried pages and dead ends.
