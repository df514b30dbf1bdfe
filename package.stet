stet 55 sha384:26ddffcae810c9e652173bd82c143449b901fbec22662ef3d37be99e9c436ea6b13803723d2f2c6d0cbd96cded67af8a

// All that this program may access. If its code needs more, stet check says what to add.
limits src/main.stet
  may listen on ($HOST or 127.0.0.1):($PORT or 8080)
  may connect to $DATABASE_URL

  // One file says which rows a statement can reach. Plain SQL can reach any (stet doc POSTGRES).
  only src/access may use server/tables
  // An editor changes pages only by a removal that was previewed.
  only src/removals may use src/access.pages_to_remove
  // No upload or removal can change a mark or a declined link.
  only src/marks may use src/access.marks_to_change, src/access.declined_links_to_change
  // A query is read only where its unknown options are refused.
  only src/options may use http.Request.any_sent
  nobody may use db.unchecked
