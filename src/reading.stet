// How a report or a preview gets the whole site, as it is now.
import error
import server/db
import server/http { Request }
import ./access { Editor }
import ./site { Site }
import ./turns { in_turn }

// Reads the site, and works out an answer while other requests keep running.
pub fn from_site<R: Copy + Owned>(
  editor: Editor,
  request: Request,
  answer: pure fn(Site) -> R fails error.Error,
) -> R {
  in_turn(() => {
    // Building the site inside `compute` would copy every page, since that can only borrow them.
    site = Site(db.all(access.select_site(editor)))
    request.compute(() => answer(site))
  })
}
