// GET /pages lists every page, with its depths.
import json { Json }
import server/http { Request }
import ../access { Editor }
import ../options { NoOptions }
import ../reading { from_site }
import ./summary { Summary, summarize_all }

pub data Summaries is Json { pages: List<Summary> }

pub fn list_pages(editor: Editor, request: Request, _: NoOptions) -> Summaries {
  from_site(editor, request, site => Summaries { pages: summarize_all(site) })
}
