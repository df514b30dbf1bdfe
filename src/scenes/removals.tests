// Previewing a removal, and making it.
import json
import sql
import tasks
import server/scenarios { Reply, kill, set_peer, start }
import server/test_db
import ../page { Page }
import ./requests {
  listed_paths, put_arrivals, remove_page, try_put_arrivals, try_upload, unreachable, upload,
}
import ./setup {
  add_account, admin, saved_rows, send_after, with_older_rows, with_rows, with_server,
}
import ./sites { nearly_full, upload_crm, upload_example, upload_two_ways_in }

with scenarios

// ## Previews

test "removing a campaign strands what its preview listed" {
  with_server(() => {
    upload_example()
    editor = add_account("ann", "editor")
    preview = editor.get("/removal-preview?campaign=spring")
    expect preview.json_at("removed") == `["/spring","/spring/offer"]`
    expect preview.json_at("stranded") == `["/guide","/tips"]`
    expect preview.json_at("cut_off_from_signup") == `["/guide","/tips"]`
    expect unreachable() == ["/story"]

    expect editor.post("/removals", preview.body).status() == 204
    expect unreachable() == ["/guide", "/story", "/tips"]
    expect editor.get("/page?path=/spring").status() == 404
    expect editor.get("/page?path=/tips").json_at("broken_links") == `["/spring/offer"]`
    expect editor.post("/removals", preview.body).status() == 409
  })
}

test "a preview needs pages that exist" {
  with_server(() => {
    upload_example()
    expect admin().get("/removal-preview").status() == 400
    expect admin().get("/removal-preview?campaign=sprnig&path=/").status() == 404
    expect admin().get("/removal-preview?campaign=spring&path=/old").status() == 404
    both = admin().get("/removal-preview?campaign=spring&path=/spring&path=/draft")
    expect both.json_at("removed") == `["/draft","/spring","/spring/offer"]`
  })
}

test "a removal is refused once it would strand more pages or fewer" {
  with_server(() => {
    upload_example()
    preview = admin().get("/removal-preview?campaign=spring").body
    match each(0..3) {
      0 => upload(`{"path":"/blog/2","links":["/tips"]}`)
      1 => upload(`{"path":"/guide","links":["/tips","/story"]}`)
      else => put_arrivals(`{"path":"/","visitors":1}`)
    }

    refused = admin().post("/removals", preview)
    expect refused.status() == 409 and refused.text_at("code") == "stale_preview"
    expect admin().get("/pages").int_at("pages.size") == 11
  })
}

test "a removal is refused once it would cut other pages off from a signup form" {
  with_server(() => {
    upload_example()
    preview = admin().get("/removal-preview?campaign=spring").body
    upload(`{"path":"/flyer","links":["/spring"]}`)
    expect admin().post("/removals", preview).status() == 409
  })
}

test "paths and campaigns that are spelled almost alike are kept apart" {
  with_server(() => {
    upload(`{"path":"/a","campaign":"old"}, {"path":"/A","campaign":"Old"}, {"path":"/a/"}`)
    put_arrivals(`{"path":"/a","visitors":1}`)
    expect unreachable() == ["/A", "/a/"]

    preview = admin().get("/removal-preview?campaign=old").body
    expect admin().post("/removals", preview).status() == 204
    expect listed_paths(admin().get("/pages")) == ["/A", "/a/"]
  })
}

test "an upload that changes nothing in a preview leaves it good, for the pages that it listed" {
  with_server(() => {
    upload_example()
    preview = admin().get("/removal-preview?campaign=spring").body
    upload(`{"path":"/spring/late","campaign":"spring"}`)
    expect admin().post("/removals", preview).status() == 204
    expect admin().get("/page?path=/spring/late").status() == 200
  })
}

test "a removal can list every page of a full site, and no more" {
  with_rows([nearly_full], () => {
    upload(`{"path":"/0"}`)
    paths = List.filled_by(20_000, n => "/{n}")
    nothing = List<Text>()
    long_list = each("removed", "stranded", "cut_off_from_signup")
    newest = admin().get("/removal-preview?path=/0").int_at("newest_page")
    var too_long = json.object().put("newest_page", newest)
    var whole_site = json.object().put("newest_page", newest)
    for field in ["removed", "stranded", "cut_off_from_signup"] {
      too_long = too_long.put(field, if field == long_list { paths + ["/0"] } else { nothing })
      whole_site = whole_site.put(field, if field == "removed" { paths } else { nothing })
    }

    refused = admin().post("/removals", too_long.finish())
    expect refused.status() == 400 and refused.text_at("field") == long_list
    expect admin().post("/removals", whole_site.finish()).status() == 204
    expect test_db.rows("select path from page").is_empty()
  })
}

// ## Races and faults

test "when two editors each remove one of a page's two ways in, only one succeeds" {
  with_server(() => {
    upload_two_ways_in()
    editors = [add_account("ann", "editor"), add_account("bo", "editor")]
    previews = List.filled_by(2, i => editors[i].get("/removal-preview?path=/{i}").body)
    statuses = tasks.map_index(2, i => editors[i].post("/removals", previews[i]).status())
    expect statuses.sorted() == [204, 409] and unreachable().is_empty()
  })
}

test "whatever fails and however two removals overlap, the page keeps a way in" {
  set_time_limit(5m)
  with_server(() => {
    upload_two_ways_in()
    previews = List.filled_by(2, i => admin().get("/removal-preview?path=/{i}").body)
    simulate(() => {
      _ = tasks.map_index(2, i => admin().post("/removals", previews[i]))
    })

    // The calls may have been cut off, so they're tried again.
    for preview in previews { _ = admin().post("/removals", preview) }
    expect admin().get("/pages").int_at("pages.size") == 3 and unreachable().is_empty()
  })
}

// Each of these makes it untrue that removing /0 strands nothing, by ending the way in through /1.
type RivalUpload = pages | counts

fn RivalUpload.send(self) -> Reply {
  match self {
    :pages => try_upload(`{"path":"/1"}`)
    :counts => try_put_arrivals(`{"path":"/0","visitors":1}`)
  }
}

// The database is slow, and the upload starts a little later each time. So it comes before, after
// and between each of the removal's statements.
test "a removal that overlaps an upload is made only if it finishes first" {
  set_time_limit(120s)
  rival = each(RivalUpload.all)
  with_server(() => {
    var statuses = List<Int>()
    for step in 0..=24 {
      upload_two_ways_in()
      preview = admin().get("/removal-preview?path=/0").body
      set_peer("sql", :slow(100ms))
      ((removal_status, removed_at), (upload_status, uploaded_at)) = tasks.all(
        () => send_after(600ms, () => admin().post("/removals", preview)),
        () => send_after(50ms * step, () => rival.send()),
      )

      set_peer("sql", :ok)
      expect upload_status == 204
      expect removal_status == if removed_at < uploaded_at { 204 } else { 409 }
      statuses.push_unique(removal_status)
    }

    expect statuses == [409, 204]
  })
}

// If the removal is first, the upload brings /0 back. If it's second, it has to be refused.
test "whatever fails and however a removal and an upload overlap, the page keeps a way in" {
  set_time_limit(5m)
  with_server(() => {
    upload_two_ways_in()
    preview = admin().get("/removal-preview?path=/0").body
    pages = `{"path":"/0","links":["/prize"]}, {"path":"/1"}`
    simulate(() => {
      _ = tasks.all(() => admin().post("/removals", preview), () => try_upload(pages))
    })

    expect unreachable().is_empty()
  })
}

test "a removal whose reply is lost can be sent again" {
  with_server(() => {
    upload_example()
    preview = admin().get("/removal-preview?campaign=spring").body
    editor = add_account("ann", "editor").with_header("idempotency-key", "k")
    _ = simulate(only: [:lost_reply], () => editor.post("/removals", preview))
    expect editor.post("/removals", preview).status() == 204
    expect unreachable() == ["/guide", "/story", "/tips"]
  })
}

// ## Used previews

fn expect_stale(preview: Str) {
  before = saved_rows()
  refused = admin().post("/removals", preview)
  expect refused.status() == 409 and refused.text_at("code") == "stale_preview"
  expect saved_rows() == before
}

test "a used preview doesn't delete a new page with the same path, even after a restart" {
  campaign = each("new", "old")
  with_server(() => {
    upload_crm([Page { path: "/" }, Page { path: "/a", campaign: "old" }])
    preview = admin().get("/removal-preview?campaign=old").body
    expect admin().post("/removals", preview).status() == 204
    upload_crm([Page { path: "/" }, Page { path: "/a", campaign }])
    expect_stale(preview)
    kill()
    start([])
    expect_stale(preview)
    remove_page("/a")
  })
}

// Starts from a site of /, /c, and /a and /b in the campaign old.
fn expect_only_its_own_removed_pages_to_spoil_a_preview() {
  spoiled = admin().get("/removal-preview?campaign=old").body
  remove_page("/b")
  upload(`{"path":"/b","campaign":"old","topics":["crm"]}`)
  expect_stale(spoiled)

  fresh = admin().get("/removal-preview?campaign=old").body
  upload(`{"path":"/a","campaign":"new","topics":["crm"]}`)
  remove_page("/c")
  upload(`{"path":"/c","topics":["crm"]}`)
  expect admin().post("/removals", fresh).status() == 204
  expect listed_paths(admin().get("/pages")) == ["/", "/c"]
}

test "a preview is spoiled by removing one of its pages, and not by uploading one again" {
  with_server(() => {
    upload_crm([
      Page { path: "/" },
      Page { path: "/a", campaign: "old" },
      Page { path: "/b", campaign: "old" },
      Page { path: "/c" },
    ])

    expect_only_its_own_removed_pages_to_spoil_a_preview()
  })
}

// The migrations that come before add_page_serial_number. Pages that were stored before that one
// all share the serial number 0.
const steps_before_serial_numbers = 9

const pages_of_an_older_build: Sql = """
  insert into page (path, campaign, title, is_published, has_signup_form, link_limit, topics, links)
  select path, campaign, '', true, false, 100, '\{crm}', '\{}'
  from (values ('/', null), ('/a', 'old'), ('/b', 'old'), ('/c', null)) pages (path, campaign);
  insert into arrival values ('/', 900)
  """

test "a preview of an older build's pages is spoiled by removing one, and not by uploading one" {
  with_older_rows(steps_before_serial_numbers, [pages_of_an_older_build], () => {
    expect_only_its_own_removed_pages_to_spoil_a_preview()
  })
}

test "a removal that doesn't say which pages were previewed is refused" {
  with_older_rows(steps_before_serial_numbers, [pages_of_an_older_build], () => {
    refused = admin().post("/removals", `{"removed":["/a"],"stranded":[],"cut_off_from_signup":[]}`)
    expect refused.status() == 400 and refused.text_at("field") == "newest_page"
    expect admin().get("/page?path=/a").status() == 200
  })
}

// The upload starts a little later each time, so it also comes between the two removals.
test "of two editors who send one preview as its page is uploaded again, only one succeeds" {
  set_time_limit(120s)
  with_server(() => {
    for step in 0..=12 {
      upload(`{"path":"/a"}`)
      preview = admin().get("/removal-preview?path=/a").body
      set_peer("sql", :slow(100ms))
      ((first, _), (uploaded, _), (second, _)) = tasks.all(
        () => send_after(200ms, () => admin().post("/removals", preview)),
        () => send_after(50ms * step, () => try_upload(`{"path":"/a"}`)),
        () => send_after(400ms, () => admin().post("/removals", preview)),
      )

      set_peer("sql", :ok)
      expect uploaded == 204 and [first, second].sorted() == [204, 409]
    }
  })
}

test "a removal that's repeated under its key gets 204 again, and leaves a new page alone" {
  with_server(() => {
    upload(`{"path":"/a"}`)
    preview = admin().get("/removal-preview?path=/a").body
    keyed = admin().with_header("idempotency-key", "k")
    expect keyed.post("/removals", preview).status() == 204
    upload(`{"path":"/a"}`)
    expect keyed.post("/removals", preview).status() == 204
    expect listed_paths(admin().get("/pages")) == ["/a"]
  })
}
