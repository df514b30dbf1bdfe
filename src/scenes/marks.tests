// Setting, listing and clearing marks. What a mark does to a report is tested with that report.
import sql
import tasks
import server/scenarios { set_peer }
import server/test_db
import ./requests { listed_marks, mark, mark_final, put_arrivals, remove_page, try_mark, upload }
import ./setup { add_account, with_rows, with_server }
import ./sites { upload_loop, upload_two_pages }

with scenarios

test "a request replaces both marks of each path that it lists, for every editor" {
  with_server(() => {
    upload_loop()
    upload(`{"path":"/Z","is_published":false}`)
    ann = add_account("ann", "editor")
    expect ann.get("/marks").body == `{"marks":[]}`
    mark(`{"path":"/y","is_hidden":true}, {"path":"/x","is_hidden":true,"is_final":true}`)
    mark("")
    changes = `{"marks":[{"path":"/y","is_final":true}, {"path":"/Z","is_hidden":true}]}`
    expect ann.post("/marks", changes).status() == 204
    expect ann.get("/marks").body
      == `{"marks":[{"path":"/Z","is_hidden":true,"is_final":false},`
        + `{"path":"/x","is_hidden":true,"is_final":true},`
        + `{"path":"/y","is_hidden":false,"is_final":true}]}`

    mark(`{"path":"/x"}, {"path":"/y","is_hidden":false,"is_final":false}`)
    expect listed_marks() == `[{"path":"/Z","is_hidden":true,"is_final":false}]`
  })
}

test "a request with an unknown or a repeated path changes no mark" {
  with_server(() => {
    upload_loop()
    mark_final("/y")
    for (bad, status) in [
      (`{"path":"/typo","is_hidden":true}`, 404),
      (`{"path":"/typo","is_final":true}`, 404),
      (`{"path":"/x","is_hidden":true}`, 400),
      (`{"path":"/x"}`, 400),
      (`{"path":"typo"}`, 400),
      (`{"path":"/","hidden":true}`, 400),
    ] {
      expect try_mark(`{"path":"/x","is_hidden":true}, {"path":"/y"},` + bad).status() == status
    }

    mark(`{"path":"/typo"}`)
    expect listed_marks() == `[{"path":"/y","is_hidden":false,"is_final":true}]`
  })
}

test "a mark outlasts an upload and a removal, and can be cleared without its page" {
  with_server(() => {
    upload_loop()
    mark(`{"path":"/y","is_hidden":true}`)
    before = listed_marks()
    upload(`{"path":"/y","is_published":false}`)
    put_arrivals("")
    remove_page("/y")
    expect try_mark(`{"path":"/y","is_final":true}`).status() == 404 and listed_marks() == before
    mark(`{"path":"/y"}`)
    expect listed_marks() == "[]"
  })
}

const nearly_all_marks: Sql = """
  insert into mark select '/' || n, true, false from generate_series(1, 19999) n
  """

test "when two editors want the last mark, only one gets it" {
  with_rows([nearly_all_marks], () => {
    upload(`{"path":"/new0"}, {"path":"/new1"}, {"path":"/1"}, {"path":"/late"}`)
    set_peer("sql", :slow(100ms))
    statuses =
      tasks.map_index(2, i => try_mark("\{\"path\":\"/new{i}\",\"is_final\":true}").status())
    set_peer("sql", :ok)
    expect statuses.sorted() == [204, 409]

    // What counts is how many a request would leave.
    mark_final("/1")
    mark(`{"path":"/late","is_final":true}, {"path":"/2"}`)
    expect test_db.rows("select count(*) from mark") == [["20000"]]
  })
}

test "a repeated path is refused before an unknown one, and that before one mark too many" {
  with_rows([nearly_all_marks], () => {
    upload_two_pages()
    mark_final("/")
    (known, unknown) = (`{"path":"/a","is_final":true}`, `{"path":"/typo","is_final":true}`)
    repeated = try_mark("{unknown},{unknown}")
    expect repeated.status() == 400 and repeated.text_at("code") == "repeated_path"
    expect try_mark("{known},{unknown}").status() == 404
    too_many = try_mark(known)
    expect too_many.status() == 409 and too_many.text_at("code") == "too_many_marks"
  })
}

test "a request can list 20,000 marks, and no more" {
  with_server(() => {
    marks = List.filled_by(20_001, n => "\{\"path\":\"/{n}\"}")
    expect try_mark(marks.join(",")).status() == 400
    mark(marks[1..].join(","))
  })
}
