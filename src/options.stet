// Reads a query strictly. The server library ignores a name that it doesn't know, so a misspelled
// option would seem to have worked. Every handler takes an `Only` or a `NoOptions` as its first
// input.
import error
import format
import url
import server/http { Request }

// A query that has no options but the fields of Q.
pub data Only<Q> { query: Q }

const names_in<Q: http.Query>: List<Str> = format.names_of<Q, http.InQuery>()

pub Only<Q: http.Query + Owned + http.Input> is http.Input {
  source = :query

  fn read(request: Request, _name: Str) -> Only<Q> {
    refuse_unknown(request, names_in<Q>)
    Only { query: request.any_sent().read<Q>() }
  }
}

pub data NoOptions {}

pub NoOptions is http.Input {
  source = :query

  fn read(request: Request, _name: Str) -> NoOptions {
    refuse_unknown(request, [])
    NoOptions {}
  }
}

// The claims in main.stet say that a route calls this before it writes or reads the site.
pub fn refuse_unknown(request: Request, known: [Str]) {
  (_, query) = request.target().cut('?')
  for option in url.parse_query(query else return) {
    if not known.has(option.name) {
      refusal = error.bad_request("isn't an option of this route", code: "unknown_option")
      fail error.with_field(refusal, option.name)
    }
  }
}
