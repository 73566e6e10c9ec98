// The staff's work list: every placement that still has an unresolved look-alike.
import error
import json { Json }
import server/http { Request, Staff }
import server/verbs { Verbs }
import ./layout { Centimeters }
import ./picks { Answer, answer }
import ./queries { refuse_unknown_names }
import ./reach { configured_reach }
import ./reply_limits { fit_in_one_reply, have_room_for_another, mentions_in }
import ./shelves { Placement, count_stock_elsewhere, stock_near }
import ./state { State, database }

pub fn add_routes(edit router: http.Router<Text>) { router.read("GET /confusions", list) }

// A page also ends after this many placements, or one request might search the whole warehouse.
const max_examined = 1_000

// Each is compared with all of the stock near it, so in a crowd a page has to end sooner.
const max_comparisons = 25_000

type PageSize = Int where 1 <= it <= 50
data Paging is http.Query { after: Text?, limit: PageSize = 50 }

data Page { answers: List<Answer>, next: Text? }
Page is Json { writes_null = true }

fn list(_: Staff<Text>, request: Request, query: http.Later<Paging>) -> Page {
  refuse_unknown_names(request, ["after", "limit"])
  paging = query.read()
  reach = configured_reach()
  database.read(request, state => page(state, paging, reach))
}

fn page(state: State, paging: Paging, reach: Centimeters) -> Page {
  claim if succeeds { fit_in_one_reply(result.answers) }

  keys = state.stock.all().after(key_in(paging.after)).limit(max_examined).keys()
  var answers = List<Answer>(), comparisons = 0
  for at, (bin, sku) in keys {
    invariant answers.size < 50 and mentions_in(answers) < 10_000 and fit_in_one_reply(answers)

    found = answer(state, Placement { bin, sku }, reach)
    comparisons += estimate_comparisons(state, found, reach)
    if not found.unresolved.is_empty() { answers.push(found) }
    is_full = answers.size == paging.limit or not have_room_for_another(answers)
    if is_full or at + 1 == max_examined or comparisons >= max_comparisons {
      return Page { answers, next: cursor_at(bin, sku) }
    }
  }

  Page { answers, next: none }
}

fn cursor_at(bin: Str, sku: Str) -> Text { "{bin}/{sku}" }

// With no cursor, it's a key that comes before any stock's.
fn key_in(cursor: Text?) -> (Text, Text) {
  (bin, sku) = (cursor else return ("", "")).cut('/')
  (bin, sku else fail error.bad_request("`after` has to be an earlier page's `next`."))
}

// Wanted photos are also checked around the product's other bins, where comparing costs far less.
const checks_per_comparison = 10

// Each answer reads all of its product's marks too, however little is shelved near it.
const marks_per_comparison = 50

// About how much work this answer took. It follows what `answer` reads, so change the two together.
fn estimate_comparisons(state: State, told: Answer, reach: Centimeters) -> Int {
  nearby = stock_near(state, state.position_of(told.bin), reach).size
  marks = state.count_marks(told.sku)
  elsewhere = if told.wanted_photos.is_empty() or told.photo is none {
    0
  } else {
    count_stock_elsewhere(state, Placement { bin: told.bin, sku: told.sku }, reach)
  }

  nearby + marks / marks_per_comparison + elsewhere / checks_per_comparison
}
