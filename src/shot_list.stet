// The photographer's work list: the shots that settle the most, and the products that have none.
import error
import json { Json }
import tasks
import server/http { Request, Staff }
import server/verbs { Verbs }
import ./features { Features }
import ./layout { Centimeters, max_centimeters }
import ./names { Code }
import ./queries { refuse_unknown_names }
import ./reach { configured_reach }
import ./shelves { Stretch, stock_along }
import ./shots { Reason, Shot, advice_for }
import ./state { State, database }

// A list that takes more than either of these is refused.
const max_time = 10s
const max_memory = 200 << 20

pub fn add_routes(edit router: http.Router<Text>) {
  // Without a time limit of its own, the route would be stopped after 250 ms of CPU time.
  router.with(http.Options { time_limit: 2 * max_time }, group => group.read("GET /shots", list))
}

type Limit = Int where 1 <= it <= 500
data Selection { limit: Limit = 50, aisle: Code? }
Selection is http.Query { null_is_none = false }

data ListedShot {
  sku: Text,
  name: Text,
  views: List<Text>,
  shows: Features,
  settled: Int,
  left: Int,
  by_bin: Map<Text, Int>,
}

data Stuck { sku: Text, name: Text, left: Int, reason: Reason }

data Lists is Json {
  shots: List<ListedShot>,
  stuck: List<Stuck>,
  total_shots: Int,
  total_stuck: Int,
}

fn list(_: Staff<Text>, request: Request, query: http.Later<Selection>) -> Lists {
  refuse_unknown_names(request, ["limit", "aisle"])
  selection = query.read()
  reach = configured_reach()
  within_limits(() => database.read(request, state => ranked(state, selection, reach)))
}

fn within_limits(make_lists: concurrent fn() -> Lists fails error.Error) -> Lists {
  tasks.limit_waits(max_time, () => {
    tasks.isolated(limits: tasks.Limits { memory: max_memory }, () => make_lists()) catch e {
      is_over_memory = e is tasks.StopReport { reason: :memory, .. }
      if is_over_memory or tasks.cancel_reason() is some(:timed_out) {
        fail error.new(
          422,
          "That's too much to rank at once. Try one aisle.",
          code: "too_much_work",
        )
      }

      match e {
        error.Error(failure) => fail failure
        tasks.StopReport { reason, .. } =>
          fail error.new(if reason is :panic { 500 } else { 503 }, "{reason}")
      }
    }
  })
}

fn ranked(state: State, selection: Selection, reach: Centimeters) -> Lists {
  var lists = Lists { shots: [], stuck: [], total_shots: 0, total_stuck: 0 }
  for sku in selected_skus(state, selection.aisle) {
    name = state.stocked_product(sku).name
    match advice_for(state, sku, reach) {
      :not_confused => {}
      :shoot(shot, left) => {
        Shot { views, shows, settled, by_bin } = shot
        listed = ListedShot { sku, name, views, shows, settled, left, by_bin }
        add_in_order(edit lists.shots, listed, selection.limit, each => (-each.settled, each.sku))
        lists.total_shots += 1
      }
      :stuck(reason, left) => {
        listed = Stuck { sku, name, left, reason }
        add_in_order(edit lists.stuck, listed, selection.limit, each => (-each.left, each.sku))
        lists.total_stuck += 1
      }
    }
  }

  lists
}

// The products that have stock in the aisle, or else anywhere.
fn selected_skus(state: State, aisle: Code?) -> List<Text> {
  name = aisle else return state.products.all()
    .keys()
    .filter(sku => state.stock.count_by(it => it.sku, sku) > 0)

  whole_aisle = Stretch { aisle: name.upper_ascii(), from_cm: 0, through_cm: max_centimeters }
  stock_along(state, whole_aisle).keys()
}

// A list is cut as it grows, since the whole catalog's shots might not fit in a request's memory.
fn add_in_order<T>(edit list: List<T>, take entry: T, limit: Limit, rank: fn(T) -> (Int, Str)) {
  at = list.partition_point(listed => rank(listed) < rank(entry))
  list.insert(at, entry)
  list.truncate(limit)
}
