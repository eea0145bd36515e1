// The routes by which traders file, read and withdraw their own reports.
import codec
import error
import json { Json }
import settings
import time { Date }
import server/http { Created, Reply, Request, Response, SignedIn }
import server/members { Members }
import server/private_rows { Private }
import server/saved_state { Tx }
import server/verbs { Verbs }
import ./access
import ./accounts
import ./names { Slug }
import ./paging { Page, Wanted }
import ./report { Lot, Report, ReportKey, Side }
import ./schedule { Schedule }
import ./state { database, State }
import ./units { Amount, Quantity }

pub fn add_routes(edit router: http.Router<Text>) {
  router.write("POST /reports", file)
  router.read("GET /reports", list)
  router.write("DELETE /reports/:id", withdraw)
}

// `day` is required, so that a report which was held up overnight isn't taken for the next day's.
data NewReport is Json {
  day: Date,
  market: Slug,
  product: Slug,
  side: Side,
  quantity: Quantity,
  measure: Slug,
  amount: Amount,
  counterparty: Text?,
}

data ReportView is Json {
  id: Text,
  day: Date,
  market: Text,
  product: Text,
  side: Side,
  quantity: Quantity,
  measure: Text,
  amount: Amount,
  counterparty: Text?,
}

fn view(key: ReportKey, report: Report, members: Members) -> ReportView {
  (Lot { market, product, day }, _, id) = key
  Report { side, quantity, measure, amount, .. } = report
  counterparty = report.counterparty.map(other => accounts.name_of(members, other))
  ReportView { id, day, market, product, side, quantity, measure, amount, counterparty }
}

fn file(caller: SignedIn<Text>, request: Request, new: NewReport) -> Response {
  NewReport { day, market, product, side, quantity, measure, amount, .. } = new
  database.write(request, caller, (state, tx) => {
    listing = error.check_field(
      "product",
      state.listings.get((market, product)),
      "isn't listed at that market",
    )
    access.require_license(state, market, tx.user_id)
    _ = error.check_field("measure", listing.measures.get(measure), "isn't listed for that product")
    require_open(state, day, tx.now)

    counterparty = find_counterparty(state, tx, new)
    id = new_id(state, tx.user_id, tx.now)
    key: ReportKey = (Lot { market, product, day }, tx.user_id, id)
    report = Report { side, quantity, measure, amount, counterparty }
    state.reports.insert(key, Private(tx.user_id, report))
    Created(view(key, report, tx.members)).respond()
  })
}

const serial_digits = 14

// An id is a serial, which keeps its author's reports in order, and then random digits. Nothing
// that other traders do affects it.
fn new_id(state: State, author: Str, now: Moment) -> Text {
  var serial = now.micros()
  newest = state.reports.all_by(it => it.author).under(author).reversed().limit(1)
  if newest.keys().first() is some((_, _, id)) {
    last = id[..serial_digits].bytes.parse_digits(16) else panic("an id begins with its serial")
    serial = max(serial, last + 1)
  }

  serial.hex(serial_digits) + codec.hex(Random.bytes(9))
}

fn find_counterparty(state: State, tx: Tx, new: NewReport) -> Text? {
  other = tx.members.by_name(try new.counterparty)
  if other is some(member)
      and member.id != tx.user_id
      and state.is_licensed(new.market, member.id) {
    return member.id
  }

  fail error.with_field(error.bad_request("must be another trader at that market"), "counterparty")
}

fn require_open(state: State, day: Date, now: Moment) {
  if not state.calendar.takes_reports(settings.Given<Schedule>.get(), day, now) {
    fail error.conflict("that day isn't open for reports", code: "not_open")
  }
}

fn list(caller: SignedIn<Text>, request: Request, wanted: Wanted) -> Page<ReportView> {
  page = database.read(request, state => {
    newest_first = state.reports.all_by(it => it.author).under(caller.id).reversed()
    newest_first.page(wanted.from, wanted.limit, (key, stored) => {
      some((key, try access.read_own(caller, stored)))
    })
  })

  members = database.members()
  Page { items: page.items.map(((key, report)) => view(key, report, members)), next: page.next }
}

// Someone else's report gets 404, as if it didn't exist.
fn withdraw(caller: SignedIn<Text>, request: Request, id: Str) -> Response {
  database.write(request, caller, (state, tx) => {
    ((lot, _, _), _) = error.found(state.reports.find(it => it.author, (tx.user_id, id)))
    access.require_license(state, lot.market, tx.user_id)
    require_open(state, lot.day, tx.now)
    state.reports.remove((lot, tx.user_id, id))
    http.empty(204)
  })
}
