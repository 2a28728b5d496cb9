// Ends the waiting requests that other bookings have overtaken, so that a late yes can't act on
// them.
import server/backend { Tx }
import server/private_rows { Private }
import ../share/clock { StableTime }
import ../share/wording
import ../share/yard { Yard }
import ./account
import ./news
import ./state { DayTable, NewsTable, Request, State, is_possible }

// A change to the bookings ends each request that it makes impossible. One that's impossible
// already, as an earlier release can leave it, ends in place of coming back.
pub fn after_change(edit db: State, edit tx: Tx, before: DayTable) {
  claim every id: Text {
    identical(
      db.requests.row(id),
      left_of((old db).requests.row(id), before, db.days, db.clock(tx.now)),
    )
  }

  now = db.clock(tx.now)
  ended = db.requests.all().keys().filter(id => {
    db.requests.get(id) is some(asked)
      and is_possible(asked, before, now) != is_possible(asked, db.days, now)
  })

  end(edit db, edit tx, ended)
}

// What a change to the bookings leaves of one request.
pub spec fn left_of(
  row: Private<Request>?,
  before: DayTable,
  after: DayTable,
  now: StableTime,
) -> Private<Request>? {
  asked = try row
  if is_possible(asked, before, now) == is_possible(asked, after, now) { row } else { none }
}

fn end(edit db: State, edit tx: Tx, ids: [Text]) {
  claim every id: Text {
    identical(db.requests.row(id), if ids.has(id) { none } else { (old db).requests.row(id) })
  }

  // New ids count up within a change. This takes just one, however many requests end, so that no
  // item of news shows how many others there were.
  stamp = tx.new_id()
  if ids.is_empty() { return }

  yard = db.yard()
  for done, id in ids {
    invariant every other: Text {
      identical(
        db.requests.row(other),
        if ids[..done].has(other) { none } else { (old db).requests.row(other) },
      )
    }

    stored = db.requests.get(id) else continue
    asker = account.name_of(db, stored.owner)
    announce(edit db.news, yard, stored, asker, "{stamp}-{id}", tx.now)
    db.requests.remove(id)
  }
}

// This doesn't say who changed the bookings, since that may be someone else who was asked.
pub fn announce(
  edit inbox: NewsTable,
  yard: Yard,
  stored: Private<Request>,
  asker: Str,
  news_id: Str,
  sent: Moment,
) {
  claim every key: (Text, Text) {
    identical(inbox.row(key), (old inbox).row(key))
      or key.0 == stored.owner
      or (stored.read(private_rows.read_as(stored.owner)) is some(asked)
        and yard.horses.get(asked.favor.horse)?.owner_id == key.0)
  }

  Request { date, change, favor, .. } = stored.read(private_rows.read_as(stored.owner)) else return
  (helper, horse) = (yard.horse_name(favor.horse), yard.horse_name(change.horse))
  when = wording.spans_text(favor.spans)
  text =
    "{asker}'s request about {helper}, {when}, has ended, since {horse}'s bookings have changed."
  item = state.News { text, date, sent }
  news.put(edit inbox, stored.owner, news_id, item)
  if yard.owner_of(favor.horse) is some(owner_id) { news.put(edit inbox, owner_id, news_id, item) }
}
