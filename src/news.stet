// Tells an owner what someone else has done about their horse. They keep it until they dismiss it.
import time
import server/backend { Tx, User }
import server/private_rows { Private }
import ../share/yard { HorseId, Yard }
import ./access
import ./state { News, State }

const most_kept = 100

pub data Item { key id: Text, text: Text, date: time.Date, sent: Moment }

// `date` is the day of the calendar that it's about.
pub fn tell(edit news: state.NewsTable, edit tx: Tx, owner_id: Str, date: time.Date, text: Str) {
  put(edit news, owner_id, tx.new_id(), News { text, date, sent: tx.now })
}

// Items are in the order of their ids.
pub fn put(edit news: state.NewsTable, owner_id: Str, id: Str, item: News) {
  claim every key: (Text, Text) {
    key.0 == owner_id or identical(news.row(key), (old news).row(key))
  }

  news.put((owner_id, id), Private(owner_id, item))
  if news.count_under(owner_id) > most_kept {
    for key in news.all().under(owner_id).limit(1).keys() { news.remove(key) }
  }
}

// Tells a horse's owner, unless it's their own doing.
pub fn tell_owner(
  edit news: state.NewsTable,
  edit tx: Tx,
  yard: Yard,
  horse: HorseId,
  date: time.Date,
  text: Str,
) {
  owner_id = yard.owner_of(horse) else return
  if owner_id != tx.user_id { tell(edit news, edit tx, owner_id, date, text) }
}

export query mine(user: User, db: State) -> List<Item> {
  var items = List<Item>()
  for row in db.news.all().under(user.id).reversed() {
    stored = row.value()
    News { text, date, sent } = access.own(user, stored) else continue
    items.push(Item { id: row.key().1, text, date, sent })
  }

  items
}

// This takes the ids that were shown, so it can't dismiss something that has only just come.
export mutation dismiss(user: User, edit db: State, ids: List<Text>) {
  for id in ids { db.news.remove((user.id, id)) }
}
