import server/saved_state
import server/store

test "someone keeps their latest 100 items, however many others have" {
  var inbox: state.NewsTable = store.Table(), tx = saved_state.fake_tx("manager", Moment.epoch(), 5)
  date = time.date(Moment.epoch())
  tell(edit inbox, edit tx, "ann", date, "for Ann")
  for number in 1..=101 { tell(edit inbox, edit tx, "bo", date, "{number}") }

  texts =
    inbox.all().under("bo").values().filter_map(it => it.read(private_rows.read_as("bo"))?.text)
  expect texts.size == 100 and texts[0] == "2" and inbox.count_under("ann") == 1
}
