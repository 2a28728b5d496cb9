// Proves that requests and news make no difference to the replies below. Nothing calls this code.
// `requests.list` and `news.mine` walk those tables, which such a proof can't follow, so
// access.tests covers them.
import calls { CallError }
import error
import time
import server/backend { Now, Staff, Tx, User }
import server/private_rows { Private }
import server/store
import ../share/plan { Plan }
import ../share/yard { HorseId, Yard }
import ./account
import ./bookings
import ./clearing { Proposal }
import ./favor_effects { GivenUp }
import ./horses
import ./paddocks
import ./periods
import ./previews
import ./requests
import ./roles { Role }
import ./state { NewsTable, Request, State, Tally }
import ./time_zone

// The other queries that an owner may call. Add a case for each new one.
pub type Query =
  | me
  | day(time.Date?)
  | ahead(HorseId)
  | horse_list
  | yard
  | paddock_list
  | preview(Plan?)
  | suggestions(Plan?, List<Text>)
  | period_preview(Proposal?)
  | liftable
  | clock

type Reply =
  | me(account.Me)
  | day(bookings.DaySheet)
  | ahead(List<bookings.HorseDay>)
  | horse_list(List<horses.ListedHorse>)
  | yard(Yard)
  | paddock_list(List<paddocks.ListedPaddock>)
  | preview(previews.Preview)
  | suggestions(List<previews.Suggestion>)
  | period_preview(periods.Preview)
  | liftable(List<Text>)
  | clock(time_zone.Setting)
  | done
  | refused(CallError)
  | failed(error.Error)

fn reply_to(db: State, user: User, now: Now, query: Query) -> Reply {
  match query {
    :me => Reply.me(account.me(user, db))
    :day(date) => :day(bookings.on(user, db, now, date))
    :ahead(horse) => :ahead(bookings.ahead(user, db, now, horse))
    :horse_list => :horse_list(horses.list(user, db))
    :yard => :yard(horses.in_yard(user, db, now))
    :paddock_list => :paddock_list(paddocks.list(user, db))
    :preview(plan) => :preview(previews.of(user, db, now, plan))
    :suggestions(plan, able) => :suggestions(previews.suggestions_in(db, user, now, plan, able))
    :period_preview(proposal) => :period_preview(periods.preview(user, db, now, proposal))
    :liftable => :liftable(periods.liftable(user, db, now))
    :clock => :clock(time_zone.current(user, db, now))
  } catch failure {
    match failure {
      CallError(refusal) => :refused(refusal)
      error.Error(other) => :failed(other)
    }
  }
}

pub fn requests_and_news_change_no_reply(
  edit db: State,
  user: User,
  now: Now,
  query: Query,
  take other_requests: store.Table<Text, Private<Request>>,
  take other_news: NewsTable,
  take other_tallies: store.Table<Text, Tally>,
) -> ProofOnly<Bool> fails nothing {
  claim result

  before = reply_to(db, user, now, query)
  db.requests = other_requests
  db.news = other_news
  db.tallies = other_tallies
  after = reply_to(db, user, now, query)
  proof_only(identical(before, after))
}

pub type Answer = agree(List<GivenUp>) | decline | withdraw

// allow(lost-edit): only the reply matters.
fn reply_to_answer(take db: State, user: User, take tx: Tx, id: Text, answer: Answer) -> Reply {
  match answer {
    :agree(shown) => requests.agree(user, edit db, edit tx, id, shown: shown)
    :decline => requests.decline(user, edit db, edit tx, id)
    :withdraw => requests.withdraw(user, edit db, id)
  } catch failure {
    return match failure {
      CallError(refusal) => :refused(refusal)
      error.Error(other) => :failed(other)
    }
  }

  :done
}

// Anyone but the two owners and the managers is refused, just as if there were no such request.
pub fn a_stranger_cannot_answer_or_find_a_request(
  edit db: State,
  user: User,
  tx: Tx,
  id: Text,
  answer: Answer,
) -> ProofOnly<Bool> fails nothing {
  claim result

  // This doesn't ask access.stet, or a mistake there would change the rule along with the code.
  stored = db.requests.get(id) else return proof_only(true)
  request = stored.read(private_rows.read_as(stored.owner)) else return proof_only(true)
  is_party = stored.owner == user.id or db.horses.get(request.favor.horse)?.owner_id == user.id
  if is_party or user.role >= Role.manager.rank { return proof_only(true) }

  before = reply_to_answer(copy db, user, copy tx, id, answer)
  db.requests.remove(id)
  after = reply_to_answer(copy db, user, copy tx, id, answer)
  proof_only(before is not :done and identical(before, after))
}
