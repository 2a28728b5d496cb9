// The favors that someone has been asked for or is waiting on, and their news.
import icons { Icon }
import locale
import widgets/relative_time { RelativeTime }
import ../../share/yard { Yard }
import ../../src/horses
import ../../src/news
import ../../src/requests { Listed }
import ./layout { Shell }
import ./request_card { RequestCard }

view InboxScreen() at "/inbox" in Shell {
  live yard = await Server.horses.in_yard()
  live open = await Server.requests.list()
  live items = await Server.news.mine()

  <title>"Inbox"</title>
  <header>
    <hgroup>
      <h1>"Inbox"</h1>
      <p>"Favors between owners, and changes to your horses' days."</p>
    </hgroup>
  </header>
  if @open.is_empty() and @items.is_empty() {
    <p class="empty"><Icon name={icons.inbox}/>"Nothing is waiting for you."</p>
  }
  <div class="inbox">
    <Requests
      heading="Waiting for your answer"
      yard={@yard}
      listed={@open.filter(it => it.part is :helper)}
    />
    if not @items.is_empty() { <NewsList items={@items}/> }
    <Requests heading="You've asked" yard={@yard} listed={@open.filter(it => it.part is :asker)}/>
    <Requests
      heading="Between other owners"
      yard={@yard}
      listed={@open.filter(it => it.part is :onlooker)}
    />
  </div>
}

view Requests(heading: Str, yard: Yard, listed: List<Listed>) {
  if listed.is_empty() { return }
  <section aria-label={heading} tabindex="-1">
    <h2>{heading}</h2>
    for request in listed { <RequestCard yard={yard} request={request}/> }
  </section>
}

view NewsList(items: List<news.Item>) {
  <section aria-label="News">
    <header>
      <h2>"News"</h2>
      <button class="ghost" on.click={await Server.news.dismiss(items.map(item => item.id))}>
        "Dismiss all"
      </button>
    </header>
    <ul class="list" tabindex="-1">
      for item in items {
        <li>
          <div>
            <p class="news-text">{item.text}</p>
            <small>
              <a href="/?day={item.date}">{locale.date(item.date, :full)}</a>
              " · "
              <RelativeTime at={item.sent} is_past={true}/>
            </small>
          </div>
          <button
            class="ghost icon"
            aria-label="Dismiss"
            on.click={await Server.news.dismiss([item.id])}
          >
            <Icon name={icons.x}/>
          </button>
        </li>
      }
    </ul>
  </section>
}
