// What players are told without asking. The latest notices are numbered in a table, and each
// connection reads on from the last that it saw, so a slow reader holds nobody up.
import server/store
import ./film { Film }

// A reader who falls further behind than this misses some.
const max_notices = 1000

// Each line of a notice is sent with this in front.
pub const mark = "* "

pub type Audience = everyone | at_bottle(Int) | player(Text)

// `author` is left out of the audience, since they get a reply. The lines are sent together.
pub data Notice { audience: Audience, author: Text?, lines: List<Text>, film: Frozen<Film>? = none }

pub type News { notices: store.Table<Int, Notice, store.Unsaved> = store.Table() }

pub News is store.Tables

pub fn News.new() -> News { News {} }

// The number of the latest notice, or 0 if there's none yet.
pub fn News.latest(self) -> Int { @notices.all().reversed().limit(1).keys().first() else 0 }

pub fn News.post(edit self, take notice: Notice) {
  number = @latest() + 1
  @notices.insert(number, notice)
  @notices.remove(number - max_notices)
}

// Posts a notice of one line.
pub fn News.tell(
  edit self,
  take audience: Audience,
  take author: Text?,
  take line: Text,
  take film: Frozen<Film>? = none,
) {
  @post(Notice { audience, author, lines: [line], film })
}

// The notices after `seen` that are for a player who's at the bottle `at`.
pub fn News.after(self, seen: Int, player: Str, at: Int?) -> List<Notice> {
  @notices.all().after(seen).values().filter(notice => {
    notice.author != player and match notice.audience {
      :everyone => true
      :at_bottle(number) => at == number
      :player(name) => name == player
    }
  })
}

test "only the latest notices are kept" {
  var news = News()
  for i in 1..=max_notices + 2 { news.tell(:everyone, none, "{i}") }

  expect news.after(0, "ann", none).size == max_notices
  expect news.after(news.latest() - 1, "ann", none).size == 1
}
