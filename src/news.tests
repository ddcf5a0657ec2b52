fn proclaim_to_ann(edit news: News, number: Int) {
  sneeze = Sneeze { number, kind: :double }
  news.proclaim(["Ann"], Proclamation { sneeze, by: "Ann", room: :hall, next: :double })
}

fn sneezes_in(passages: [Passage]) -> List<Int> {
  passages.filter_map(it => (try it.text.strip_prefix("You proclaim No. ")).cut(',').0.to_int())
}

type Event = sneeze | ann_reads | talk(Amount)
type Amount = Int where 0 <= it <= 2_500
type Events = List<Event> where it.size <= 12

test "whatever else is posted, a late reader gets each sneeze once and in order" (events: Events) {
  var news = News.new(), proclaimed = 0, seen = 0, heard = List<Int>()
  for event in events + [Event.ann_reads] {
    match event {
      :sneeze => {
        proclaimed += 1
        proclaim_to_ann(edit news, proclaimed)
      }
      :talk(amount) => for _ in 0..amount { news.post(["Bo"], "psst") }
      :ann_reads => {
        heard += sneezes_in(news.since(seen, "Ann"))
        seen = news.latest()
      }
    }
  }

  expect heard == List.filled_by(proclaimed, i => i + 1)
}

test "the news holds no more than the latest 2,000 notices and the latest 2,000 sneezes" {
  var news = News.new()
  talk = each(0, 2)
  for number in 1..=2_100 {
    proclaim_to_ann(edit news, number)
    for _ in 0..talk { news.post(["Ann"], "psst") }
  }

  passages = news.since(0, "Ann")
  expect passages[0] == missed and sneezes_in(passages) == List.filled_by(2_000, i => i + 101)
  expect news.notices.size() == if talk == 0 { 2_000 } else { 2_000 + 1_334 }
}
