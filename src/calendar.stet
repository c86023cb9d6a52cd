// Draws the one calendar, which is in UTC: a page for the month, and a clock beside it.
import markup
import time
import vectors { vec2 }
import ./clock { Instant }
import ./flipbook { Pixel, Sprite }
import ./scene { Scene }

// The middle of the first week's Monday, and the distance from one day's middle to the next.
const first_cell: Pixel = vec2(757.0, 178.0)
const cell: Pixel = vec2(33.0, 25.0)

const clock_x = 1115

pub fn draw(scene: Scene) -> Html {
  Html.join([
    blank_page(),
    scene.book.sprites(frame => {
      [Sprite { picture: "<circle class='today' r='13'/>", at: cell_of(today(scene, frame)) }]
    }),
    scene.book.sprites(frame => [Sprite { picture: month_page(today(scene, frame).year_month()) }]),
    scene.book.sprites(frame => clock_face(scene.now(frame))),
  ])
}

fn today(scene: Scene, frame: Int) -> time.Date { clock.utc_date(scene.now(frame)) }

fn blank_page() -> Html {
  var page: Html = """
    <rect class='page' x='730' y='102' width='252' height='220' rx='4'/>
    <rect class='page-top' x='730' y='102' width='252' height='36' rx='4'/>
    <text class='clock middle' x='{clock_x}' y='166'>:</text>
    <text class='note middle' x='{clock_x}' y='188'>UTC, wherever she is</text>

    """
  for column, initial in ["M", "T", "W", "T", "F", "S", "S"] {
    x = first_cell.x + cell.x * F64(column)
    page.add("<text class='note middle' x='{x}' y='157'>{initial}</text>")
  }

  page
}

fn cell_of(date: time.Date) -> Pixel {
  position = date.with_day(1).weekday() - 1 + date.day - 1
  first_cell + cell.times(vec2(F64(position % 7), F64(position / 7)))
}

fn month_page(month: time.YearMonth) -> Html {
  name = clock.month_name(month.first_day())
  var page: Html = "<text class='month middle' x='856' y='126'>{name} {month.year}</text>"
  for date in month.first_day().through(month.last_day()) {
    at = cell_of(date)
    page.add("<text class='day middle' x='{at.x}' y='{at.y + 5}'>{date.day}</text>")
  }

  page
}

// The parts are separate sprites, so that the file needs only one of each hour and each minute.
fn clock_face(now: Instant) -> List<Sprite> {
  weekday = clock.weekday_name(clock.utc_date(now))
  time_of_day = clock.utc_time_of_day(now)
  hour = time_of_day.hour.zero_pad(2)
  minute = time_of_day.minute.zero_pad(2)
  [
    Sprite { picture: "<text class='weekday middle' x='{clock_x}' y='122'>{weekday}</text>" },
    Sprite { picture: "<text class='hour clock end' x='{clock_x - 8}' y='168'>{hour}</text>" },
    Sprite { picture: "<text class='minute clock' x='{clock_x + 8}' y='168'>{minute}</text>" },
  ]
}
