fn date(text: Str) -> time.Date { time.Date.parse(text) else panic("that's a date") }

test "a day is under its weekday, in its week's row" {
  expect cell_of(date("2027-03-01")) == first_cell
  expect cell_of(date("2027-08-01")) == first_cell + vec2(6 * cell.x, 0)
  expect cell_of(date("2027-08-31")) == first_cell + vec2(cell.x, 5 * cell.y)
}

test "the week's heading starts on Monday, as its days do" {
  for column, initial in "MTWTFSS".char_list() {
    expect blank_page()
      .text()
      .contains("x='{cell_of(date("2027-03-0{column + 1}")).x}' y='157'>{initial}<")
  }
}

test "a page has just its month's days" {
  page = month_page(date("2028-02-10").year_month()).text()
  expect page.contains(">February 2028<") and page.count("class='day") == 29
}

test "the clock is right before 1970 too" {
  words =
    clock_face(-1).map(sprite => sprite.picture.text().trim_suffix("</text>").cut('>').1 else "")
  expect words == ["Wednesday", "23", "59"]
}
