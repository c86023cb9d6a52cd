// Itineraries that several modules' tests share.

// She lands in Honolulu on the day before she left Auckland, by the local calendars.
pub const date_line = """
  title Two Tuesdays
  # The card is a day too late for Auckland.
  postcard Sydney
    at     -33.87 151.21
    posted 2027-03-07 09:00 +11:00

  stop Auckland
    at     -36.85 174.76
    mail   4d
    arrive 2027-03-05 12:00 +13:00
    leave  2027-03-10 10:00 +13:00

  stop Honolulu
    at     21.31 -157.86
    mail   5d
    arrive 2027-03-09 19:45 -10:00
    leave  2027-03-20 08:00 -10:00
  """
