title Wish You Were Still Here

postcard Edinburgh
  at     55.95 -3.19
  posted 2027-03-02 09:00 +00:00

stop Lisbon
  at     38.72 -9.14
  mail   4d 2h
  arrive 2027-03-01 14:00 +00:00
  leave  2027-03-05 07:30 +00:00

stop Marrakesh
  at     31.63 -7.99
  mail   6d
  arrive 2027-03-05 09:05 +00:00
  leave  2027-03-11 18:00 +00:00

stop Zanzibar
  at     -6.16 39.20
  mail   23d
  arrive 2027-03-12 13:40 +03:00
  leave  2027-04-02 16:20 +03:00

stop Kathmandu
  at     27.72 85.32
  mail   12d 3h
  arrive 2027-04-03 10:15 +05:45
  leave  2027-04-16 19:20 +05:45

stop Auckland
  at     -36.85 174.76
  mail   13d
  arrive 2027-04-17 22:30 +12:00
  leave  2027-04-28 09:00 +12:00

# Across the date line: she lands on the day before she took off.
stop Tahiti
  at     -17.54 -149.57
  mail   9d
  arrive 2027-04-27 15:55 -10:00
  leave  2027-05-06 23:45 -10:00

stop Valparaíso
  at     -33.05 -71.62
  mail   16d
  arrive 2027-05-07 19:10 -04:00
