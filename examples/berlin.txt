title Nine Cities
postcard Lima
  at -12.05 -77.04
  posted 2027-12-21 00:00 +00:00
stop Naples
  at 40.85 14.27
  mail 5d
  arrive 2027-12-20 01:00 +01:00
  leave 2027-12-23 19:00 +01:00
stop Budapest
  at 47.5 19.04
  mail 5d
  arrive 2027-12-24 01:00 +01:00
  leave 2027-12-27 19:00 +01:00
stop Lisbon
  at 38.72 -9.14
  mail 5d
  arrive 2027-12-28 01:00 +01:00
  leave 2027-12-31 19:00 +01:00
stop Istanbul
  at 41.01 28.98
  mail 5d
  arrive 2028-01-01 01:00 +01:00
  leave 2028-01-04 19:00 +01:00
stop Prague
  at 50.08 14.44
  mail 5d
  arrive 2028-01-05 01:00 +01:00
  leave 2028-01-08 19:00 +01:00
stop Munich
  at 48.14 11.58
  mail 5d
  arrive 2028-01-09 01:00 +01:00
  leave 2028-01-12 19:00 +01:00
stop Madrid
  at 40.42 -3.7
  mail 5d
  arrive 2028-01-13 01:00 +01:00
  leave 2028-01-16 19:00 +01:00
stop Amsterdam
  at 52.37 4.9
  mail 5d
  arrive 2028-01-17 01:00 +01:00
  leave 2028-01-20 19:00 +01:00
stop Berlin
  at 52.52 13.4
  mail 5d
  arrive 2028-01-21 01:00 +01:00
