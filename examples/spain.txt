title Castile by Bus
postcard Wellington
  at -41.29 174.78
  posted 2027-09-01 10:00 +12:00
stop Madrid
  at 40.42 -3.70
  mail 9d
  arrive 2027-09-06 12:00 +02:00
  leave 2027-09-12 09:00 +02:00
stop Segovia
  at 40.95 -4.12
  mail 2d
  arrive 2027-09-12 10:20 +02:00
  leave 2027-09-15 09:00 +02:00
stop Avila
  at 40.66 -4.70
  mail 2d
  arrive 2027-09-15 10:00 +02:00
  leave 2027-09-18 09:00 +02:00
stop Salamanca
  at 40.97 -5.66
  mail 2d
  arrive 2027-09-18 10:30 +02:00
  leave 2027-09-22 09:00 +02:00
stop Zamora
  at 41.50 -5.74
  mail 2d
  arrive 2027-09-22 10:00 +02:00
  leave 2027-09-25 09:00 +02:00
stop Valladolid
  at 41.65 -4.72
  mail 2d
  arrive 2027-09-25 10:15 +02:00
  leave 2027-09-28 09:00 +02:00
stop Burgos
  at 42.34 -3.70
  mail 2d
  arrive 2027-09-28 10:45 +02:00
