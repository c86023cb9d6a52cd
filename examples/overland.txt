title Overland to Tokyo

postcard Dublin
  at 53.35 -6.26
  posted 2027-03-03 09:00 +00:00
stop Lisbon
  at 38.72 -9.14
  mail 4d
  arrive 2027-03-01 18:00 +00:00
  leave 2027-03-05 08:00 +00:00
stop Madrid
  at 40.42 -3.7
  mail 5d
  arrive 2027-03-06 18:00 +01:00
  leave 2027-03-10 08:00 +01:00
stop Paris
  at 48.86 2.35
  mail 5d
  arrive 2027-03-11 18:00 +01:00
  leave 2027-03-15 08:00 +01:00
stop Vienna
  at 48.21 16.37
  mail 5d
  arrive 2027-03-16 18:00 +01:00
  leave 2027-03-20 08:00 +01:00
stop Athens
  at 37.98 23.73
  mail 5d
  arrive 2027-03-21 18:00 +02:00
  leave 2027-03-25 08:00 +02:00
stop Istanbul
  at 41.01 28.98
  mail 5d
  arrive 2027-03-26 18:00 +03:00
  leave 2027-03-30 08:00 +03:00
stop Tbilisi
  at 41.72 44.79
  mail 5d
  arrive 2027-03-31 18:00 +04:00
  leave 2027-04-04 08:00 +04:00
stop Baku
  at 40.41 49.87
  mail 5d
  arrive 2027-04-05 18:00 +04:00
  leave 2027-04-09 08:00 +04:00
stop Tehran
  at 35.69 51.39
  mail 5d
  arrive 2027-04-10 18:00 +03:30
  leave 2027-04-14 08:00 +03:30
stop Samarkand
  at 39.65 66.96
  mail 5d
  arrive 2027-04-15 18:00 +05:00
  leave 2027-04-19 08:00 +05:00
stop Almaty
  at 43.24 76.89
  mail 5d
  arrive 2027-04-20 18:00 +05:00
  leave 2027-04-24 08:00 +05:00
stop Lahore
  at 31.55 74.34
  mail 5d
  arrive 2027-04-25 18:00 +05:00
  leave 2027-04-29 08:00 +05:00
stop Delhi
  at 28.61 77.21
  mail 5d
  arrive 2027-04-30 18:00 +05:30
  leave 2027-05-04 08:00 +05:30
stop Mumbai
  at 19.08 72.88
  mail 5d
  arrive 2027-05-05 18:00 +05:30
  leave 2027-05-09 08:00 +05:30
stop Kochi
  at 9.93 76.27
  mail 5d
  arrive 2027-05-10 18:00 +05:30
  leave 2027-05-14 08:00 +05:30
stop Colombo
  at 6.93 79.86
  mail 5d
  arrive 2027-05-15 18:00 +05:30
  leave 2027-05-19 08:00 +05:30
stop Kolkata
  at 22.57 88.36
  mail 5d
  arrive 2027-05-20 18:00 +05:30
  leave 2027-05-24 08:00 +05:30
stop Kathmandu
  at 27.72 85.32
  mail 5d
  arrive 2027-05-25 18:00 +05:45
  leave 2027-05-29 08:00 +05:45
stop Lhasa
  at 29.65 91.17
  mail 5d
  arrive 2027-05-30 18:00 +08:00
  leave 2027-06-03 08:00 +08:00
stop Chengdu
  at 30.57 104.07
  mail 5d
  arrive 2027-06-04 18:00 +08:00
  leave 2027-06-08 08:00 +08:00
stop Hanoi
  at 21.03 105.85
  mail 5d
  arrive 2027-06-09 18:00 +07:00
  leave 2027-06-13 08:00 +07:00
stop Bangkok
  at 13.76 100.5
  mail 5d
  arrive 2027-06-14 18:00 +07:00
  leave 2027-06-18 08:00 +07:00
stop Singapore
  at 1.35 103.82
  mail 5d
  arrive 2027-06-19 18:00 +08:00
  leave 2027-06-23 08:00 +08:00
stop Manila
  at 14.6 120.98
  mail 5d
  arrive 2027-06-24 18:00 +08:00
  leave 2027-06-28 08:00 +08:00
stop Hong Kong
  at 22.32 114.17
  mail 5d
  arrive 2027-06-29 18:00 +08:00
  leave 2027-07-03 08:00 +08:00
stop Shanghai
  at 31.23 121.47
  mail 5d
  arrive 2027-07-04 18:00 +08:00
  leave 2027-07-08 08:00 +08:00
stop Beijing
  at 39.9 116.41
  mail 5d
  arrive 2027-07-09 18:00 +08:00
  leave 2027-07-13 08:00 +08:00
stop Seoul
  at 37.57 126.98
  mail 5d
  arrive 2027-07-14 18:00 +09:00
  leave 2027-07-18 08:00 +09:00
stop Kyoto
  at 35.01 135.77
  mail 5d
  arrive 2027-07-19 18:00 +09:00
  leave 2027-07-23 08:00 +09:00
stop Tokyo
  at 35.68 139.69
  mail 5d
  arrive 2027-07-24 18:00 +09:00
