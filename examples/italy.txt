title A Month of Italian Trains
postcard London
 at 51.51 -0.13
 posted 2027-05-02 10:00 +01:00
stop Milan
 at 45.46 9.19
 mail 4d
 arrive 2027-05-01 12:00 +02:00
 leave 2027-05-05 09:00 +02:00
stop Verona
 at 45.44 10.99
 mail 3d
 arrive 2027-05-05 10:15 +02:00
 leave 2027-05-08 09:00 +02:00
stop Venice
 at 45.44 12.32
 mail 4d
 arrive 2027-05-08 10:10 +02:00
 leave 2027-05-12 09:00 +02:00
stop Florence
 at 43.77 11.26
 mail 5d
 arrive 2027-05-12 11:15 +02:00
 leave 2027-05-17 09:00 +02:00
stop Siena
 at 43.32 11.33
 mail 3d
 arrive 2027-05-17 10:30 +02:00
 leave 2027-05-20 09:00 +02:00
stop Rome
 at 41.90 12.50
 mail 4d
 arrive 2027-05-20 12:30 +02:00
 leave 2027-05-30 09:00 +02:00
