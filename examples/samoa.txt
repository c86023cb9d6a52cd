title Two Samoas
postcard Suva
  at -18.14 178.44
  posted 2027-08-02 09:00 +12:00
stop Apia
  at -13.83 -171.76
  mail 4d
  arrive 2027-08-01 15:00 +13:00
  leave 2027-08-05 08:00 +13:00
stop Pago Pago
  at -14.28 -170.70
  mail 2d
  arrive 2027-08-04 08:35 -11:00
