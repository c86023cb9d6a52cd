# A freehand sketch of the coasts, good to a degree or two. Each outline is a name, a colon, and
# then longitude,latitude pairs. An outline inside another is a lake.

Africa: -5.9,35.8 -2.2,35.1 1.5,36.6 5.3,36.7 9.5,37.3 11.1,36.9 10.9,35.6 10.2,34.1 11.5,33.1
15.2,32.3 15.7,31.4 19.1,30.3 20.1,31 20.1,32.2 21.6,32.9 25.2,31.6 29,30.9 31,31.6 32.3,31.2
32.4,29.7 34.1,26.2 35.7,23.9 36.9,22 37.5,18.6 39.3,15.9 41.2,14.5 43.3,12.4 42.8,11.6 44.4,10.4
48,11.2 51.1,12 51,10.4 49.4,6.8 47.7,4.2 43.1,0.3 40.3,-2.6 38.8,-6.3 39.5,-9 40.5,-10.8
40.7,-14.7 39.4,-16.7 37.2,-17.7 34.8,-19.8 35.5,-22.1 35.4,-24.2 32.8,-25.5 32.4,-28.5 30,-31.2
27.5,-33.2 25.7,-34 22.5,-34 20,-34.8 18.3,-34.1 18.2,-31.7 15.2,-27.1 14.3,-22.2 11.8,-18
12.2,-14.4 13.7,-11.5 13.2,-8.6 11.9,-5 8.8,-1.1 9.8,3.1 8.6,4.7 5.9,4.3 4.3,6.3 1.2,6 -2,4.7
-4.6,5.2 -7.6,4.4 -12.9,7.8 -14.8,10.9 -16.6,12.2 -17.5,14.7 -16.2,18.1 -17,21.3 -14.5,26.2
-11.7,28.1 -9.6,30 -9.3,32.5 -6.9,34.1

Eurasia: -5.6,36.1 -6.6,37 -8.9,37 -8.8,38.2 -9.5,38.7 -8.7,41 -9.3,43 -7.9,43.7 -1.8,43.4
-1.2,46 -2.7,47.5 -4.6,48.4 -1.6,48.6 -1.8,49.7 0,49.4 1.6,50.9 3.8,51.6 4.8,53.1 8.6,53.7
8.2,56.7 10.5,57.7 10.8,56.3 9.7,55 11,54 14.2,53.9 17.8,54.8 19.7,54.4 21.2,55.3 21.6,57.4
24.1,57 24.4,58.3 23.4,59.2 28,59.5 30,60 28,60.6 23,59.9 21.3,60.8 21.3,63 25.3,65 22.3,65.8
21.2,64.2 17.8,62.6 17.1,61.2 18.8,60 16.8,58.6 15.9,56.1 13,55.4 10.6,59.4 7.5,58 5.6,58.7
5,62 10.5,64.4 14.7,67.8 19.2,69.9 25.5,71 31,70.3 36.5,69 41,67.4 38.5,66 33.3,66.7 34.9,64.4
37.2,63.9 40,65.5 44,66.1 43.5,68.5 46.5,66.8 54,68.8 60,68.6 61,69.8 68.5,68.2 66.8,70.9 70,73
72.7,72.3 72.6,66.5 74.7,69 74.7,72.7 81.5,71.8 80.6,73.6 87,75 99,76.3 104,77.7 113.9,75.8
109.5,74.1 118.8,73.5 127,73.5 131.3,70.8 139.8,71.5 140.5,72.8 149.5,72.2 153,70.8 159,70.8
161,69.4 170,69.5 176,69.9 180,69 185,67.2 190.1,66 187.1,64.3 181.3,66 177.4,64.6 179.3,62.5
173.7,61.6 170.3,59.9 163.6,59.9 162,58 163.1,56.2 160,53.2 156.8,51 155.5,55.4 156.8,57.8
163.7,61.1 164.4,62.5 160,61 157,61.5 154.3,59.7 155,59.1 149,59.4 142.2,59 135.1,54.7 138,53.8
141.3,53.1 140.1,48.4 135,43.3 131.5,43 129.7,41 127.5,39.6 129.4,36.8 129.1,35.1 126.4,34.4
126.6,37.4 124.8,38.1 125,39.6 121.2,38.8 121.8,40.9 117.6,38.8 119,37.3 122.5,37.3 119.2,34.9
121.9,31.6 121.8,28.9 118.7,24.5 114.5,22.5 110.8,21.4 110.2,20.3 108.5,21.7 105.7,19.1
108.9,15.3 109.2,11.7 105.1,8.6 105,10 102.6,12.2 100.3,13.5 99.2,9.7 103.4,4.9 104.2,1.3
101.4,2.8 100.1,6.4 98.3,8 98.6,12.5 97.2,16.9 94.3,15.9 94.3,18.3 91.4,22.7 87,21.5 86.5,20.1
82.2,16.6 80.2,15.5 79.8,10.4 77.5,8 74.8,12.8 72.7,19.3 72.6,21.4 70.5,20.9 66.4,25.4 61.5,25.1
57.4,25.7 56.5,27.1 54.7,26.5 51.5,27.9 50.1,30.1 48,30 50.6,25.2 51.4,26 51.8,24 54,24.1
56.3,26.2 56.9,24.2 59.8,22.4 57.7,19 55.3,17.2 52.3,15.7 48.7,14 43.5,12.6 42.6,16.8 39.1,21.3
38.5,23.7 35,28.2 34.9,29.4 34,27.7 32.6,29.9 32.4,31.1 34.3,31.3 36,34.6 36.1,36.8 32.6,36.1
30.6,36.8 29.7,36.1 27.5,36.7 26.2,39.6 26.3,40.8 23.6,40.6 22.6,40.3 24,38 23,36.5 21.7,36.9
21,38.6 19.4,40.3 19.5,41.8 16,43.5 13.6,45.7 12.3,45.3 12.6,44 15.2,41.9 18.4,40.2 16.8,40.4
17.1,39 15.8,38 15.8,39.8 11.2,42.4 10.1,44 8.8,44.4 6.5,43.1 3.4,43.3 3.1,41.9 0.8,41
-0.3,39.3 0.1,38.7 -2.1,36.7 -4.4,36.7

Black_Sea: 27.7,42.6 28.8,44.9 30.8,46.5 33.4,46 32.6,45.3 33.9,44.4 36.3,45.1 35.1,46.2 39,47.2
37.2,45 41.5,42.6 41.5,41.5 38.3,41 35,42 31.2,41.1 28.8,41.2

Caspian_Sea: 49.1,46.4 51.2,47 53,46.8 53,45.3 50.3,44.6 52.7,42 52.9,40 53.9,39 53.8,37
50.8,36.9 48.9,38.4 49.7,40.6 47.5,43 46.7,44.6

Americas: -168,65.7 -161.7,66.2 -166.7,68.4 -161.9,70.3 -156.6,71.3 -143.5,70.1 -136.5,68.9
-128.1,70.4 -121.5,69.7 -115,68 -108,67.8 -106,68.8 -98.5,67.8 -94.3,69 -96.4,71.2 -94,71.9
-91,69.5 -87.4,67.3 -85.5,69.8 -82,69.3 -81.4,67 -87,65 -90.7,63.4 -94.2,60.9 -94.6,59
-92.3,57.1 -85,55.3 -82.3,55.1 -82.1,53.2 -79.9,51.2 -78.6,52.5 -79.7,54.6 -76.6,56.5 -78.5,58.8
-77.4,60 -78,62.3 -73.8,62.4 -69.6,61 -67.7,58.2 -64.6,60.3 -61.4,57 -57.3,54.6 -55.7,52.2
-60,50.2 -66.4,50.2 -70.5,47.2 -65,49.2 -64.5,46.2 -60,46 -65.5,43.5 -66,44.6 -64.6,45.4
-70.1,43.7 -70,41.7 -74,40.7 -75.9,37.2 -75.7,35.5 -81.3,31.4 -80.1,26.9 -80.7,25.1 -82.8,27.9
-84,30.1 -89.2,30.3 -89.4,29.1 -93.8,29.7 -97.2,27.8 -97.8,22.4 -95.9,18.8 -94.4,18.1 -90.8,19.1
-90.3,21 -86.9,21.5 -88.8,15.9 -83.4,15.3 -83.7,11 -81.5,8.8 -79.5,9.6 -76.9,8.5 -74.9,11.1
-71.7,12.4 -71.5,10.6 -70,12 -68.2,10.6 -62,10.7 -57.2,6 -53,5.4 -51.2,4.1 -50,1.5 -50.4,-0.1
-44.9,-1.5 -44.5,-2.7 -40,-2.9 -35.3,-5.3 -35,-9 -38.8,-13 -39.3,-17.9 -41,-22 -44.6,-23.3
-48.5,-25.9 -48.9,-28.7 -53.8,-34.4 -56.2,-34.9 -58.4,-34 -56.8,-36.9 -59.2,-38.7 -62.3,-38.9
-62.5,-41 -65.1,-41 -63.8,-42.6 -67.5,-46 -65.7,-47.6 -69.1,-50.7 -68.3,-52.7 -65.2,-54.8
-68.5,-55.5 -74.6,-52.8 -75.6,-48.6 -74.2,-44 -73.3,-39.3 -73.5,-37.2 -71.6,-33 -71.4,-28.9
-70.1,-21.4 -70.4,-18.3 -76,-14.6 -79.7,-7.2 -81.3,-5.5 -79.9,-2.8 -80.9,-2 -80,0.8 -77.2,3.8
-78.2,8.2 -79.5,8.9 -80.6,7.2 -83.5,8.4 -85.7,10 -87.5,13.1 -91.3,13.9 -94.7,16.2 -96.6,15.7
-103.5,18.3 -105.6,20.3 -105.4,21.8 -109.3,26 -112.2,29 -113.2,31.1 -114.8,31.6 -114.5,30
-111.4,26 -109.5,23.2 -110.2,23 -112.2,24.8 -112.5,26.2 -114.9,27.8 -114.2,28.6 -117.3,33
-120.6,34.6 -124.3,40.3 -123.9,45.5 -124.6,48.4 -122.9,49 -127.7,51 -130.5,54.8 -134,58.1
-139.8,59.6 -147.1,60.9 -151.7,59.2 -150.8,61.2 -154.2,58.2 -164.6,54.5 -157.6,58.5 -162,58.7
-166,61.5 -164.5,63.1 -160.8,64.2 -165,64.5

Great_Lakes: -92,46.7 -88.3,48.9 -85,47.9 -84.3,46.3 -80.3,45.6 -81.6,44.6 -82.4,43.1 -83.5,45.3
-85.3,45.6 -86.5,42 -87.6,41.8 -87.5,45 -85.5,46.1 -87.5,46.6

Greenland: -43.5,60 -48.3,60.9 -51.6,63.7 -53.9,67 -51,69.5 -54.6,70.4 -55,72.8 -58.6,75.5
-68.5,76.1 -73,78.2 -65.5,79.7 -62.5,81.7 -46.5,82.6 -35,83.6 -21,82.4 -12.5,81.4 -19.7,78.8
-19.4,74.5 -24,72.5 -21.8,70.6 -26.5,68.6 -32,68 -39.8,65.4 -42.6,62.3

Baffin: -80.5,73.7 -72.2,71.6 -67,69.3 -68.5,68.6 -62,66.8 -64,65 -67.8,66.2 -64.7,63.3
-66.2,61.9 -74.8,64.5 -78.3,64.5 -74,65.7 -72.8,67.6 -79,70.1 -88.6,70.4 -89.8,72.5 -85.8,73.7

Ellesmere: -80,76.2 -89.4,76.5 -86,79.3 -95,80.2 -91,81.8 -79,83.1 -62,82.6 -71,79.8 -76.5,78.8

Devon: -80,74.7 -92,74.8 -96.5,77 -89,75.7 -81,75.7

Victoria: -101.3,69.8 -107,69.2 -113.5,68.6 -117.3,70 -119,71.8 -114.5,73 -108,72.7 -105,73.2

Banks: -120.6,71.6 -123.1,71 -125.8,72 -124.5,74.3 -117.5,74.2 -115.8,73.4

Melville: -106,75.2 -112.5,74.5 -117.5,75.3 -115.4,76.5 -109,76.4

Southampton: -85.4,65.2 -80.3,63.7 -85.5,63.1 -87,63.7

Newfoundland: -55.6,51.5 -56.5,49.8 -53.5,49.2 -52.8,46.8 -56,47.4 -59.3,47.7 -57.5,50.5

Cuba: -84.9,21.9 -82.3,23.2 -79.3,22.5 -74.2,20.3 -77.7,19.9 -78.7,21.5 -81.8,22.3

Hispaniola: -73,19.9 -70,19.7 -68.3,18.5 -71.4,17.7 -74.4,18.3 -72.5,18.6

Jamaica: -78.3,18.4 -76.3,18.2 -77.2,17.7

Puerto_Rico: -67.2,18.5 -65.6,18.4 -65.9,18 -67.2,17.9

Falklands: -61.2,-51.8 -58.6,-51.2 -57.8,-51.7 -59.6,-52.3

Galapagos: -91.5,0.1 -90.3,-0.5 -91.3,-1

Iceland: -24.2,65.6 -22.5,66.4 -20.5,65.8 -16.2,66.5 -13.6,65.1 -18.7,63.4 -22.7,63.9

Britain: -5.6,50.1 -3,50.7 0.6,50.8 1.7,52.7 0.3,53 -1.1,54.6 -2.7,56 -1.9,57.6 -4,57.6 -3,58.6
-5,58.6 -6.1,56.8 -4.9,54.8 -3.4,54.8 -3,53.4 -4.6,53.3 -4.2,52.4 -5.2,51.9 -3.3,51.4

Ireland: -6.2,53.8 -6.4,52.2 -9.9,51.6 -9.2,52.9 -9.9,54.1 -7.6,55.2 -5.6,54.6

Svalbard: 10.6,79.6 17,80 27,80.1 21.4,78.8 23,77.5 16.8,76.7 13.8,77.5

Novaya_Zemlya: 57.3,70.7 53.5,70.8 51.5,71.8 55.7,74.9 61.2,76.2 68.6,76.8 58.5,74.3 55.5,72.3

Severnaya_Zemlya: 91.5,80.3 96,81.2 105,78.5 99.5,78 95,79

New_Siberia: 137,75.3 139,76.1 150,75.1 144,74.8 139,74.7

Sicily: 12.4,37.9 15.5,38.2 15.1,36.7

Sardinia: 8.2,40.9 9.6,41.1 9.6,39.2 8.5,39

Corsica: 8.6,42.3 9.4,43 9.3,41.4

Crete: 23.5,35.6 26.3,35.3 24.8,34.9

Cyprus: 32.3,35.1 34.5,35.6 33,34.6

Madagascar: 49.3,-12 50.4,-15.6 49.5,-17.4 47.1,-24.9 45.3,-25.6 43.7,-24.4 43.3,-21.8 44.4,-20
44.2,-16.6 47.5,-14.7

Sri_Lanka: 80.1,9.8 81.8,7.5 81.5,6.4 80.3,6 79.7,8.1

Sumatra: 95.3,5.5 97.5,5.2 100.7,2.1 103.7,0 106,-3 105.7,-5.8 102.5,-4.2 98.7,1.7

Java: 105.4,-6.8 106.5,-5.9 110.8,-6.5 115.6,-8.3 114.5,-8.7 108.3,-7.8

Flores: 116,-8.4 122.9,-8.1 121,-8.9 116.8,-9

Timor: 123.5,-10.2 125,-8.7 127.3,-8.4

Borneo: 109,0.4 109.7,2 113,3.1 116.9,6.9 119.2,5.3 117.4,3.3 118.9,0.9 117.6,0.6 116.1,-4
110.2,-2.9

Sulawesi: 119.9,0.5 121,1.3 125.1,1.6 123.7,0.3 120.3,0.2 120.9,-1.3 123.3,-0.7 121.6,-1.9
123,-4.6 121,-2.8 120.4,-5.5 119.4,-5.4 118.8,-2.8

New_Guinea: 130.9,-1.2 133.9,-0.7 135.2,-3.3 137.8,-1.5 144.6,-3.9 147.8,-6.3 147.2,-7.4
150.7,-10.5 147.7,-10 144.7,-7.6 142.7,-9.3 137.7,-8.4 138,-5.5 133,-4

Luzon: 120.7,18.5 122.3,18.4 121.7,14.6 124,13.7 124,12.6 120.6,13.9 119.9,16.2

Visayas: 122,11.8 125.2,12.5 125.1,10.1 122.9,9.1

Mindanao: 122,7.1 125.4,9.7 126.5,7.3 125.4,5.6 123.7,7.7

Taiwan: 121.5,25.3 121.9,24.6 120.8,22 120.1,23.5

Hainan: 108.7,19.3 110.8,20 110.2,18.5 108.9,18.3

Honshu: 141.3,41.4 141.9,39.3 140.9,37.2 140.3,35.1 137.2,34.6 135.8,33.5 135,34.6 131,34.1
132.7,35.4 135.7,35.6 136.8,37.3 138.5,37.4 140,39.4

Kyushu: 129.5,33.3 131,33.9 132,33 130.8,31 130.2,31.4

Shikoku: 132.4,33.5 134.5,34.1 134.2,33.2 132.9,32.7

Hokkaido: 141.9,45.5 145.4,43.8 143.2,42 141.2,42.4 140,41.6 140.2,43.1 141.4,43.4

Sakhalin: 142.6,54.3 143.3,51.7 144.5,49 142.8,48.6 143.4,46.3 142,46 141.8,53

Australia: 142.5,-10.7 143.8,-14.2 145.3,-15 146.4,-19 150.7,-22.5 153.1,-25.5 153.5,-28.9
151.3,-33.9 150,-37.5 146.3,-39 144.9,-38.1 143.5,-38.8 140.5,-37.9 138.1,-35.5 137.8,-32.9
135.7,-34.8 134.2,-32.6 131.3,-31.5 126,-32.2 123.6,-33.9 119.9,-34 117.9,-35.1 115,-34.2
115.7,-31.7 113.4,-26.1 114,-21.9 120.9,-19.7 123,-16.5 126,-13.9 129.5,-15 130.7,-12.4
132.5,-11.5 136.9,-12.3 135.5,-15 140.3,-17.7 141.5,-15.5

Tasmania: 144.7,-40.7 148.3,-40.9 147.9,-43.2 146,-43.5

North_Island: 172.7,-34.5 174.4,-35.3 175.9,-37.4 178.5,-37.7 176.9,-39.6 175.3,-41.6 175,-40
173.8,-39.4 174.6,-37.4

South_Island: 172.7,-40.5 174.2,-41.6 172.8,-43.7 171.3,-44.4 169.5,-46.6 166.5,-46 168.3,-44.1
171,-42.6

New_Caledonia: 164,-20.1 165.5,-20.8 167.1,-22.3 165.3,-21.6

Fiji: 177.4,-17.5 178.5,-17.3 178.7,-18.1 177.4,-18.2

Samoa: -172.8,-13.4 -171.4,-13.8 -171.6,-14.2 -172.6,-13.9

Tahiti: -149.8,-17.3 -149.1,-17.5 -149.1,-18 -149.7,-17.9

Hawaii: -155.8,20.3 -154.8,19.5 -155.7,18.9 -156.1,19.7

Oahu: -158.3,21.7 -157.5,21.6 -157.7,21.1 -158.2,21.2

Antarctica: -57.3,-63.4 -62,-65.8 -65,-68 -61.5,-71 -61,-74.3 -72,-76.6 -60,-77.2 -48,-78
-36,-78.2 -27,-76 -17,-73.6 -10,-71.2 0,-70.8 12,-70.3 26,-70.5 33.8,-68.6 38.7,-69.7 47,-67.5
54.5,-65.9 61.5,-67.8 69,-68 71,-70 78,-69 83,-67.2 95,-66.7 103,-65.7 110,-66.6 113.6,-65.9
120,-67.1 135,-66 145,-67 153,-68.6 162,-70.6 171,-71.7 165,-74.8 164,-77.8 180,-78.2 -163,-78.4
-151,-77.3 -145,-75.3 -135,-74.4 -120,-74 -107,-75 -101,-74.8 -103,-72.7 -90,-73 -76,-73.6
-68.5,-72.5 -68.3,-69.5 -67.3,-66.9 -63,-64.7
