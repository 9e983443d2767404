One monsoon of 100 days, with the network as it is

Besigaun: 154.7 h without service, 1.5 h slow
   144.9 h  flat battery at Deurali
     9.7 h  breakdown at Deurali
     0.1 h  rain on Bazaar - Deurali

Pipalbot: 224.3 h without service, 2.4 h slow
   144.6 h  flat battery at Deurali
    72.0 h  flat battery at Kot Danda
     6.9 h  breakdown at Kot Danda
     0.3 h  flat battery at Chautara
     0.2 h  rain on Deurali - Kot Danda
     0.2 h  breakdown at Chautara
     0.1 h  breakdown at Deurali
     0.1 h  rain on Bazaar - Deurali

Salleri: 232.8 h without service, 3.0 h slow
   190.7 h  flat battery at Chautara
    41.6 h  breakdown at Chautara
     0.2 h  breakdown at Kot Danda
     0.1 h  breakdown at Deurali
     0.1 h  rain on Bazaar - Deurali

Dandagaun: 328.8 h without service, 8.6 h slow
   144.6 h  flat battery at Deurali
   102.5 h  flat battery at Thulo Lekh
    72.0 h  flat battery at Kot Danda
     6.9 h  breakdown at Kot Danda
     2.0 h  rain on Kot Danda - Thulo Lekh
     0.3 h  flat battery at Chautara
     0.2 h  rain on Deurali - Kot Danda
     0.2 h  breakdown at Chautara
     0.1 h  breakdown at Deurali
     0.1 h  rain on Bazaar - Deurali

Tatopani: 400.6 h without service, 15.4 h slow
   144.6 h  flat battery at Deurali
   102.5 h  flat battery at Thulo Lekh
    72.0 h  flat battery at Kot Danda
    67.5 h  breakdown at Kharka
     6.9 h  breakdown at Kot Danda
     4.3 h  rain on Thulo Lekh - Kharka
     2.0 h  rain on Kot Danda - Thulo Lekh
     0.3 h  flat battery at Chautara
     0.2 h  rain on Deurali - Kot Danda
     0.2 h  breakdown at Chautara
     0.1 h  breakdown at Deurali
     0.1 h  rain on Bazaar - Deurali

Household-hours that one remedy would win back, over all 5 monsoons
Remedies may win the same hours, so these can't be added.

Power
  613248 h  Chautara
  198802 h  Deurali
   77278 h  Kot Danda
   49919 h  Thulo Lekh
     183 h  Kharka

Dishes
    1946 h  Kot Danda
    1896 h  Chautara
    1568 h  Thulo Lekh
    1396 h  Bazaar
     769 h  Deurali
     465 h  Kharka

Whole relay
  652485 h  Chautara
  210577 h  Deurali
   82593 h  Kot Danda
   75059 h  Thulo Lekh
    5794 h  Kharka
    1396 h  Bazaar

Hours beyond one relay, over all 5 monsoons

     0.0 h  Besigaun, of 1143.0 h without service
  1033.8 h  Pipalbot, of 1761.5 h without service
     0.0 h  Salleri, of 1542.6 h without service
  1581.5 h  Dandagaun, of 2644.4 h without service
  1612.2 h  Tatopani, of 2876.2 h without service

Household-hours saved in a monsoon, averaged over 5

   84125 h  Rs  60000  300 W more panels at Chautara
   70968 h  Rs 140000  2.4 kWh more battery at Chautara
   23380 h  Rs  60000  300 W more panels at Deurali
   22125 h  Rs 140000  2.4 kWh more battery at Deurali
   14543 h  Rs  60000  300 W more panels at Kot Danda
    9735 h  Rs  60000  300 W more panels at Thulo Lekh
    6120 h  Rs 140000  2.4 kWh more battery at Thulo Lekh
    4716 h  Rs 140000  2.4 kWh more battery at Kot Danda
                       but Dandagaun loses 8.6 h more
                       but Tatopani loses 9.6 h more
     233 h  Rs  90000  6 dB larger dishes at Kot Danda
     198 h  Rs  90000  6 dB larger dishes at Thulo Lekh
     189 h  Rs  90000  6 dB larger dishes at Chautara
      97 h  Rs  90000  6 dB larger dishes at Deurali
      56 h  Rs  90000  6 dB larger dishes at Kharka
      37 h  Rs  60000  300 W more panels at Kharka
      17 h  Rs 140000  2.4 kWh more battery at Kharka

Best for a budget of Rs 150000: 300 W more panels at Chautara
