The plan
  PH-ANA  101 07:00  102 10:40  103 14:25  104 16:55  105 19:30
  PH-BOB  201 08:00  202 11:00  203 15:50
  PH-CAS  301 15:00  302 20:15
After 101 leaves at 08:45
  PH-ANA  101 08:45 (+105)  102 12:20 (+100)  103 16:00 (+95)  104 18:25 (+90)  105 20:55 (+85)
  PH-BOB  201 08:00  202 11:00  203 15:50
  PH-CAS  301 15:00  302 21:00 (+45)
  Curfew: 105 reaches ZRH at 22:25
At 11:55, with 101 ten minutes overdue
  PH-ANA  101 08:45 (+115)  102 12:30 (+110)  103 16:10 (+105)  104 18:35 (+100)  105 21:05 (+95)
  PH-BOB  201 08:00  202 11:00  203 15:50
  PH-CAS  301 15:00  302 21:10 (+55)
  Curfew: 105 reaches ZRH at 22:35
The best swaps
  PH-BOB takes over from 103, and PH-ANA from 203: saves 335 minutes, clears the curfew at ZRH
  PH-CAS takes over from 105, and PH-ANA from 302: saves 95 minutes, clears the curfew at ZRH
After the first is accepted
  PH-ANA  101 08:45 (+115)  102 12:30 (+110)  203 16:10 (+20)
  PH-BOB  201 08:00  202 11:00  103 14:25  104 16:55  105 19:30
  PH-CAS  301 15:00  302 20:15
At 13:30, with PH-BOB grounded until 18:30
  PH-ANA  101 08:45 (+115)  102 12:30 (+110)  203 16:10 (+20)
  PH-BOB  201 08:00  202 11:00  103 18:30 (+245)  104 20:55 (+240)  105 23:25 (+235)
  PH-CAS  301 15:00  302 23:30 (+195)
  Curfew: 105 reaches ZRH at 00:55
The best cancellations
  PH-BOB drops 103 to 104: saves 555 minutes, clears the curfew at ZRH
  PH-BOB drops 103 to 105: saves 375 minutes, clears the curfew at ZRH
  PH-BOB drops 104 to 105: saves 310 minutes, clears the curfew at ZRH
Without the round trip to OSL, 302 may lack its crew
After that round trip is cancelled
  PH-ANA  101 08:45 (+115)  102 12:30 (+110)  203 16:10 (+20)
  PH-BOB  201 08:00  202 11:00  105 19:30
  PH-CAS  301 15:00  302 20:15
  Cancelled: 103
  Cancelled: 104
At 14:10, with PH-BOB ready at 14:40, putting it back: saves 330 minutes
  103 would leave at 14:40
  104 would leave at 17:05
After it's put back
  PH-ANA  101 08:45 (+115)  102 12:30 (+110)  203 16:10 (+20)
  PH-BOB  201 08:00  202 11:00  103 14:40 (+15)  104 17:05 (+10)  105 19:35 (+5)
  PH-CAS  301 15:00  302 20:15
