The plan
  PH-ANA  101 07:00  102 10:40  103 14:25  104 16:55  105 19:30
  PH-BOB  201 08:00  202 11:00  203 15:50
  PH-CAS  301 15:00  302 20:15
After 101 leaves at 08:45
  PH-ANA  101 08:45 (+105)  102 12:20 (+100)  103 16:00 (+95)  104 18:25 (+90)  105 20:55 (+85)
  PH-BOB  201 08:00  202 11:00  203 15:50
  PH-CAS  301 15:00  302 21:00 (+45)
  Curfew: 105 reaches ZRH at 22:25
At 11:55, with 101 ten minutes overdue
  PH-ANA  101 08:45 (+115)  102 12:30 (+110)  103 16:10 (+105)  104 18:35 (+100)  105 21:05 (+95)
  PH-BOB  201 08:00  202 11:00  203 15:50
  PH-CAS  301 15:00  302 21:10 (+55)
  Curfew: 105 reaches ZRH at 22:35
The best swaps
  PH-BOB takes over from 103, and PH-ANA from 203: saves 335 minutes, clears the curfew at ZRH
  PH-CAS takes over from 105, and PH-ANA from 302: saves 95 minutes, clears the curfew at ZRH
After the first is accepted
  PH-ANA  101 08:45 (+115)  102 12:30 (+110)  203 16:10 (+20)
  PH-BOB  201 08:00  202 11:00  103 14:25  104 16:55  105 19:30
  PH-CAS  301 15:00  302 20:15
