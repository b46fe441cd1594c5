# Reviews

## 2027-01-08, at 8aea777, after "Put cancelled flights back"
No bug found.

### What was tried
Everything went through the C++ wrapper and a release build.

- 20,000 random days on three threads, against a new model of NOTES.md's rules, with three drafts open at once. They had many ties, flights of no length, two fleets, crews that run against the schedule, lost messages, times near both ends of the range, and names that are empty, long, not ASCII or hold a NUL. Every preview and comparison agreed, as did which calls were refused. That took in 111,864 reinstatements, and another 102,750 that put a run straight back.
- On those days, all three rankings against trying every step, 287,646 times. None left out a better step.
- 600 of those days with the address and undefined-behavior sanitizers on the C++ side. Also 90,000 rounds of cancelling and putting back on one board that was handed between threads, where memory didn't grow.
- The ticket's eight cases, README.md's examples, the demo, an empty schedule, and ten bad reinstatements for their messages.
- 5,880 flights with a third of the aircraft delayed. The best 20 swaps took 0.3 s with five hubs, and 1.2 s with one. Building a draft of 200 steps took 6 to 8 s in all. With no limit, `best_swaps` took 43 s to list 112,972 swaps, which is the rate that rotation.hpp gives.

### For the owner to decide
Each of these follows NOTES.md or README.md, but could hurt a controller. They use this ticket's schedule: PH-ANA flies 101 OSL–AMS, 102 AMS–CPH, 103 CPH–AMS and 104 AMS–OSL, PH-BOB flies 201 from AMS, PH-CAS is a spare at AMS, and one crew works 101, 102, 103 and 201. In the first four, cancelling 102 to 103 has been accepted.

1. **Should putting half a round trip back warn that it strands the crew?** Put 102 alone on PH-CAS. It saves 180, and `may_lack_crew` is empty. But it takes 201's crew from AMS to CPH, with no flight back. 201 was listed only at the cancellation, when its crew was still in the right place. One draft that makes both steps does list it.
2. **Should putting a flight back warn that its crew has gone?** This is NOTES.md's open question. 201 left at 840, and it's 845. Putting 102 and 103 on PH-CAS shows 102 leaving at 845, with its crew in the air on 201, and `may_lack_crew` is empty. Putting 103 on PH-BOB after 201, which that crew could fly, is refused as a circle.
3. **Should a draft be spent once it's accepted?** A second controller puts 102 and 103 back on PH-ANA before 104. If the first one's draft is then sent again, it's accepted, and cancels both once more. Its comparison does list them.
4. **Should a schedule be able to mark a flight as cancelled?** Adding or rescheduling any flight takes a new board. With 102 and 103 on no aircraft, that's refused with "102 has no aircraft". With them left out, as README.md advises, putting them back is refused with "102 isn't a known flight".
5. **Should an aircraft's delay hold a flight that was plainly flown?** Give PH-CAS a flight 301 from AMS at 620, with a crew from 101 in 30 minutes. 101's messages are lost, PH-ANA is delayed until 600, 102 leaves at 600, and it's 605. Then 101 is shown at 600 to 710, and its crew makes 301 two hours late. If 102 leaves at 599, both are on time. It's settled that the console reports a delay's release, but a release at the true minute, 600, is the report that it has already sent.
