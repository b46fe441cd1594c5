# Reviews

## 2027-01-08, at 8aea777, after "Put cancelled flights back"
No bug found.

### What was tried
Everything went through the C++ wrapper and a release build.

- 20,000 random days on three threads, against a new model of NOTES.md's rules, with three drafts open at once. They had many ties, flights of no length, two fleets, crews that run against the schedule, lost messages, times near both ends of the range, and names that are empty, long, not ASCII or hold a NUL. Every preview and comparison agreed, as did which calls were refused. That took in 111,864 reinstatements, and another 102,750 that put a run straight back.
- On those days, all three rankings against trying every step, 287,646 times. None left out a better step.
- 600 of those days with the address and undefined-behavior sanitizers on the C++ side. Also 90,000 rounds of cancelling and putting back on one board that was handed between threads, where memory didn't grow.
- The ticket's eight cases, README.md's examples, the demo, an empty schedule, and ten bad reinstatements for their messages.
- 5,880 flights with a third of the aircraft delayed. The best 20 swaps took 0.3 s with five hubs, and 1.2 s with one. Building a draft of 200 steps took 6 to 8 s in all. With no limit, `best_swaps` took 43 s to list 112,972 swaps, which is the rate that rotation.hpp gives.

### For the owner to decide
Each of these follows NOTES.md or README.md, but could hurt a controller. They use this ticket's schedule: PH-ANA flies 101 OSL–AMS, 102 AMS–CPH, 103 CPH–AMS and 104 AMS–OSL, PH-BOB flies 201 from AMS, PH-CAS is a spare at AMS, and one crew works 101, 102, 103 and 201. In the first four, cancelling 102 to 103 has been accepted.

1. **Should putting half a round trip back warn that it strands the crew?** Put 102 alone on PH-CAS. It saves 180, and `may_lack_crew` is empty. But it takes 201's crew from AMS to CPH, with no flight back. 201 was listed only at the cancellation, when its crew was still in the right place. One draft that makes both steps does list it.
2. **Should putting a flight back warn that its crew has gone?** This is NOTES.md's open question. 201 left at 840, and it's 845. Putting 102 and 103 on PH-CAS shows 102 leaving at 845, with its crew in the air on 201, and `may_lack_crew` is empty. Putting 103 on PH-BOB after 201, which that crew could fly, is refused as a circle.
3. **Should a draft be spent once it's accepted?** A second controller puts 102 and 103 back on PH-ANA before 104. If the first one's draft is then sent again, it's accepted, and cancels both once more. Its comparison does list them.
4. **Should a schedule be able to mark a flight as cancelled?** Adding or rescheduling any flight takes a new board. With 102 and 103 on no aircraft, that's refused with "102 has no aircraft". With them left out, as README.md advises, putting them back is refused with "102 isn't a known flight".
5. **Should an aircraft's delay hold a flight that was plainly flown?** Give PH-CAS a flight 301 from AMS at 620, with a crew from 101 in 30 minutes. 101's messages are lost, PH-ANA is delayed until 600, 102 leaves at 600, and it's 605. Then 101 is shown at 600 to 710, and its crew makes 301 two hours late. If 102 leaves at 599, both are on time. It's settled that the console reports a delay's release, but a release at the true minute, 600, is the report that it has already sent.

## 2027-01-08, at d92aade, a second look
No bug found.

### What was tried
This went where the review above didn't, again through the C++ wrapper and a release build.

- 1,500 whole days of up to 34 aircraft, in 198,000 batches with late, repeated, shuffled and wrong messages, while a controller accepted the top swaps and cancellations. A refused batch changed nothing, and always named a flight that was in it. Sending a batch twice changed nothing, and a draft saved the sum of its ranked steps.
- 39,572 reloads during those days, as README.md advises, with the schedule's lists shuffled, and often with every time shifted. The timelines, curfews and ranked savings matched the old board's, as did the result of accepting its open draft. A ranking with a limit of 0, 1, 2 or 7 was always the start of the full one.
- 196,149 schedules, each with one of 23 kinds of mistake, including numbers at both ends of 64 bits. Each was refused with the right reason and subject.
- Failing each allocation in turn, in every call of a board. Nothing crashed, and only an object that the call was changing was ever lost.
- A global board, a moved one, a draft that outlives its board, names that aren't UTF-8, a bad event, an empty batch, 1,500 aircraft on a 32 KB stack, and the demo built as one shared library.
- Rankings on 5,880 flights with every aircraft stopped, a tenth grounded, a hub's morning flights delayed, or the clock a day ahead, and with up to three crews a flight. The best 20 swaps took at most 2.1 s, and the other two rankings under 20 ms.

### For the owner to decide
Each of these follows NOTES.md or README.md, but could hurt a controller. They use the ticket's schedule, with nothing cancelled, and 101 flown on time.

1. **Should a landing count when its departure's message was lost?** Every other flight is reported on time, but 104's departure is lost, so its landing at 940 is refused. It's PH-ANA's last flight, so no later one shows that it flew. At 1030 it's shown as leaving then and breaking OSL's curfew. Cancelling it is ranked first, as saving 20, and is accepted.
2. **Should a departure name its aircraft?** PH-ANA is delayed until 640, but leaves on 102 at 590. At 592, before that message comes, the top swap gives 102 to PH-CAS and is accepted. The departure at 590 is then recorded on PH-CAS with no warning, and PH-ANA is shown as free at AMS while it's in the air. Swapping back is refused, so only a new board mends it.
3. **Should a ranking count minutes saved on a flight that was plainly flown?** Give PH-BOB a flight 202 from CPH at 960. 102 is flown on time, and PH-ANA is delayed until 1000. 201 goes with a reserve crew, and its messages are lost. 202 leaves at 960, and it's 965. 201 is still shown waiting for 103's crew until 1125, so cancelling 103 to 104 is ranked as saving 515. With 201's departure at 840 reported, it saves 230.
4. **Should a ranked cancellation, or the live plan, say who may lack a crew?** 102 is flown on time, PH-ANA is delayed until 900, and it's 690. Cancelling 103 to 104 is ranked first, as saving 215. Of that, 185 comes from 201 leaving AMS on time, with its crew left at CPH. Trying and accepting it do list 201, but the ranking doesn't, and no call lists it afterwards for another controller.
5. **Should a curfew that gets worse be listed?** 104 is delayed until 912, and so lands two minutes after OSL closes. PH-BOB is delayed until 1100. Exchanging 201 and 104 is ranked as saving 72, with no curfew listed, though 104 then lands 190 minutes after closing.

### Also noticed
- If memory runs out while the wrapper copies an answer, `report`, `accept` and the `try_` calls throw `std::bad_alloc` with their change already made. rotation.hpp mentions only `Stopped`.
- The wrapper can't be built as a shared library apart from its callers. A file that includes rotation.hpp then fails to link, for want of a `rotation_stet_id_…` symbol. README.md promises only static linking.
- A small day can rank more slowly than README.md's large one. With 98 aircraft making 20 short flights each between just two airports, and one of them grounded, the best 20 swaps took 8 s, or 13 s with two crews a flight.
